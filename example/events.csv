time,event,call,extension,caller
2027-01-05T09:00:00+01:00,park,c1,201,555-0101
2027-01-05T09:00:10+01:00,park,c2,202,555-0102
2027-01-05T09:00:20+01:00,pickup,c2,201,
2027-01-05T09:00:45+01:00,recall,c1,201,
2027-01-05T09:00:50+01:00,park,c3,202,555-0103
2027-01-05T09:01:00+01:00,hangup,c1,,
2027-01-05T09:01:15+01:00,hangup,c3,,
