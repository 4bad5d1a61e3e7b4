time,event,call,extension,caller
2027-01-05T10:01:00+01:00,recall,c4,202,
2027-01-05T10:01:10+01:00,pickup,c4,201,
