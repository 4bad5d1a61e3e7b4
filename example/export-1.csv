time,event,call,extension,caller
2027-01-05T10:00:00+01:00,park,c4,202,555-0104
2027-01-05T10:01:00+01:00,recall,c4,202,
