boat,from,to
Havørn,2027-01-04T12:00+01:00,2027-01-04T18:00+01:00
