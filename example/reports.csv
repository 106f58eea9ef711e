boat,time,x,y
Måken,2027-01-03T18:00Z,100,-200
Måken,2027-01-04T05:00Z,100,-200
Måken,2027-01-04T06:00Z,-12000,4000
Måken,2027-01-04T08:00Z,-36000,9000
Måken,2027-01-04T09:30Z,-40000,14000
Måken,2027-01-04T11:00Z,-38000,11000
Måken,2027-01-04T13:00Z,-14000,3000
Måken,2027-01-04T14:10Z,500,100
Måken,2027-01-04T16:00Z,100,-200
Måken,2027-01-05T04:00Z,100,-200
Måken,2027-01-05T05:00Z,-6000,11000
Måken,2027-01-05T12:00Z,9000,44000
Måken,2027-01-05T13:15Z,20000,55000
Måken,2027-01-06T01:00Z,20000,55000
Måken,2027-01-06T13:00Z,20300,54800
Måken,2027-01-07T01:00Z,20300,54800
Havørn,2027-01-03T23:00+01:00,20100,55200
Havørn,2027-01-04T03:00+01:00,-28000,70000
Havørn,2027-01-04T07:00+01:00,-35000,52000
Havørn,2027-01-04T11:00+01:00,-42000,33000
Havørn,2027-01-05T02:00+01:00,-45000,20000
Havørn,2027-01-05T06:00+01:00,-200,300
Havørn,2027-01-06T20:00+01:00,-200,300
Havørn,2027-01-06T23:00+01:00,-41000,-8000
