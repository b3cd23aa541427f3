service,hour,good,bad
checkout,2027-01-04T00:00:00Z,6000,0
search,2027-01-04T00:00:00Z,2250,0
database,2027-01-04T00:00:00Z,15000,0
checkout,2027-01-04T01:00:00Z,6000,0
search,2027-01-04T01:00:00Z,2250,0
database,2027-01-04T01:00:00Z,15000,0
checkout,2027-01-04T02:00:00Z,6000,0
search,2027-01-04T02:00:00Z,2250,0
database,2027-01-04T02:00:00Z,15000,0
checkout,2027-01-04T03:00:00Z,6000,0
search,2027-01-04T03:00:00Z,2250,0
database,2027-01-04T03:00:00Z,15000,0
checkout,2027-01-04T04:00:00Z,6000,0
search,2027-01-04T04:00:00Z,2250,0
database,2027-01-04T04:00:00Z,15000,0
checkout,2027-01-04T05:00:00Z,6000,0
search,2027-01-04T05:00:00Z,2250,0
database,2027-01-04T05:00:00Z,15000,0
checkout,2027-01-04T06:00:00Z,6000,0
search,2027-01-04T06:00:00Z,2250,0
database,2027-01-04T06:00:00Z,15000,0
checkout,2027-01-04T07:00:00Z,6000,0
search,2027-01-04T07:00:00Z,2250,0
database,2027-01-04T07:00:00Z,15000,0
checkout,2027-01-04T08:00:00Z,10000,0
search,2027-01-04T08:00:00Z,3750,0
database,2027-01-04T08:00:00Z,25000,0
checkout,2027-01-04T09:00:00Z,10000,0
search,2027-01-04T09:00:00Z,3750,0
database,2027-01-04T09:00:00Z,25000,0
checkout,2027-01-04T10:00:00Z,10000,0
search,2027-01-04T10:00:00Z,3750,0
database,2027-01-04T10:00:00Z,24988,12
checkout,2027-01-04T11:00:00Z,10000,0
search,2027-01-04T11:00:00Z,3750,0
database,2027-01-04T11:00:00Z,25000,0
checkout,2027-01-04T12:00:00Z,10000,0
search,2027-01-04T12:00:00Z,3750,0
database,2027-01-04T12:00:00Z,25000,0
checkout,2027-01-04T13:00:00Z,10000,0
search,2027-01-04T13:00:00Z,3750,0
database,2027-01-04T13:00:00Z,25000,0
checkout,2027-01-04T14:00:00Z,10000,0
search,2027-01-04T14:00:00Z,3750,0
database,2027-01-04T14:00:00Z,25000,0
checkout,2027-01-04T15:00:00Z,10000,0
search,2027-01-04T15:00:00Z,3750,0
database,2027-01-04T15:00:00Z,25000,0
checkout,2027-01-04T16:00:00Z,10000,0
search,2027-01-04T16:00:00Z,3750,0
database,2027-01-04T16:00:00Z,25000,0
checkout,2027-01-04T17:00:00Z,10000,0
search,2027-01-04T17:00:00Z,3750,0
database,2027-01-04T17:00:00Z,25000,0
checkout,2027-01-04T18:00:00Z,10000,0
search,2027-01-04T18:00:00Z,3750,0
database,2027-01-04T18:00:00Z,25000,0
checkout,2027-01-04T19:00:00Z,10000,0
search,2027-01-04T19:00:00Z,3750,0
database,2027-01-04T19:00:00Z,25000,0
checkout,2027-01-04T20:00:00Z,5991,9
search,2027-01-04T20:00:00Z,2250,0
database,2027-01-04T20:00:00Z,15000,0
checkout,2027-01-04T21:00:00Z,6000,0
search,2027-01-04T21:00:00Z,2250,0
database,2027-01-04T21:00:00Z,15000,0
checkout,2027-01-04T22:00:00Z,6000,0
search,2027-01-04T22:00:00Z,2250,0
database,2027-01-04T22:00:00Z,15000,0
checkout,2027-01-04T23:00:00Z,6000,0
search,2027-01-04T23:00:00Z,2250,0
database,2027-01-04T23:00:00Z,15000,0
checkout,2027-01-05T00:00:00Z,6000,0
search,2027-01-05T00:00:00Z,2250,0
database,2027-01-05T00:00:00Z,15000,0
checkout,2027-01-05T01:00:00Z,6000,0
search,2027-01-05T01:00:00Z,2250,0
database,2027-01-05T01:00:00Z,15000,0
checkout,2027-01-05T02:00:00Z,6000,0
search,2027-01-05T02:00:00Z,250,2000
database,2027-01-05T02:00:00Z,15000,0
checkout,2027-01-05T03:00:00Z,6000,0
search,2027-01-05T03:00:00Z,2250,0
database,2027-01-05T03:00:00Z,15000,0
checkout,2027-01-05T04:00:00Z,6000,0
search,2027-01-05T04:00:00Z,2250,0
database,2027-01-05T04:00:00Z,15000,0
checkout,2027-01-05T05:00:00Z,6000,0
search,2027-01-05T05:00:00Z,2250,0
database,2027-01-05T05:00:00Z,15000,0
checkout,2027-01-05T06:00:00Z,6000,0
search,2027-01-05T06:00:00Z,2250,0
database,2027-01-05T06:00:00Z,15000,0
checkout,2027-01-05T07:00:00Z,6000,0
search,2027-01-05T07:00:00Z,2250,0
database,2027-01-05T07:00:00Z,15000,0
checkout,2027-01-05T08:00:00Z,10000,0
search,2027-01-05T08:00:00Z,3750,0
database,2027-01-05T08:00:00Z,25000,0
checkout,2027-01-05T09:00:00Z,10000,0
search,2027-01-05T09:00:00Z,3750,0
database,2027-01-05T09:00:00Z,25000,0
checkout,2027-01-05T10:00:00Z,10000,0
search,2027-01-05T10:00:00Z,3750,0
database,2027-01-05T10:00:00Z,25000,0
checkout,2027-01-05T11:00:00Z,10000,0
search,2027-01-05T11:00:00Z,3750,0
database,2027-01-05T11:00:00Z,25000,0
checkout,2027-01-05T12:00:00Z,10000,0
search,2027-01-05T12:00:00Z,3750,0
database,2027-01-05T12:00:00Z,25000,0
checkout,2027-01-05T13:00:00Z,10000,0
search,2027-01-05T13:00:00Z,3750,0
database,2027-01-05T13:00:00Z,25000,0
checkout,2027-01-05T14:00:00Z,9680,320
search,2027-01-05T14:00:00Z,3750,0
database,2027-01-05T14:00:00Z,25000,0
checkout,2027-01-05T15:00:00Z,9590,410
search,2027-01-05T15:00:00Z,3750,0
database,2027-01-05T15:00:00Z,25000,0
checkout,2027-01-05T16:00:00Z,10000,0
search,2027-01-05T16:00:00Z,3750,0
database,2027-01-05T16:00:00Z,25000,0
checkout,2027-01-05T17:00:00Z,10000,0
search,2027-01-05T17:00:00Z,3750,0
database,2027-01-05T17:00:00Z,25000,0
checkout,2027-01-05T18:00:00Z,10000,0
search,2027-01-05T18:00:00Z,3750,0
database,2027-01-05T18:00:00Z,25000,0
checkout,2027-01-05T19:00:00Z,10000,0
search,2027-01-05T19:00:00Z,3750,0
database,2027-01-05T19:00:00Z,25000,0
checkout,2027-01-05T20:00:00Z,6000,0
search,2027-01-05T20:00:00Z,2250,0
database,2027-01-05T20:00:00Z,15000,0
checkout,2027-01-05T21:00:00Z,6000,0
search,2027-01-05T21:00:00Z,2250,0
database,2027-01-05T21:00:00Z,15000,0
checkout,2027-01-05T22:00:00Z,6000,0
search,2027-01-05T22:00:00Z,2250,0
database,2027-01-05T22:00:00Z,15000,0
checkout,2027-01-05T23:00:00Z,6000,0
search,2027-01-05T23:00:00Z,2250,0
database,2027-01-05T23:00:00Z,15000,0
checkout,2027-01-06T00:00:00Z,6000,0
search,2027-01-06T00:00:00Z,2250,0
database,2027-01-06T00:00:00Z,15000,0
checkout,2027-01-06T01:00:00Z,6000,0
search,2027-01-06T01:00:00Z,2250,0
database,2027-01-06T01:00:00Z,15000,0
checkout,2027-01-06T02:00:00Z,6000,0
search,2027-01-06T02:00:00Z,2250,0
database,2027-01-06T02:00:00Z,15000,0
checkout,2027-01-06T03:00:00Z,6000,0
search,2027-01-06T03:00:00Z,2250,0
database,2027-01-06T03:00:00Z,15000,0
checkout,2027-01-06T04:00:00Z,6000,0
search,2027-01-06T04:00:00Z,2250,0
database,2027-01-06T04:00:00Z,15000,0
checkout,2027-01-06T05:00:00Z,6000,0
search,2027-01-06T05:00:00Z,2250,0
database,2027-01-06T05:00:00Z,15000,0
checkout,2027-01-06T06:00:00Z,6000,0
search,2027-01-06T06:00:00Z,2250,0
database,2027-01-06T06:00:00Z,15000,0
checkout,2027-01-06T07:00:00Z,6000,0
search,2027-01-06T07:00:00Z,2250,0
database,2027-01-06T07:00:00Z,15000,0
checkout,2027-01-06T08:00:00Z,10000,0
search,2027-01-06T08:00:00Z,3750,0
database,2027-01-06T08:00:00Z,25000,0
checkout,2027-01-06T09:00:00Z,10000,0
search,2027-01-06T09:00:00Z,3150,600
database,2027-01-06T09:00:00Z,25000,0
checkout,2027-01-06T10:00:00Z,10000,0
search,2027-01-06T10:00:00Z,3750,0
database,2027-01-06T10:00:00Z,25000,0
checkout,2027-01-06T11:00:00Z,10000,0
search,2027-01-06T11:00:00Z,3750,0
database,2027-01-06T11:00:00Z,25000,0
checkout,2027-01-06T12:00:00Z,10000,0
search,2027-01-06T12:00:00Z,3750,0
database,2027-01-06T12:00:00Z,25000,0
checkout,2027-01-06T13:00:00Z,10000,0
search,2027-01-06T13:00:00Z,3750,0
database,2027-01-06T13:00:00Z,25000,0
checkout,2027-01-06T14:00:00Z,10000,0
database,2027-01-06T14:00:00Z,25000,0
checkout,2027-01-06T15:00:00Z,10000,0
database,2027-01-06T15:00:00Z,25000,0
checkout,2027-01-06T16:00:00Z,10000,0
search,2027-01-06T16:00:00Z,3750,0
database,2027-01-06T16:00:00Z,25000,0
checkout,2027-01-06T17:00:00Z,10000,0
search,2027-01-06T17:00:00Z,3750,0
database,2027-01-06T17:00:00Z,25000,0
checkout,2027-01-06T18:00:00Z,10000,0
search,2027-01-06T18:00:00Z,3750,0
database,2027-01-06T18:00:00Z,25000,0
checkout,2027-01-06T19:00:00Z,10000,0
search,2027-01-06T19:00:00Z,3750,0
database,2027-01-06T19:00:00Z,25000,0
checkout,2027-01-06T20:00:00Z,6000,0
search,2027-01-06T20:00:00Z,2250,0
database,2027-01-06T20:00:00Z,15000,0
checkout,2027-01-06T21:00:00Z,6000,0
search,2027-01-06T21:00:00Z,2250,0
database,2027-01-06T21:00:00Z,15000,0
checkout,2027-01-06T22:00:00Z,6000,0
search,2027-01-06T22:00:00Z,2250,0
database,2027-01-06T22:00:00Z,15000,0
checkout,2027-01-06T23:00:00Z,6000,0
search,2027-01-06T23:00:00Z,2250,0
database,2027-01-06T23:00:00Z,15000,0
