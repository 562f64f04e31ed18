at,rider,event,id,amount
2027-01-04T08:00:00+01:00,ada,pickup,P1,28000
2027-01-04T08:05:00+01:00,bayo,pickup,P2,30000
2027-01-04T08:10:00+01:00,ada,pickup,P3,25000
2027-01-04T09:00:00+01:00,ada,delivery,P1,
2027-01-04T09:20:00+01:00,bayo,delivery,P2,
2027-01-04T10:00:00+01:00,ada,deposit,yaba-1,28000
2027-01-04T10:05:00+01:00,ada,pickup,P3,25000
2027-01-04T10:30:00+01:00,bayo,deposit,ikeja-1,30000
2027-01-04T10:35:00+01:00,bayo,pickup,P4,22000
2027-01-04T11:00:00+01:00,ada,delivery,P3,
2027-01-04T11:40:00+01:00,bayo,delivery,P4,
2027-01-04T12:00:00+01:00,ada,deposit,yaba-2,25000
2027-01-04T13:00:00+01:00,bayo,deposit,ikeja-2,22000
2027-01-04T13:10:00+01:00,bayo,pickup,P5,18500
2027-01-04T13:10:00+01:00,bayo,pickup,P6,9000
2027-01-04T13:30:00+01:00,chidi,pickup,P7,12000
2027-01-04T14:15:00+01:00,chidi,delivery,P7,
2027-01-04T15:00:00+01:00,bayo,delivery,P5,
2027-01-04T15:45:00+01:00,bayo,refusal,P6,
2027-01-04T16:00:00+01:00,chidi,deposit,ikeja-3,12000
2027-01-04T18:00:00+01:00,bayo,count,ikeja-1,30000
2027-01-04T18:00:00+01:00,bayo,count,ikeja-2,22000
2027-01-04T18:00:00+01:00,chidi,count,ikeja-3,11500
2027-01-05T08:30:00+01:00,ada,pickup,P8,45000
