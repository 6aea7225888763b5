from,height,flow
1995-10-01,0.50,1.62
1995-10-01,0.80,6.95
1995-10-01,1.20,19.1
1995-10-01,2.00,59.1
1995-10-01,3.00,136
1995-10-01,4.50,406
2005-10-01,0.20,0
2005-10-01,0.45,1.76
2005-10-01,0.80,8.68
2005-10-01,1.50,35.5
2005-10-01,2.50,100
2005-10-01,3.50,193
2005-10-01,5.00,491
2016-03-01,0.35,0
2016-03-01,0.60,1.44
2016-03-01,1.00,8.82
2016-03-01,1.60,30.6
2016-03-01,2.40,78.2
2016-03-01,3.50,177
2016-03-01,5.50,618
