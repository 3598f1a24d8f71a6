meter,suffix,date,total
6001234567,E1,2027-01-03,14.024
6001234567,E1,2027-01-04,15.060
