meter,suffix,date,total
6001,E1,2027-01-04,24
6002,E1,2027-01-04,123.5
