meter,suffix,date,revision,serial,minutes,total,quality,why,ruling
6001,E1,2027-01-04,2027-01-05T02:00:00,M1,30,24.000,actual,tie serials,add
6001,E1,2027-01-04,2027-01-05T02:00:00,M2,30,48.000,actual,tie serials,add
6002,E1,2027-01-04,2027-01-05T02:00:00,M7,30,123.500,actual,withdrawn,reject
6002,E1,2027-01-04,2027-01-07T02:00:00,M7,30,24.000,final,withdrawn,
