100,NEM12,202701060400,METERCO,BILLING
200,6001234567,E1,1,E1,N1,M1001,Wh,15,
300,20270104,100,100,100,100,100,100,100,100,100,100,100,100,100,100,100,100,100,100,100,100,100,100,100,100,100,100,100,100,100,100,100,100,100,100,100,100,100,100,100,100,100,100,100,100,100,100,100,100,75,75,75,75,75,75,76,76,77,79,81,85,91,100,112,128,148,174,204,238,274,312,348,379,404,420,425,420,404,379,348,312,274,238,204,174,148,128,112,100,91,85,81,79,77,76,76,75,V,,,20270106020000,
400,1,48,E52,,
400,49,72,A,,
400,73,73,S14,0,Meter restarted
400,74,96,A,,
900
