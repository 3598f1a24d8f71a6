100,NEM12,202701041300,METERCO,BILLING
200,6001234567,E1,1,E1,N1,M1001,kWh,30,
300,20270103,0.150,0.150,0.150,0.150,0.150,0.150,0.150,0.150,0.152,0.156,0.172,0.209,0.279,0.374,0.463,0.500,0.463,0.374,0.279,0.209,0.172,0.156,0.152,0.150,0.150,0.150,0.150,0.151,0.154,0.163,0.183,0.224,0.297,0.408,0.549,0.695,0.808,0.850,0.808,0.695,0.549,0.408,0.297,0.224,0.183,0.163,0.154,0.151,A,,,20270104020000,
300,20270104,0.150,0.150,0.150,0.150,0.150,0.150,0.150,0.150,0.152,0.156,0.172,0.209,0.279,0.374,0.463,0.500,0.463,0.374,0.279,0.209,0.172,0.156,0.152,0.150,0.400,0.400,0.400,0.400,0.400,0.400,0.400,0.400,0.400,0.400,0.400,0.400,0.400,0.400,0.400,0.400,0.400,0.400,0.400,0.400,0.400,0.400,0.400,0.400,V,,,20270104123000,
400,1,24,A,,
400,25,48,E52,,
900
