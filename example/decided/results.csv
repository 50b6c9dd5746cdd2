place,bib,name,category,time,source,press,review
1,11,Daniel Kiprop,M,2:31:04.200,chip,1,
2,12,Luis Ortega,M,2:36:47.900,chip,2,
3,13,Tom Becker,M,2:44:10.500,chip,3,
4,21,Mei Ito,F,2:49:33.100,chip,4,
5,22,Ana Costa,F,2:53:20.400,official,5,
6,14,Sam Okafor,M,2:58:41.000,chip,,
7,23,Ruth Adler,F,3:07:15.800,chip,6,
8,15,Ivan Petrov,M,3:19:02.534,backup,7,
9,24,Noor Haddad,F,3:26:55.300,exchanged_chip,8,
10,17,Ben Walsh,M,3:29:58.700,chip,9,
11,25,Eva Lind,F,3:29:59.200,chip,,
12,18,Raj Mehta,M,3:29:59.900,chip,10,
13,16,Karim Haddad,M,3:48:26.600,exchanged_chip,11,
14,26,Joy Mensah,F,4:05:09.000,chip,12,
15,28,Ida Novak,F,4:12:29.800,official,13,
DQ,19,Paul Girard,M,4:31:44.400,chip,14,
16,27,Zoe Clarke,F,4:58:12.700,chip,15,
