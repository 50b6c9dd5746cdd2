bib,name,category
11,Daniel Kiprop,M
12,Luis Ortega,M
13,Tom Becker,M
14,Sam Okafor,M
15,Ivan Petrov,M
16,Karim Haddad,M
17,Ben Walsh,M
18,Raj Mehta,M
19,Paul Girard,M
21,Mei Ito,F
22,Ana Costa,F
23,Ruth Adler,F
24,Noor Haddad,F
25,Eva Lind,F
26,Joy Mensah,F
27,Zoe Clarke,F
28,Ida Novak,F
