time,bib
0:31:05.30,11
0:36:49.13,
0:44:11.61,
0:49:34.40,21
0:53:21.83,22
1:07:17.13,
1:19:03.99,15
1:26:56.80,24
1:30:00.21,
1:30:01.47,18
1:48:28.33,16
2:05:10.76,
2:12:31.82,
2:31:46.40,19
2:58:14.77,
