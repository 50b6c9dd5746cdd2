bib,time
22,8:42:10.0
11,11:31:04.2
12,11:36:47.9
12,11:36:48.1
13,11:44:10.5
21,11:49:33.1
14,11:58:41.0
23,12:07:15.8
16,12:26:55.3
17,12:29:58.7
25,12:29:59.2
18,12:29:59.9
24,12:48:26.6
26,13:05:09.0
19,13:31:44.4
27,13:58:12.7
