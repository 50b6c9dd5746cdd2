action,bib,time,value,note
time,22,2:53:20.4,,Seen on video
swap,24,,16,Both confirmed it
time,28,4:12:29.8,,Seen on video with no chip
dq,19,,,Cut the course
settle,17 25 18,3:29:58.700,crowd_mismatch,Video shows the same order
