reason,time,bibs,detail,settled
crowd_mismatch,3:29:58.700,17 25 18,"Until 3:29:59.900 there were 3 chips and 2 presses, making 2 pairs.",Video shows the same order
