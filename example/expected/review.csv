reason,time,bibs,detail
prize,2:53:20.551,22,"This time was recovered from a press, and could affect a prize in F."
exchanged_chips,3:26:55.300,24,"Bibs 24 and 16 were each noted at the other's chip time, so 24 was given this time in place of 3:48:26.600."
exchanged_chips,3:48:26.600,16,"Bibs 16 and 24 were each noted at the other's chip time, so 16 was given this time in place of 3:26:55.300."
crowd_mismatch,3:29:58.700,17 25 18,"Until 3:29:59.900 there were 3 chips and 2 presses, making 2 pairs."
unclaimed_press,4:12:29.997,,"Press 13 has no chip. It's an extra press, or a finisher who has no time."
