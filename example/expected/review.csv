reason,time,bibs,detail
unclaimed_press,4:12:29.997,,"Press 13 has no chip. It's an extra press, or a finisher who has no time."
