import ./trial { forecast }

expect each_loop(Rhythm("S...", "d...")) == "Each loop goes 1.80 lengths and turns 72° right."
expect each_loop(Rhythm("P.", "dd")) == "Each loop goes 6.00 lengths and its turns cancel out."

expect moment(48) == "in loop 1, at seat 48"
expect moment(49) == "in loop 2, at seat 1"

expect outlook(forecast(:reach, Rhythm("P", "P"))) == "This one gets home, in 32 steps."
expect outlook(forecast(:lake, Rhythm("P", "P"))) == "Nothing to hit out here."

expect outlook(forecast(:reach, Rhythm("d...", "d...")))
  == "This one is still short of the line after 6 loops."
