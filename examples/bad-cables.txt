# For salt-mine.txt. Brine has got into the cables.
lose 30%
duplicate 10%
delay 1 to 5
jam room3 face from 40 until 200
