# For salt-mine.txt. Who is underground, and how long the passages take to walk.
walk 10
walk shaft station 4
walk east vent 20

miner fitter at east from 4
miner driller at face from 22
miner loader at room1
miner onsetter at shaft from 70
