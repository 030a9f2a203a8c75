# One day at the sluice. The flow meter had its own computer.
marker 6e 00
date = signed 4 little
skip 2
level = 2 readings
flow = reading vax-d
