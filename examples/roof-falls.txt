# For salt-mine.txt. The first fall turns the east side toward the shaft.
close east vent at 10

# The second cuts off the panel, whose sign takes 3 ticks to notice.
close south panel at 50 noticed after 0 3
