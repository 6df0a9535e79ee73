# A small rock salt mine, with two ways to the surface.
#
#   shaft --- station --- west --- crusher --- east --- vent
#                |                    |
#              store --- garage --- south
#                                     |
#                                   panel --- room1
#                                     |         |
#                                   room2 --- room3 --- face

passage shaft station west crusher east vent
passage station store garage south crusher
passage south panel room1 room3 face
passage panel room2 room3
exit shaft vent
