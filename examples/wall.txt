# A block of 18 reefers, seen from above. G is the gateway, and W is where a wall goes up.
#
#        x = 0 1 2 3 4 5 6
#    y = 0   . . W . R R R
#        1   . G W . R R R
#        2   . . W . R R R
#        3   . . W . . . .
#        4   . . . . . . .
run 2h
interval 1m
capacity 16

gateway G 1,1 tier 2
reefers 4,0 A1 A2
reefers 4,1 B1 B2
reefers 4,2 C1 C2
reefers 5,0 D1 D2
reefers 5,1 E1 E2
reefers 5,2 F1 F2
reefers 6,0 H1 H2
reefers 6,1 J1 J2
reefers 6,2 K1 K2

# The cranes build a wall between the block and the gateway, and the queues fill.
at 30m boxes 2,0 W1 W2 W3
at 30m boxes 2,1 W4 W5 W6
at 30m boxes 2,2 W7 W8 W9
at 30m boxes 2,3 W10 W11 W12

# One container leaves while its neighbors have room, and one after they've filled up.
at 35m depart D2 in 30s
at 48m depart H2 in 30s

# Two reefers happen to be set down by the wall's end, and the readings find their way around it.
at 50m move K2 to 3,4
at 50m move F2 to 1,4

at 80m lose-acks 40% for 10m
at 100m outage G for 5m
