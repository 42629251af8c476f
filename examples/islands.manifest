# The ports, in calling order.
port Coll
port Tiree
port "Castle Bay"

# The lanes, in order across the deck.
lane A
lane B

# The segregation table.
group cars
group fuel
group livestock
segregate fuel livestock

# Positions are in metres, from the exit to the vehicle's front.
vehicle Sheep      lane A at 0    length 9    to Coll         cargo livestock
vehicle "SK21 ABC" lane A at 9.5  length 4.3  to Tiree        cargo cars
vehicle Camper     lane A at 14.5 length 7    to "Castle Bay" cargo cars
vehicle Post       lane B at 0    length 5.5  to Coll         cargo cars
vehicle Tanker     lane B at 10   length 12   to Tiree        cargo fuel
