port Coll
lane A
lane B
group cars
vehicle Post      lane A at 0  length 5  to Coll cargo cars
vehicle Bus       lane B at 0  length 12 to Coll cargo cars
vehicle Ambulance lane B at 13 length 6  to Coll cargo cars
vehicle Taxi      lane B at 20 length 4  to Coll cargo cars
urgent Ambulance
