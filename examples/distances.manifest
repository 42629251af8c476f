port Coll
lane A width 3
lane B width 3
group fuel
group hay
group paint
group bleach
segregate fuel hay along 6 across 3
segregate paint bleach
vehicle Bales  lane A at 0  length 10 to Coll cargo hay
vehicle Tanker lane A at 12 length 12 to Coll cargo fuel
vehicle Lorry  lane B at 0  length 12 to Coll cargo paint + bleach
