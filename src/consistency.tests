import ./samples { errors, header }

test "an empty file is no manifest" {
  expect errors("") == ["0: no port is declared", "0: no lane is declared"]
}

test "no name is declared twice, even in another case" {
  vehicle = "vehicle V lane A at 0 length 5 to Coll cargo hay"
  expect errors("{header}group HAY\nlane B\nport Coll\n{vehicle}\n{vehicle}") == [
    `6: the cargo group "HAY" is already declared on line 5`,
    `7: the lane "B" is already declared on line 4`,
    `8: the port "Coll" is already declared on line 1`,
    `10: the vehicle "V" is already declared on line 9`,
  ]
}

test "a rule may be repeated, and different kinds of thing may share a name" {
  expect errors("{header}group A\nsegregate hay A\nsegregate hay A\nsegregate A hay").is_empty()
}

test "a vehicle's port, lane and cargo group have to be declared, with the same spelling" {
  expect errors("{header}vehicle V lane C at 0 length 5 to Mull cargo Hay") == [
    `6: the port "Mull" is never declared`,
    `6: the lane "C" is never declared`,
    `6: the cargo group "Hay" is never declared`,
  ]
}

test "a rule doesn't declare its groups" {
  expect errors("{header}segregate hay feul\nsegregate gas hay")
    == [`6: the cargo group "feul" is never declared`, `7: the cargo group "gas" is never declared`]
}

test "a rule that names one undeclared group twice gets one error" {
  expect errors("{header}segregate feul feul") == [`6: the cargo group "feul" is never declared`]
}

test "each group of a load has to be declared, and written once" {
  vehicle = "{header}vehicle V lane A at 0 length 5 to Coll cargo"
  expect errors("{vehicle} gas + hay + oil")
    == [`6: the cargo group "gas" is never declared`, `6: the cargo group "oil" is never declared`]
  expect errors("{vehicle} hay + hay + hay")
    == [`6: the cargo group "hay" is written more than once in this load`]
  expect errors("{vehicle} gas + hay + gas") == [
    `6: the cargo group "gas" is never declared`,
    `6: the cargo group "gas" is written more than once in this load`,
  ]
}

test "an urgent line may be repeated, above or below its vehicle's" {
  vehicle = "vehicle Vet lane A at 0 length 5 to Coll cargo hay"
  expect errors("urgent Vet\n{header}{vehicle}\nurgent Vet").is_empty()
}

test "each urgent line has to spell a vehicle's name exactly" {
  name = each("vet", "Vet ", "Vet\u{200b}", "Ve", "Coll", "A", "hay")
  vehicle = "vehicle Vet lane A at 0 length 5 to Coll cargo hay"
  message = "the vehicle \"{name}\" is never declared"
  expect errors("{header}urgent \"{name}\"\n{vehicle}\nurgent Vet\nurgent \"{name}\"")
    == ["6: {message}", "9: {message}"]
}

test "an urgent line is checked even if the deck is empty" {
  expect errors("{header}urgent Vet") == [`6: the vehicle "Vet" is never declared`]
}

test "a rule with distances needs the width of every lane" {
  expect errors("""
    port Coll
    lane A width 3
    lane B
    group fuel
    group hay
    segregate fuel hay along 6 across 3
    vehicle Tanker lane A at 0 length 12 to Coll cargo fuel
    """)
    == [`3: the lane "B" needs a width, since line 6 gives distances`]
}
