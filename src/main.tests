// These tests run the real main on a simulated machine.
import tasks
import server/scenarios { CommandResult, run_command, start_command, write_file }

const islands: Str = embed "../examples/islands.manifest"
const distances_example: Str = embed "../examples/distances.manifest"
const urgent_example: Str = embed "../examples/urgent.manifest"

const islands_sequence = """
  Coll: 2 vehicles
    1.  Sheep  lane A  0 m  livestock
    2.  Post   lane B  0 m  cars

  Tiree: 2 vehicles
    1.  SK21 ABC  lane A  9.5 m  cars
    2.  Tanker    lane B   10 m  fuel

  Castle Bay: 1 vehicle
    1.  Camper  lane A  14.5 m  cars

  """

fn with_tool(scene: fn()) {
  scenarios.run(main, autostart: false, files: [("islands", islands)], scene)
}

fn expect_result(manifest: Str, expected: CommandResult) {
  with_tool(() => {
    write_file("deck.manifest", manifest)
    expect run_command("deck.manifest") == expected
  })
}

test "a sound manifest gives its sequence, from a file or standard input" with scenarios {
  with_tool(() => {
    expect run_command("islands") == CommandResult { stdout: islands_sequence }
    expect run_command("-", input: islands) == CommandResult { stdout: islands_sequence }
  })
}

test "a rejected manifest gives its errors and no sequence" with scenarios {
  with_tool(() => {
    write_file("moved", islands.replace("at 10 ", "at 8.5").replace(`to "Castle Bay"`, "to Coll"))
    expect run_command("moved") == CommandResult {
      exit_code: 1,
      stderr: """
        moved:19: Camper (for Coll) is trapped behind SK21 ABC (for Tiree, line 18)
        moved:21: Tanker (fuel) is alongside Sheep (livestock, line 17), which line 14 forbids
        deckcheck: the manifest is rejected, with 2 errors

        """,
    }
  })
}

// README.md shows these two as well as the islands.
test "the other examples give the answers that README.md shows" with scenarios {
  with_tool(() => {
    expect run_command("-", input: distances_example) == CommandResult {
      exit_code: 1,
      stderr: """
        -:11: Tanker (fuel) is 2 m along and 0 m across from Bales (hay, line 10), but line 8 needs 6 m along or 3 m across
        -:12: Lorry (paint + bleach) carries groups that line 9 segregates
        deckcheck: the manifest is rejected, with 2 errors

        """,
    }

    expect run_command("-", input: urgent_example) == CommandResult {
      stdout: """
        Coll: 4 vehicles
          1.  Bus        lane B   0 m  cars
          2.  Ambulance  lane B  13 m  cars
          3.  Post       lane A   0 m  cars
          4.  Taxi       lane B  20 m  cars

        """,
    }
  })
}

test "something that's missing is blamed on the whole file" with scenarios {
  with_tool(() => {
    expect run_command("-", input: "port Coll") == CommandResult {
      exit_code: 1,
      stderr: "-: no lane is declared\ndeckcheck: the manifest is rejected, with 1 error\n",
    }
  })
}

test "a bad command line or a missing file exits with 2" with scenarios {
  with_tool(() => {
    expect run_command("x")
      == CommandResult { exit_code: 2, stderr: "deckcheck: \"x\": no such file or folder\n" }
    expect run_command("").exit_code == 2
    expect run_command("islands islands").exit_code == 2
    expect run_command("--help").stdout.contains("usage")
  })
}

test "a sequence that can't be written exits with 3" with scenarios {
  with_tool(() => {
    process = start_command("islands")
    process.close_output()
    expect process.wait_for_exit(1m) == 3
  })
}

test "a car between or a corner parts two loads, and an empty port is listed" with scenarios {
  manifest = """
    port Coll
    port Tiree
    port Barra
    lane A
    lane B
    group fuel
    group hay
    group cars
    segregate fuel hay
    vehicle Tanker lane A at 0 length 12 to Coll cargo fuel
    vehicle Car lane A at 12 length 4 to Coll cargo cars
    vehicle Straw lane A at 16 length 8 to Barra cargo hay
    vehicle Bales lane B at 12 length 10 to Barra cargo hay
    """
  stdout = """
    Coll: 2 vehicles
      1.  Tanker  lane A   0 m  fuel
      2.  Car     lane A  12 m  cars

    Tiree: 0 vehicles

    Barra: 2 vehicles
      1.  Straw  lane A  16 m  hay
      2.  Bales  lane B  12 m  hay

    """
  expect_result(manifest, CommandResult { stdout })
}

test "an urgent vehicle that's blocked still leaves before a less pressing one" with scenarios {
  manifest = """
    port Coll
    lane A
    lane B
    lane C
    group cars
    vehicle Post lane A at 0 length 5 to Coll cargo cars
    vehicle Bus lane B at 0 length 12 to Coll cargo cars
    vehicle Ambulance lane B at 13 length 6 to Coll cargo cars
    vehicle Taxi lane B at 20 length 4 to Coll cargo cars
    vehicle Vet lane C at 0 length 5 to Coll cargo cars
    urgent Ambulance
    urgent Vet
    """
  stdout = """
    Coll: 5 vehicles
      1.  Bus        lane B   0 m  cars
      2.  Ambulance  lane B  13 m  cars
      3.  Vet        lane C   0 m  cars
      4.  Post       lane A   0 m  cars
      5.  Taxi       lane B  20 m  cars

    """
  expect_result(manifest, CommandResult { stdout })
}

test "a manifest from Windows is read, with its comments and odd numbers" with scenarios {
  input = [
    "\u{feff}# The morning sailing",
    "vehicle\t#2 lane A at .5 length 5. to \"Castle Bay\" cargo cars # late",
    `vehicle Van lane A at 5.50000 length 6 to "Castle Bay" cargo cars`,
    "",
    `port "Castle Bay"`,
    "lane A",
    "group cars",
  ].join("\r\n")
  with_tool(() => {
    expect run_command("-", input: input) == CommandResult {
      stdout: """
        Castle Bay: 2 vehicles
          1.  #2   lane A  0.5 m  cars
          2.  Van  lane A  5.5 m  cars

        """,
    }
  })
}

test "each trapped vehicle is told of the nearest one that stays longest" with scenarios {
  manifest = """
    port Coll
    port Tiree
    port Barra
    lane A
    group cars
    vehicle Bus lane A at 0 length 12 to Barra cargo cars
    vehicle Camper lane A at 13 length 7 to Barra cargo cars
    vehicle Van lane A at 21 length 6 to Tiree cargo cars
    vehicle Post lane A at 28 length 5 to Coll cargo cars
    """
  stderr = """
    deck.manifest:8: Van (for Tiree) is trapped behind Camper (for Barra, line 7)
    deck.manifest:9: Post (for Coll) is trapped behind Camper (for Barra, line 7)
    deckcheck: the manifest is rejected, with 2 errors

    """
  expect_result(manifest, CommandResult { exit_code: 1, stderr })
}

test "each vehicle that a long one overlaps gets an error" with scenarios {
  manifest = """
    port Coll
    port Tiree
    lane A
    group cars
    vehicle Lorry lane A at 0 length 18 to Tiree cargo cars
    vehicle Car lane A at 2 length 4 to Coll cargo cars
    vehicle Van lane A at 17.999 length 6 to Coll cargo cars
    """
  stderr = """
    deck.manifest:6: Car (2 m to 6 m) overlaps Lorry (0 m to 18 m, line 5) in lane A
    deck.manifest:7: Van (17.999 m to 23.999 m) overlaps Lorry (0 m to 18 m, line 5) in lane A
    deckcheck: the manifest is rejected, with 2 errors

    """
  expect_result(manifest, CommandResult { exit_code: 1, stderr })
}

test "a line's errors give its trap, its load, its lane and then the lane before" with scenarios {
  manifest = """
    port Coll
    port Tiree
    lane A width 3
    lane B width 3
    group fuel
    group hay
    segregate hay fuel
    segregate fuel hay along 6 across 3
    vehicle Bales lane A at 23 length 5 to Coll cargo hay
    vehicle Straw lane B at 0 length 9 to Tiree cargo hay
    vehicle Lorry lane B at 10 length 12 to Coll cargo fuel + hay
    """
  stderr = """
    deck.manifest:11: Lorry (for Coll) is trapped behind Straw (for Tiree, line 10)
    deck.manifest:11: Lorry (fuel + hay) carries groups that line 7 segregates
    deck.manifest:11: Lorry (fuel + hay) is nose to tail with Straw (hay, line 10), which line 7 forbids
    deck.manifest:11: Lorry (fuel + hay) is 1 m along and 0 m across from Bales (hay, line 9), but line 8 needs 6 m along or 3 m across
    deckcheck: the manifest is rejected, with 4 errors

    """
  expect_result(manifest, CommandResult { exit_code: 1, stderr })
}

test "names, loads and widths are all reported in one round" with scenarios {
  manifest = """
    lane A
    group hay
    segregate hay hay along 6 across 3
    vehicle Farm lane A at 0 length 10 to Coll cargo hay + hay
    """
  stderr = """
    deck.manifest: no port is declared
    deck.manifest:1: the lane "A" needs a width, since line 3 gives distances
    deck.manifest:4: the port "Coll" is never declared
    deck.manifest:4: the cargo group "hay" is written more than once in this load
    deckcheck: the manifest is rejected, with 4 errors

    """
  expect_result(manifest, CommandResult { exit_code: 1, stderr })
}

// Changes one byte of the sample, or cuts it off there.
test "a damaged manifest passes or is rejected with a reason" (position: u16, new_byte: u8?) {
  var input = copy islands.bytes
  index = Int(position) % input.size
  if new_byte is some(byte) { input[index] = byte } else { input.truncate(index) }
  answer_size = tasks.isolated(
    limits: tasks.Limits { cpu: :total(1s), memory: 1 << 28 },
    () => review.review(input).size catch e { e.problems.size },
  )
  expect answer_size > 0
}
