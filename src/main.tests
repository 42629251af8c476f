// These tests run the real main on a simulated machine.
import tasks
import server/scenarios { CommandResult, run_command, start_command, write_file }

const islands: Str = embed "../examples/islands.manifest"

const islands_sequence = """
  Coll: 2 vehicles
    1.  Sheep  lane A  0 m  livestock
    2.  Post   lane B  0 m  cars

  Tiree: 2 vehicles
    1.  SK21 ABC  lane A  9.5 m  cars
    2.  Tanker    lane B   10 m  fuel

  Castle Bay: 1 vehicle
    1.  Camper  lane A  14.5 m  cars

  """

fn with_tool(scene: fn()) {
  scenarios.run(main, autostart: false, files: [("islands", islands)], scene)
}

test "a sound manifest gives its sequence, from a file or standard input" with scenarios {
  with_tool(() => {
    expect run_command("islands") == CommandResult { stdout: islands_sequence }
    expect run_command("-", input: islands) == CommandResult { stdout: islands_sequence }
  })
}

test "a rejected manifest gives its errors and no sequence" with scenarios {
  with_tool(() => {
    write_file("moved", islands.replace("at 10 ", "at 8.5").replace(`to "Castle Bay"`, "to Coll"))
    expect run_command("moved") == CommandResult {
      exit_code: 1,
      stderr: """
        moved:19: Camper (for Coll) is trapped behind SK21 ABC (for Tiree, line 18)
        moved:21: Tanker (fuel) is alongside Sheep (livestock, line 17), which line 14 forbids
        deckcheck: the manifest is rejected, with 2 errors

        """,
    }
  })
}

test "something that's missing is blamed on the whole file" with scenarios {
  with_tool(() => {
    expect run_command("-", input: "port Coll") == CommandResult {
      exit_code: 1,
      stderr: "-: no lane is declared\ndeckcheck: the manifest is rejected, with 1 error\n",
    }
  })
}

test "a bad command line or a missing file exits with 2" with scenarios {
  with_tool(() => {
    expect run_command("x")
      == CommandResult { exit_code: 2, stderr: "deckcheck: \"x\": no such file or folder\n" }
    expect run_command("").exit_code == 2
    expect run_command("islands islands").exit_code == 2
    expect run_command("--help").stdout.contains("usage")
  })
}

test "a sequence that can't be written exits with 3" with scenarios {
  with_tool(() => {
    process = start_command("islands")
    process.close_output()
    expect process.wait_for_exit(1m) == 3
  })
}

// Changes one byte of the sample, or cuts it off there.
test "a damaged manifest passes or is rejected with a reason" (position: u16, new_byte: u8?) {
  var input = copy islands.bytes
  index = Int(position) % input.size
  if new_byte is some(byte) { input[index] = byte } else { input.truncate(index) }
  answer_size = tasks.isolated(
    limits: tasks.Limits { cpu: :total(1s), memory: 1 << 28 },
    () => review.review(input).size catch e { e.problems.size },
  )
  expect answer_size > 0
}
