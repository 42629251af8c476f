# deckcheck

Reads a ferry's vehicle deck manifest and prints the unloading sequence, port by port. It rejects a
plan that traps a vehicle or puts incompatible cargo together, and says which lines are at fault.

    $ stet build
    $ tmp/main examples/islands.manifest
    Coll: 2 vehicles
      1.  Sheep  lane A  0 m  livestock
      2.  Post   lane B  0 m  cars

    Tiree: 2 vehicles
      1.  SK21 ABC  lane A  9.5 m  cars
      2.  Tanker    lane B   10 m  fuel

    Castle Bay: 1 vehicle
      1.  Camper  lane A  14.5 m  cars

At each port the lanes unload in the order they're declared, each starting from the exit. To build a
copy to install, run `stet release -o out/deckcheck`.

Give `-` to read standard input. Here the tanker is moved up beside the sheep:

    $ sed 's/at 10 /at 8.5/' examples/islands.manifest | tmp/main -
    -:21: Tanker (fuel) is alongside Sheep (livestock, line 17), which line 14 forbids
    deckcheck: the manifest is rejected, with 1 error

It exits with 0 if the manifest passes, 1 if it's rejected, 2 if the command line is wrong or the
file can't be read, and 3 if the sequence can't be written. Errors go to standard error.

## The manifest

A manifest is UTF-8 text with one statement on each line.
[examples/islands.manifest](examples/islands.manifest) is a whole one.

| Statement | Meaning |
|-|-|
| `port NAME` | The next port of call. |
| `lane NAME` | The next lane across the deck. It adjoins the one declared before it, so list empty lanes too. |
| `group NAME` | A cargo group in the segregation table. Harmless cargo needs a group too. |
| `segregate GROUP GROUP` | These two can't be neighbors, either way round. Name one group twice to keep it from itself. |
| `vehicle NAME lane LANE at METRES length METRES to PORT cargo GROUP` | A vehicle. `at` is the distance from the exit to its front. |

- Every lane empties through the same end of the deck. Distances have at most three decimals.
- Put double quotes around a name that has spaces. Spell each name exactly as it's declared.
- A line that starts with `#` is a comment, and so is whatever follows a `#` that stands alone.
- Nothing marks the end of a manifest, so a file that was cut short is judged on what's left.
- Two vehicles are neighbors if they're in one lane with no vehicle between them, however wide the
  gap, or in adjoining lanes and overlapping by any length.

## What's proved, and what's only tested

A manifest is *sound* if every line can be read, it has a port and a lane, no name is undeclared or
declared twice, and no vehicle overlaps another, is trapped or has a forbidden neighbor.

Proved, for any input, starting from its bytes:

- **A manifest passes if it's sound, and only then.** A plan that passes still has no forbidden
  neighbors after the unloading at any port.
- **No line is skipped or misread.** Each port, lane, group, rule and vehicle reaches the checks as
  its line gives it, with distances exact to the millimetre. [src/grammar.stet](src/grammar.stet)
  states what a line means.
- **The printed sequence has every vehicle once, under its own port,** with the ports in calling
  order. No vehicle comes before one that stands ahead of it in its lane.
- **Every error is on a line that's at fault,** unless it's about a missing port or lane. Each line
  that can't be read gets an error. If all can be read, so does each line with a bad name. An error
  about two vehicles gives the other's line, and for neighbors, the line of a rule that forbids
  them.
- **The exit code follows the verdict.** It's 1 just when the manifest is rejected. Apart from
  `--help`, it's 0 just when the sequence was written, and nothing else goes to standard output.
- **It can't crash on a panic, or loop forever on a manifest,** though it can run out of memory.

The proofs stop at these, which are only tested:

- Lining up a port's rows. The proof covers the heading, and the rows that are given to the
  library's table formatter, whose answer goes under that heading. Writing a distance in a row is
  only tested.
- Which characters count as control characters or as invisible, and which names read the same. The
  proofs use the same answers as the code does.
- The rest of each error's wording, including the line in "already declared on line N", the errors'
  order, and printing them to standard error as `FILE:LINE: message`.
- That every overlap, trap and forbidden pair is reported as NOTES.md says, and only once. The proof
  is that there's at least one error, and that each is real.
- The order of the lanes at a port, the command line, opening the file, and exit codes 2 and 3.

The tests compare whole answers, apart from their padding, with those of a separate model. Its
random manifests have distances in millimetres, awkward, undeclared and repeated names, and varied
spacing, quotes and comments. A script runs the built program on 200,000 vehicles.
