# deckcheck

Reads a ferry's vehicle deck manifest and prints the unloading sequence, port by port. It rejects a
plan that traps a vehicle or puts incompatible cargo together, and says which lines are at fault.

    $ stet build
    $ tmp/main examples/islands.manifest
    Coll: 2 vehicles
      1.  Sheep  lane A  0 m  livestock
      2.  Post   lane B  0 m  cars

    Tiree: 2 vehicles
      1.  SK21 ABC  lane A  9.5 m  cars
      2.  Tanker    lane B   10 m  fuel

    Castle Bay: 1 vehicle
      1.  Camper  lane A  14.5 m  cars

At each port the lanes unload in the order they're declared, each starting from the exit. To build a
copy to install, run `stet release -o out/deckcheck`.

Give `-` to read standard input. Here the tanker is moved up beside the sheep:

    $ sed 's/at 10 /at 8.5/' examples/islands.manifest | tmp/main -
    -:21: Tanker (fuel) is alongside Sheep (livestock, line 17), which line 14 forbids
    deckcheck: the manifest is rejected, with 1 error

It exits with 0 if the manifest passes, 1 if it's rejected, 2 if the command line is wrong or the
file can't be read, and 3 if the sequence can't be written. Errors go to standard error.

## The manifest

A manifest is UTF-8 text with one statement on each line.
[examples/islands.manifest](examples/islands.manifest) is a whole one.

| Statement | Meaning |
|-|-|
| `port NAME` | The next port of call. |
| `lane NAME` | The next lane across the deck. It adjoins the one declared before it, so list empty lanes too. |
| `group NAME` | A cargo group in the segregation table. Harmless cargo needs a group too. |
| `segregate GROUP GROUP` | These two can't be neighbors, either way round. Name one group twice to keep it from itself. |
| `vehicle NAME lane LANE at METRES length METRES to PORT cargo GROUP` | A vehicle. `at` is the distance from the exit to its front. |

- Every lane empties through the same end of the deck. Distances have at most three decimals.
- Put double quotes around a name that has spaces. Spell each name exactly as it's declared.
- A line that starts with `#` is a comment, and so is whatever follows a `#` that stands alone.
- Two vehicles are neighbors if they're in one lane with no vehicle between them, however wide the
  gap, or in adjoining lanes and overlapping by any length.

## What's proved, and what's only tested

Proved, for the vehicles and the table as they were read from the text:

- No sequence is printed if a vehicle is trapped, if forbidden groups are neighbors, if two vehicles
  overlap in a lane, or if a vehicle or a rule uses an undeclared cargo group. No vehicle or rule is
  lost or changed on its way to those checks.
- A plan that passes still has no forbidden neighbors after the unloading at any port.
- Once its names have been accepted, a plan with none of those faults passes. Each trapped vehicle
  and each pair of forbidden neighbors that's found is a real one.
- The unloading order has every vehicle once, follows the calling order, and never puts a vehicle
  before one that stands ahead of it in its lane.

Only tested: reading the text, refusing repeated names and accepting good ones, laying the sequence
out under each port, the errors' wording and line numbers, and the exit codes. The tests compare the
program, from text to text, with a separate model on random decks, and run it on 200,000 vehicles.
