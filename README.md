# deckcheck

deckcheck is a command that a ferry's loading officer runs before sailing. It reads the vehicle
deck's manifest and prints the unloading sequence, port by port. If the plan traps a vehicle or puts
incompatible cargo together, it rejects the manifest and says which lines are at fault.

Before you rely on it, read [what it can't catch](#what-it-cant-catch).

## Checking a manifest

Run `stet build` in this folder, which writes the program to `tmp/main`. Then give it a manifest:

    $ cat examples/islands.manifest
    # The ports, in calling order.
    port Coll
    port Tiree
    port "Castle Bay"

    # The lanes, in order across the deck.
    lane A
    lane B

    # The segregation table.
    group cars
    group fuel
    group livestock
    segregate fuel livestock

    # Positions are in metres, from the exit to the vehicle's front.
    vehicle Sheep      lane A at 0    length 9    to Coll         cargo livestock
    vehicle "SK21 ABC" lane A at 9.5  length 4.3  to Tiree        cargo cars
    vehicle Camper     lane A at 14.5 length 7    to "Castle Bay" cargo cars
    vehicle Post       lane B at 0    length 5.5  to Coll         cargo cars
    vehicle Tanker     lane B at 10   length 12   to Tiree        cargo fuel
    $ tmp/main examples/islands.manifest
    Coll: 2 vehicles
      1.  Sheep  lane A  0 m  livestock
      2.  Post   lane B  0 m  cars

    Tiree: 2 vehicles
      1.  SK21 ABC  lane A  9.5 m  cars
      2.  Tanker    lane B   10 m  fuel

    Castle Bay: 1 vehicle
      1.  Camper  lane A  14.5 m  cars

At each port any [urgent vehicles](#urgent-vehicles) go first. Then the lanes unload in the order
they're declared, each starting from the exit.

Give `-` to read standard input. Here the tanker is moved up beside the sheep:

    $ sed 's/at 10 /at 8.5/' examples/islands.manifest | tmp/main -
    -:21: Tanker (fuel) is alongside Sheep (livestock, line 17), which line 14 forbids
    deckcheck: the manifest is rejected, with 1 error

It exits with 0 if the manifest passes, 1 if it's rejected, 2 if the command line is wrong or the
file can't be read, and 3 if the sequence can't be written. Errors go to standard error.

To build a copy to install, run `stet release -o out/deckcheck`.

## Writing a manifest

A manifest is UTF-8 text with one statement on each line.

| Statement | Meaning |
|-|-|
| `port NAME` | This is the next port of call. |
| `lane NAME` | This is the next lane across the deck. It adjoins the one declared before it, so list empty lanes too. |
| `lane NAME width METRES` | This also gives the lane's width. If any rule has distances, every lane needs one. |
| `group NAME` | This declares a cargo group in the segregation table. Harmless cargo needs a group too. |
| `segregate GROUP GROUP` | This is a plain rule: these two can't be neighbors. |
| `segregate GROUP GROUP along METRES across METRES` | These two have to be that far apart along the deck, or else that far apart across it. |
| `vehicle NAME lane LANE at METRES length METRES to PORT cargo GROUP` | This parks a vehicle. `at` is the distance from the exit to its front. |
| `vehicle ... cargo GROUP + GROUP` | This vehicle has a mixed load, of any number of groups. Each `+` stands alone. |
| `urgent NAME` | This vehicle leaves first at its port, or as soon as its lane is clear. |

- Distances have at most three decimals. All but `at` have to be more than 0.
- Put double quotes around a name that has spaces. Spell each name exactly as it's declared.
- A group's name can't have a `+` inside it, as `fuel+cars` does, since that reads as a mixed load.
  It may start or end with one, as `F+` does. Other names may have a `+` anywhere.
- A line that starts with `#` is a comment, and so is whatever follows a `#` that stands alone.

### Keeping cargo apart

- Two vehicles are neighbors if they're in one lane with no vehicle between them, however wide the
  gap, or in adjoining lanes and overlapping by any length.
- Their gap *along* runs from the rear of the one nearer the exit to the other's front, whatever
  their lanes, and is 0 if they're partly level. Their gap *across* is the total width of the lanes
  between theirs. They break a rule with distances just when both gaps are less than the rule's.
  Vehicles in between never help.
- A rule works either way round, and may name one group twice to keep it from itself. All the rules
  on two groups apply, and an error cites the earliest that's broken.
- Every group of a load counts against other vehicles. Nor may one vehicle carry two different
  groups that any rule names together.

In this manifest the tanker is too close to the hay, and the lorry's own load breaks a rule:

    $ cat examples/distances.manifest
    port Coll
    lane A width 3
    lane B width 3
    group fuel
    group hay
    group paint
    group bleach
    segregate fuel hay along 6 across 3
    segregate paint bleach
    vehicle Bales  lane A at 0  length 10 to Coll cargo hay
    vehicle Tanker lane A at 12 length 12 to Coll cargo fuel
    vehicle Lorry  lane B at 0  length 12 to Coll cargo paint + bleach
    $ tmp/main - < examples/distances.manifest
    -:11: Tanker (fuel) is 2 m along and 0 m across from Bales (hay, line 10), but line 8 needs 6 m along or 3 m across
    -:12: Lorry (paint + bleach) carries groups that line 9 segregates
    deckcheck: the manifest is rejected, with 2 errors

### Urgent vehicles

At each port, the urgent vehicles that leave there go to the head of the sequence, whatever their
lanes. They go in the order of their `urgent` lines, so write the most pressing first. A line may
stand above or below its vehicle's. It may be repeated, and the earliest counts. A name that no
vehicle has, spelled exactly, is an error. Being urgent excuses a vehicle from no rule.

**A vehicle can't drive through another,** so any that are parked ahead of an urgent one in its lane
are listed just before it, urgent or not. Here the bus has to leave before the ambulance can:

    $ cat examples/urgent.manifest
    port Coll
    lane A
    lane B
    group cars
    vehicle Post      lane A at 0  length 5  to Coll cargo cars
    vehicle Bus       lane B at 0  length 12 to Coll cargo cars
    vehicle Ambulance lane B at 13 length 6  to Coll cargo cars
    vehicle Taxi      lane B at 20 length 4  to Coll cargo cars
    urgent Ambulance
    $ tmp/main examples/urgent.manifest
    Coll: 4 vehicles
      1.  Bus        lane B   0 m  cars
      2.  Ambulance  lane B  13 m  cars
      3.  Post       lane A   0 m  cars
      4.  Taxi       lane B  20 m  cars

## Limits

### What it can't catch

Each of these can let a dangerous plan pass without a warning.

- **Nothing marks the end of a manifest,** so a file that was cut short is judged on what's left. It
  can pass if a rule, a vehicle or part of a load was lost.
- **A plain rule ignores gaps.** Two vehicles in a lane are neighbors at any distance, until another
  stands between them, however short it is. Use a rule with distances to give metres.
- **A plain rule ignores corners.** Vehicles in adjoining lanes that only meet corner to corner
  aren't neighbors.
- **Accents and punctuation make different names.** `BO` and `BÖ` are two names, as are `καύσιμα`
  and `ΚΑΥΣΙΜΑ`. If both are declared as groups, a rule about one doesn't cover the other.
- **So do letters or dashes that only look alike.** If `fuel` and a `fuel` with a Cyrillic letter
  are both declared, a rule about one doesn't cover the other.
- **Lanes adjoin in the order they're declared,** whatever their names. After `lane 1`, `lane 3` and
  `lane 2`, lanes 1 and 2 aren't side by side.
- **The deck has no length or width,** so a lost decimal point isn't noticed. A bus that's typed as
  `at 1050` for `at 10.50` no longer traps the van at 20 m.
- **A `#` that stands alone cuts short a name without quotes.** `cargo fuel # 2` is read as
  `cargo fuel`, even if `"fuel # 2"` is a group too.

### What a manifest can't say

- There's one exit end. Every lane empties through it, at every port.
- A second call at a port needs its own name, such as `Coll` and `"Coll (return)"`.
- A name can't be declared again in another case, or with other blanks or invisible characters. For
  that, `i`, `ı`, `I` and `İ` are one letter, so `sır` and `sir` clash.

### Time and memory

These only matter on decks far larger than a ferry's.

- A sound deck of 200,000 vehicles takes about a second. If half of them carry the same loads of 40
  groups, under 1,600 rules, it takes 2 to 4 s and 1 GB. Four shapes of sound deck that size are
  slower, and take longer still as these numbers grow:
  - Each load has to keep away from a hundred or more groups, which are all common on the deck. With
    loads of 100 groups and 10,000 rules, it takes about 7 s.
  - The loads nearly all differ, and each comes under hundreds of rules. With about 35 groups in a
    load and 1,600 rules, it takes about 5 s, or up to 12 s if the rules' distances differ too.
  - The loads are large, and the rules name more than 4,096 groups in all. Every two groups of a
    load may then be looked up, which adds a few seconds with 40 in a load.
  - The same groups have thousands of rules, none of which reaches as far as another both ways, and
    tiny vehicles in tiny lanes stand just outside each one. With 4,000 rules, it takes about 10 s.
- Every forbidden pair gets an error, so a deck with millions of them takes far longer, and about
  0.5 GB of memory for each million. An error spells out both loads, so long ones take more. How
  many rules a pair breaks adds no memory.

## What's proved, and what's only tested

A manifest is *sound* if:

- It has a port and a lane, and every line can be read.
- Every name is declared just once, and no load repeats a group.
- Every lane has a width, if any rule has distances.
- No vehicle overlaps another, is trapped or carries a forbidden load, and no two break a rule.

These are proved for any input, apart from the jobs that are listed after them:

- **A manifest passes if it's sound, and only then.** A plan that passes still has no forbidden
  pair after the unloading at any port.
- **A plan that passes keeps every rule with distances.** Any two vehicles that the rule covers are
  far enough apart along the deck, or else across it, whatever lies between them.
- **Every group of a load counts,** against other vehicles and within its own. Adding a group to a
  load never gets a plan passed that had a forbidden pair or load.
- **A mixed load can't be declared as one group.** No manifest passes with a `+` inside a group's
  name.
- **No line is skipped or misread.** Each port, lane, group, rule, vehicle and urgent name reaches
  the checks as its line gives it, with distances exact to the millimetre.
  [src/grammar.stet](src/grammar.stet) states what a line means.
- **The sequence has every vehicle once, under its own port,** with the ports in calling order. No
  vehicle comes before one that stands ahead of it in its lane.
- **An urgent vehicle leaves as early as it can.** At its port, it only waits for more pressing
  vehicles, and for those parked ahead of them or of it. The rest follow lane by lane. With no
  `urgent` line, they all go lane by lane.
- **A manifest only passes if each `urgent` line spells a vehicle's name exactly.**
- **Every error is on a line that's at fault,** unless it's about a missing port or lane. An error
  about two vehicles gives the other's line too. One about a forbidden pair or load gives the line
  of the earliest rule that's broken.
- **Each line that can't be read gets an error.** Once all can be read, so does each line that uses
  an undeclared name, declares one again, repeats a group in a load or lacks a width that's needed.
- **The exit code follows the verdict.** It's 1 just when the manifest is rejected. Apart from
  `--help`, it's 0 just when the sequence was written, and nothing else goes to standard output.
- **It can't crash on a panic, or loop forever on a manifest,** though it can run out of memory.

These jobs are only tested:

- The layout of the printed sheet is tested. Each port's heading and rows are proved, but not
  writing a position in metres, or turning the rows into lines of text.
- Tests check which characters are control characters or invisible, and which names count as the
  same.
- Tests check that the errors are printed in order, as `FILE:LINE: message`, and the rest of what
  they say. That includes the other vehicle's name, the size of the gaps, and the line in "already
  declared on line N".
- Tests check that every overlap, trap, forbidden load and forbidden pair is listed, once each, as
  NOTES.md says. It's proved that a plan with any of them gets at least one error.
- The command line, opening the file, and exit codes 2 and 3 are tested.
- How long it takes is tested. Its memory is only measured by hand.

The tests compare whole answers, apart from their padding, with those of a separate model. Its
random manifests have distances in millimetres, awkward, undeclared and repeated names, urgent
vehicles, and varied spacing, quotes and comments. It tries every rule on every two vehicles.
Scripts run the built program on decks of 200,000 vehicles, including very short ones, very narrow
lanes, large mixed loads, rules of many shapes, and decks where every vehicle is urgent.
