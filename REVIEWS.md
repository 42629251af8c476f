# Reviews

## 2027-01-06, at 53364ac

One bug, in speed, on a deck that no ferry would carry. I found no wrong verdict, sequence or error.

### What I tried

- 20,000 random manifests against a new model, with ties, exact distances, mixed loads, blocked and
  repeated urgent vehicles, and mixed statement order. 9,105 passed. All agreed on the sequence, or
  on the errors' order, lines, cited lines and gaps.
- Rules hidden in comments behind odd line breaks, names that look alike or look like keywords, `#`
  and `+` in names, odd numbers, the largest measures, UTF-16, and a manifest given twice.
- A file cut short, a link, a pipe, a folder, the program's own output, and a full or closed output.
- Decks of 200,000 vehicles with 90,000 rules, loads of 40 groups (4.5 s, 1.7 GB), 200,000 ports, or
  200,000 `urgent` lines.

### Bug: two rules on the same groups can make a sound deck take minutes

The input has 200,000 very short vehicles, one rule that's long along the deck, and one that's long
across it:

    awk -v size=0.001 'BEGIN {
      print "port P\ngroup fuel\ngroup hay"
      print "segregate fuel hay along 48 across 3\nsegregate fuel hay along 3 across 48"
      for (l = 0; l < 9; l++) print "lane L" l " width 3"
      n = int(20 / size + 0.5)
      for (i = 0; i < 25000; i++) for (l = 0; l < 9; l++) if (l != 4)
        printf "vehicle V%d-%d lane L%d at %.3f length %s to P cargo %s\n", l, i, l,
          int(i / n) * 46 + i % n * size + (l > 4) * 23, size, (l > 4 ? "hay" : "fuel")
    }' > deck
    time tmp/main deck > out

It should pass in seconds. NOTES.md says, as the ticket on distances did, that a sound deck of
200,000 vehicles, with rules of up to 48 m, takes a few seconds at most. README.md says about one.

It passes, but took **211 s**, and 40 s with `size=0.01`. With either rule alone, both decks take
about 0.5 s. With `size=4` and both rules it takes 0.7 s, so real vehicles aren't affected. But the
promise has no least length, and test/distances.sh holds the program to it with vehicles of 1 mm.

### For the owner to decide

I saw each of these. They follow README.md and NOTES.md, so they aren't bugs, but could hurt a user.

1. **A `#` on its own cuts short an unquoted name at the end of a line.** If `fuel` and `"fuel # 2"`
   are both groups, `cargo fuel # 2` is read as `fuel`, and passes beside hay that's segregated from
   `"fuel # 2"`. Likewise `urgent Truck # 2` hurries `Truck`, if there is one, and not
   `"Truck # 2"`. There's no warning.
2. **A group can be named like a mixed load.** Once `group fuel+cars` is declared, a vehicle that
   carries it passes beside hay, despite `segregate fuel hay`. A group `"fuel + hay"` passes too,
   and prints just like the forbidden load.
3. **Lanes adjoin in the order they're declared, whatever their names.** With `lane 1`, `lane 3` and
   `lane 2`, fuel in lane 1 passes level with hay in lane 2.
4. **A blocked urgent vehicle holds up a free one.** If the most pressing is behind a bus, the bus
   leaves before a second urgent vehicle whose lane is clear, and the sheet doesn't say why. This is
   the open question in NOTES.md.
5. **A rule that's too broad can use a lot of memory.** 12,800 cars with `segregate c c along 48
   across 48` gave 1,065,280 errors and took 1.2 GB. 800 cars gave 63,280 errors, in 0.2 s.

The ticket on distances settled these, and each still lets a dangerous plan pass without warning:

- A file that's cut short in `cargo cars + hay`, just after `cars`, passes alongside fuel.
- Under a plain rule, fuel and hay pass corner to corner, or with a 1 mm vehicle between them.
- A second group `fuel`, declared with a Cyrillic letter, escapes the rules on the first.

## 2027-01-06, a second review, at 2562b67

Three bugs: one wrong verdict, which needs a group to be declared twice, and two in what large mixed
loads cost. The code hasn't changed since the review above, so its bug is still open.

### What I tried

Only where the first review didn't look. Apart from the bugs below, all of it gave the right answer.

- 16,109 pairs of names that differ in one letter's case or in how its accent was typed, then whole
  words in Turkish, German, Greek and Japanese, and blank characters. Wide names on the sheet.
- The printed position, number and padding of 49,482 rows: each millimetre up to 30 m, and random
  positions up to 10^15 m.
- Wrong command lines, odd file names, a file replaced during the run, closed or slow input, a closed
  or full standard error, and non-blocking pipes with a slow reader.
- Mixed loads where a rule with distances covers every two of their groups, 2,000 repeated rules, a
  load of 20,000 groups, a name with 200,000 accents, and one long name among 200,000 vehicles.

### Bug 1: some names can be declared twice, and the second escapes the rules

`YANICI` is `yanıcı` (Turkish for flammable) in capitals:

    port P
    lane A
    lane B
    group hay
    group yanıcı
    group YANICI
    segregate yanıcı hay
    vehicle Bales lane A at 0 length 5 to P cargo hay
    vehicle Tanker lane B at 0 length 5 to P cargo YANICI

Line 6 should get "already declared on line 5", as it does with `fuel` and `FUEL`. NOTES.md says that
two groups can't share a name, even if they differ in case, and makes no exception for a language.
README.md's limit is only about letters that look alike.

The manifest **passes**, with exit code 0 and the tanker alongside the hay. So it does with `içki`
and `İçki`.

It also passes with `fuel`, and `fuel` followed by U+2800, the blank Braille pattern, and the sheet
then shows what looks like plain `fuel`. NOTES.md rules out names that differ by invisible
characters. It also says that a name needs a character that can be seen, but a vehicle named with
U+2800 alone passes, and its row has a blank for a name.

### Bug 2: rejecting 800 vehicles with mixed loads can take gigabytes

The input is 81 KB. It has 800 vehicles of 5 m with 10 groups each, and 100 rules:

    awk -v k=10 'BEGIN {
      print "port P"
      for (i = 0; i < k; i++) {
        print "group a" i "\ngroup b" i
        a = a (i ? " + " : "") "a" i; b = b (i ? " + " : "") "b" i
        for (j = 0; j < k; j++) print "segregate a" i " b" j " along 48 across 48"
      }
      for (l = 0; l < 8; l++) {
        print "lane L" l " width 3"
        for (r = 0; r < 100; r++)
          print "vehicle V" l "-" r " lane L" l " at " r * 5 " length 5 to P cargo " (l % 2 ? a : b)
      }
    }' > deck
    tmp/main deck 2> err

It has 31,840 forbidden pairs, whatever `k` is. README.md says about 1 GB for each million, so it
should take some tens of MB. With `k=1` it takes 23 MB.

It reports the 31,840 errors, but takes **4 GB** and 5 s. With `k=5` it takes 0.7 GB, and with `k=13`,
8 GB. That's a deck of a real ferry's size, though a very badly planned one.

### Bug 3: a sound deck with large mixed loads takes more than a few seconds

Take the deck of bug 2 with `k=40`, 25,000 vehicles in each lane, and `across 3` in the rules. Lanes
0 and 4 carry `b`, lanes 2 and 6 carry `a`, and the odd lanes carry a group that no rule names.

NOTES.md promises a few seconds at most for a sound deck of 200,000 vehicles, and a load may have any
number of groups. It passes, but takes **26 s**, or 7 s with `k=20` and 2 s with `k=10`. Unlike the
first review's slow deck, it has vehicles of real size and just one rule on any two groups. No ferry
would carry it either.

### For the owner to decide

I saw each of these. They follow README.md and NOTES.md, but could hurt a user.

1. **The deck has no length or width, so a lost decimal point can hide a fault.** A bus `at 10.50`
   traps a van at 20 m, and is rejected. Typed as `at 1050`, it passes, and the van is told to leave
   first. Likewise a lane of `width 300`, for `3.00`, meets a rule's `across 6`, and widths aren't on
   the sheet.
2. **Curly or single quotes become part of a name.** If `group “fuel”` is declared as well as
   `group fuel`, it's a second group, and passes beside hay that's segregated from `fuel`. The same
   goes for `fuel,`, and for Greek capitals, which drop their accents: `καύσιμα` and `ΚΑΥΣΙΜΑ`.
3. **One vehicle can be listed twice if its plate is spaced differently.** `"AB 12"` for Coll and
   `AB12` for Tiree pass as two vehicles.
