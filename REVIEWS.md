# Reviews

## 2027-01-06, at 53364ac

One bug, in speed, on a deck that no ferry would carry. I found no wrong verdict, sequence or error.

### What I tried

- 20,000 random manifests against a new model, with ties, exact distances, mixed loads, blocked and
  repeated urgent vehicles, and mixed statement order. 9,105 passed. All agreed on the sequence, or
  on the errors' order, lines, cited lines and gaps.
- Rules hidden in comments behind odd line breaks, names that look alike or look like keywords, `#`
  and `+` in names, odd numbers, the largest measures, UTF-16, and a manifest given twice.
- A file cut short, a link, a pipe, a folder, the program's own output, and a full or closed output.
- Decks of 200,000 vehicles with 90,000 rules, loads of 40 groups (4.5 s, 1.7 GB), 200,000 ports, or
  200,000 `urgent` lines.

### Bug: two rules on the same groups can make a sound deck take minutes

The input has 200,000 very short vehicles, one rule that's long along the deck, and one that's long
across it:

    awk -v size=0.001 'BEGIN {
      print "port P\ngroup fuel\ngroup hay"
      print "segregate fuel hay along 48 across 3\nsegregate fuel hay along 3 across 48"
      for (l = 0; l < 9; l++) print "lane L" l " width 3"
      n = int(20 / size + 0.5)
      for (i = 0; i < 25000; i++) for (l = 0; l < 9; l++) if (l != 4)
        printf "vehicle V%d-%d lane L%d at %.3f length %s to P cargo %s\n", l, i, l,
          int(i / n) * 46 + i % n * size + (l > 4) * 23, size, (l > 4 ? "hay" : "fuel")
    }' > deck
    time tmp/main deck > out

It should pass in seconds. NOTES.md says, as the ticket on distances did, that a sound deck of
200,000 vehicles, with rules of up to 48 m, takes a few seconds at most. README.md says about one.

It passes, but took **211 s**, and 40 s with `size=0.01`. With either rule alone, both decks take
about 0.5 s. With `size=4` and both rules it takes 0.7 s, so real vehicles aren't affected. But the
promise has no least length, and test/distances.sh holds the program to it with vehicles of 1 mm.

### For the owner to decide

I saw each of these. They follow README.md and NOTES.md, so they aren't bugs, but could hurt a user.

1. **A `#` on its own cuts short an unquoted name at the end of a line.** If `fuel` and `"fuel # 2"`
   are both groups, `cargo fuel # 2` is read as `fuel`, and passes beside hay that's segregated from
   `"fuel # 2"`. Likewise `urgent Truck # 2` hurries `Truck`, if there is one, and not
   `"Truck # 2"`. There's no warning.
2. **A group can be named like a mixed load.** Once `group fuel+cars` is declared, a vehicle that
   carries it passes beside hay, despite `segregate fuel hay`. A group `"fuel + hay"` passes too,
   and prints just like the forbidden load.
3. **Lanes adjoin in the order they're declared, whatever their names.** With `lane 1`, `lane 3` and
   `lane 2`, fuel in lane 1 passes level with hay in lane 2.
4. **A blocked urgent vehicle holds up a free one.** If the most pressing is behind a bus, the bus
   leaves before a second urgent vehicle whose lane is clear, and the sheet doesn't say why. This is
   the open question in NOTES.md.
5. **A rule that's too broad can use a lot of memory.** 12,800 cars with `segregate c c along 48
   across 48` gave 1,065,280 errors and took 1.2 GB. 800 cars gave 63,280 errors, in 0.2 s.

The ticket on distances settled these, and each still lets a dangerous plan pass without warning:

- A file that's cut short in `cargo cars + hay`, just after `cars`, passes alongside fuel.
- Under a plain rule, fuel and hay pass corner to corner, or with a 1 mm vehicle between them.
- A second group `fuel`, declared with a Cyrillic letter, escapes the rules on the first.
