# Notes

## Rules that must always hold

1. A manifest never passes if two vehicles stand on the same piece of a lane, or one is trapped
   behind another that's bound for a later port.
2. A manifest never passes if two vehicles break a rule of the segregation table. They break a plain
   rule as neighbors, whether nose to tail or alongside in adjoining lanes, however little they
   overlap. They break a rule with distances by being closer than it allows, however many vehicles
   or lanes lie between them.
3. Every group of a mixed load counts, against other vehicles and within its own. So a manifest
   never passes with a mixed load declared as one group, by a `+` inside its name.
4. No line is skipped or guessed at. A manifest never passes with a line that can't be read, a cargo
   group that the table doesn't declare, or a misspelled name on an `urgent` line.
5. A manifest never passes with a name that has only spaces and invisible characters, or one that's
   declared twice. Two names are the same if they differ only in case, in how an accent or a space
   was typed, or by invisible characters. `i`, `ı`, `I` and `İ` are one letter, and U+2800, the
   blank Braille pattern, is a space.
6. The sequence has every vehicle once, urgent or not, at its own port, and never tells one to drive
   off while another is still in its way.
7. A manifest that breaks no rule is never rejected, and every error points to a line that is at
   fault. Every forbidden pair gets exactly one error, citing the earliest rule that it breaks.

## Other rules that a user would notice

### Reading a manifest

- Statements may be mixed, and a name may be used above its declaration. Only the order of the ports
  and of the lanes affects the verdict.
- A manifest may have no vehicles, and a `segregate` line may be repeated.
- Only an ordinary space or a tab separates a line's words, so U+2800 doesn't. A tab inside quotes
  is read as a space.
- A control character or a text direction mark rejects its line, even in a comment. Tabs, CR LF line
  endings and a byte order mark are fine.
- A distance may be written as `.5` or `5.`, and may have zeros after its third decimal. Bumpers may
  touch, and a position can't be negative.
- A vehicle's rear can't be more than 2^63 - 1 millimetres from the exit, and no measure can be more
  than that. The lanes' widths may add up to more.
- A `+` is a separator only as every second word of a load, where it may be quoted like any keyword.
  So `cargo a+b` and `cargo "a + b"` each name one group, and are told that it's never declared.
- Every character of a group's name counts in deciding whether a `+` is inside it, even a space or
  one that can't be seen. So `group "F+ "` is refused.
- A name is only declared twice by two ports, two lanes, two groups or two vehicles. Where a space
  stands does count, so `"B AB 12"` and `"BA B 12"` are two names. A dot that's typed as an accent
  on any `i` doesn't, since that's how `İ` is typed in two parts.

### Errors

- Errors come in rounds, and only the first round that has any is printed, in line order: lines that
  can't be read, then names, groups that a load repeats and missing widths, then vehicles that
  overlap, then traps, forbidden loads and forbidden pairs.
- A group that's written more than once in a load gets one error for that, and one more if it's
  undeclared.
- A vehicle gets one error if its front is on deck that another in its lane already covers. It names
  the one that reaches furthest back. Of two at the same position, the later line is blamed.
- A trapped vehicle gets one error. It names the nearest of the vehicles ahead that stay longest.
- A forbidden load gets one error, on its vehicle's line.
- A forbidden pair's error is on the line of the vehicle in the later lane, or in one lane, the one
  behind, and is worded as the kind of rule that it cites.
- On one line, a trap comes first, then a forbidden load, then pairs in the vehicle's own lane, and
  then those in earlier lanes. Pairs go lane by lane, from the exit.

### The sequence

- A more pressing vehicle that's blocked still leaves before a less pressing one that's free in
  another lane. The sheet doesn't say why the vehicles ahead of it go first.

### Time and memory

- A sound deck of 200,000 vehicles, with rules of up to 48 m, takes a few seconds at most, apart
  from the shapes that README.md lists as slower.
- Rejecting 800 vehicles with mixed loads, for 31,840 forbidden pairs, takes under 200 MB, however
  many rules each pair breaks.
