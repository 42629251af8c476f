# Notes

## Open questions about the spec

None.

## Rules that must always hold

1. A manifest never passes if a vehicle is trapped behind one bound for a later port.
2. A manifest never passes if groups that a plain rule names are neighbors, whether nose to tail or
   alongside in adjoining lanes, however little they overlap.
3. A manifest never passes if it uses a cargo group that the table doesn't declare.
4. A manifest never passes if two vehicles stand on the same piece of a lane.
5. The sequence has every vehicle once, at its own port, and never tells one to drive off while
   another is still in its way.
6. A manifest that breaks no rule is never rejected, and every error points to a line that is at
   fault.
7. No line is skipped or guessed at: what can't be read rejects the manifest.
8. A manifest never passes if two vehicles are closer than the table allows, however many vehicles
   or lanes lie between them.
9. Every group of a mixed load counts, against other vehicles and within its own.
10. An urgent vehicle is listed once, at its own port.
11. A misspelled name on an `urgent` line never passes unnoticed.
12. A manifest with no `urgent` line keeps the verdict and the sequence that it had before there was
    such a statement, unless rule 13, 14 or 15 refuses it.
13. A manifest never passes with a mixed load declared as one group, by a `+` inside its name.
14. A manifest never passes with a name declared twice. Two names are the same if they differ only
    in case, in how an accent or a space was typed, or by invisible characters. `i`, `ı`, `I` and
    `İ` are one letter, and U+2800, the blank Braille pattern, is a space.
15. A manifest never passes with a name that has only spaces and invisible characters.
16. Every forbidden pair gets exactly one error, citing the earliest rule that it breaks.

## Other rules that a user would notice

- Errors come in rounds, and only the first round that has any is printed, in line order: lines that
  can't be read, then names and missing widths, then vehicles that overlap, then traps, forbidden
  loads and forbidden pairs.
- A vehicle gets one error if its front is on deck that another in its lane already covers. It names
  the one that reaches furthest back. Of two at the same position, the later line is blamed.
- A trapped vehicle gets one error. It names the nearest of the vehicles ahead that stay longest.
- A forbidden pair's error is on the line of the vehicle in the later lane, or in one lane, the one
  behind, and is worded as the kind of rule that it cites. A forbidden load gets one error, on its
  vehicle's line, which also cites the earliest rule that's broken.
- On one line, a trap comes first, then a forbidden load, then pairs in the vehicle's own lane, and
  then those in earlier lanes. Pairs go lane by lane, from the exit.
- If any rule has distances, each lane without a width gets an error, even if it's empty or at the
  edge of the deck, and even if nobody carries the rule's groups.
- A group that's written more than once in a load gets one error for that, and one more if it's
  undeclared.
- A `+` is a separator only as every second word of a load, where it may be quoted like any keyword.
  So `cargo a+b` and `cargo "a + b"` each name one group, and are told that it's never declared.
- Every character of a group's name counts in deciding whether a `+` is inside it, even a space or
  one that can't be seen. So `group "F+ "` is refused.
- Rule 14 is about two ports, two lanes, two groups or two vehicles. Where a space stands does count,
  so `"B AB 12"` and `"BA B 12"` are two names. A dot that's typed as an accent on any `i` doesn't,
  since that's how `İ` is typed in two parts.
- Only an ordinary space or a tab separates a line's words, so U+2800 doesn't. A tab inside quotes is
  read as a space.
- A `segregate` line may be repeated. So may an `urgent` line, and the earliest counts. If no vehicle
  has its name, each of the lines gets an error.
- At a port, the urgent vehicles take turns in the order of their `urgent` lines. Each comes just
  after whatever is still ahead of it in its lane, even a vehicle that's less urgent. So a more
  pressing one that's blocked still leaves before a less pressing one that's free in another lane.
  The plan passes, and the sheet doesn't say why the vehicles ahead go first.
- Being urgent excuses a vehicle from no rule. It can still be trapped, and it never leaves at an
  earlier port.
- Only the order of the ports and of the lanes affects the verdict. Statements may be mixed, and a
  name may be used above its declaration.
- A manifest needs a port and a lane, but may have no vehicles.
- Bumpers may touch. A length, a width and a rule's distances have to be more than 0, and a position
  can't be negative.
- A distance may be written as `.5` or `5.`, and may have zeros after its third decimal. A vehicle's
  rear can't be more than 2^63 - 1 millimetres from the exit, and no measure can be more than that.
  The lanes' widths may add up to more.
- A control character or a text direction mark rejects its line, even in a comment. Tabs, CR LF line
  endings and a byte order mark are fine.
- A sound deck of 200,000 vehicles, with rules of up to 48 m, takes a few seconds at most, apart from
  the shapes that README.md lists under its limits.
- Rejecting 800 vehicles with mixed loads, for 31,840 forbidden pairs, takes under 200 MB, however
  many rules each pair breaks.
