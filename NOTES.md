# Notes

## Open questions about the spec

Where the spec is silent, this is what the program does until the owner says otherwise.

- **Should a manifest have to show that it's complete?** It doesn't, so a file that was cut short is
  judged on what's left. If the lines that were lost held a rule or a vehicle, a plan that would be
  rejected can pass. Requiring a last line such as `end` would catch that, but every manifest
  written so far would need one.
- **Does a gap keep two vehicles in a lane apart?** The spec gives no safe distance, so no gap is
  enough. Two vehicles are nose to tail unless another vehicle stands between them.
- **Are vehicles that only meet corner to corner neighbors?** The spec says "partly overlap", so
  they aren't. In adjoining lanes, one millimetre of shared deck length counts, and none doesn't.
- **Can lanes empty through different ends?** No. Every lane empties through the same end of the
  deck, at every port, and positions are measured from that end.
- **Can the ferry call at a port twice?** Not under one name, since a vehicle's destination would be
  a guess. Each call needs its own name, such as `Coll` and `"Coll (return)"`.
- **Should names whose letters or dashes only look alike count as repeats?** They don't. If `fuel`
  and a `fuel` with a Cyrillic letter are both declared, they're two groups, and a rule about one
  doesn't cover the other. If only one is declared, using the other is an error. Allowing only
  certain letters in a name would stop that, but would refuse some real names.

## Rules that must always hold

1. A manifest never passes if a vehicle is trapped behind one bound for a later port.
2. A manifest never passes if forbidden groups are neighbors, whether nose to tail or alongside in
   adjoining lanes, however little they overlap.
3. A manifest never passes if it uses a cargo group that the table doesn't declare.
4. A manifest never passes if two vehicles stand on the same piece of a lane.
5. The sequence has every vehicle once, at its own port, and never tells one to drive off while
   another is still in its way.
6. A sound manifest is never rejected, and every error points to a line that is at fault.
7. No line is skipped or guessed at: what can't be read rejects the manifest.

## Other rules that a user would notice

- Errors come in rounds, and only the first round that has any is printed, in line order: lines that
  can't be read, then names, then vehicles that overlap, then traps and forbidden neighbors.
- A vehicle gets one error if its front is on deck that another in its lane already covers. It names
  the one that reaches furthest back. Of two at the same position, the later line is blamed.
- A trapped vehicle gets one error. It names the nearest of the vehicles ahead that stay longest.
- A forbidden pair gets one error, on the line of the vehicle that's behind or in the later lane.
- Two ports, lanes, groups or vehicles can't share a name, even if they differ in case, in how an
  accent or a space was typed, or by invisible characters. Where a space stands does count, so
  `"B AB 12"` and `"BA B 12"` are two names.
- A name needs a character that can be seen, whether or not it's in quotes. A tab inside quotes is
  read as a space.
- A `segregate` line may be repeated, and an error then gives one of those lines.
- Only the order of the ports and of the lanes affects the verdict. Statements may be mixed, and a
  name may be used above its declaration.
- A manifest needs a port and a lane, but may have no vehicles.
- Bumpers may touch. A length has to be more than 0, and a position can't be negative.
- A distance may be written as `.5` or `5.`, and may have zeros after its third decimal. A vehicle's
  rear can't be more than 2^63 - 1 millimetres from the exit.
- A control character or a text direction mark rejects its line, even in a comment. Tabs, CR LF line
  endings and a byte order mark are fine.
