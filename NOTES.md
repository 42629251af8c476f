# Notes

## Open questions about the spec

Where the spec is silent, this is what the program does until the owner says otherwise.

- **Does a gap keep two vehicles in a lane apart?** The spec gives no safe distance, so no gap is
  enough. Two vehicles are nose to tail unless another vehicle stands between them.
- **Are vehicles that only meet corner to corner neighbors?** The spec says "partly overlap", so
  they aren't. In adjoining lanes, one millimetre of shared deck length counts, and none doesn't.
- **Can lanes empty through different ends?** No. Every lane empties through the same end of the
  deck, at every port, and positions are measured from that end.
- **Can the ferry call at a port twice?** Not under one name, since a vehicle's destination would be
  a guess. Each call needs its own name, such as `Coll` and `"Coll (return)"`.

## Rules that must always hold

1. A manifest never passes if a vehicle is trapped behind one bound for a later port.
2. A manifest never passes if forbidden groups are neighbors, whether nose to tail or alongside in
   adjoining lanes, however little they overlap.
3. A manifest never passes if it uses a cargo group that the table doesn't declare.
4. A manifest never passes if two vehicles stand on the same piece of a lane.
5. The sequence has every vehicle once, at its own port, and never tells one to drive off while
   another is still in its way.
6. A sound manifest is never rejected, and every error points to a line that is at fault.
7. No line is skipped or guessed at: what can't be read rejects the manifest.
