# Notes

## Rules that must always hold
1. An amendment is accepted only if its base is the current version, and then the version goes up by exactly one. So a clerk who gives the version that they last read as the base never amends one that they haven't seen.
2. No stack is ever heavier than its limit. That's the limit at the time, so an earlier version may show a stack that's heavier than a limit which was set later.
3. No two neighboring slots ever hold classes that the table forbids together, whichever came first and whichever way round the table lists them.
4. A refused amendment changes nothing.
5. A clerk whose amendment is stale is told the current version, and every slot that changed since their base.
6. An amendment changes just the containers that it names, and no two share a slot. A container leaves a manifest only by a `REMOVE` that names it, and earlier versions still show it.
7. A version reads the same forever, and an amendment that was confirmed survives a restart or a crash.
8. No request is carried out if it has a slot or a stack with a leading zero.
9. `RULES` shows exactly the limits and the forbidden pairs that this manifest's amendments are now checked against.
10. An amendment is applied whole, as one version, or not at all. No reader ever sees part of one, and no refusal or crash leaves part of one.
11. An amendment is accepted exactly when its base is current, each change makes sense in its turn, and the result is safe. Rules 2, 3 and 6 are about versions, and not about the steps on the way to one.
12. After `LIMITED`, that's the stack's limit until it's changed again, also after a restart or a crash.
13. A `LIMIT` changes no container, no other stack's limit and no other manifest. It makes no version and makes nobody's base stale, and one that's refused changes nothing.
14. No manifest is created under a table that has lost its end.
15. A `LIMIT` that names the limit it replaces never replaces a different one, however officers race.
16. Short memory never leaves a reader with part of a listing. A `GET` is answered whole or with just `ERR busy`, unless its reader stalls for over 30 seconds or the server stops.
17. With 256 MB or more, a lone reader can fetch any version of up to 24,000 containers, however much the server has been asked to store. That needn't hold for data that an earlier build filled.
18. The server never prints `listening` without the memory to answer. It starts under the limit that its data was written under, however full, also after a crash.

## Decided by the owner
- The operator supplies the segregation table as a file, and each manifest keeps the copy that it was created under.
- Neighbors include diagonals: any two slots that touch, even at an edge or a corner. So a slot has up to 26.
- Slots are counted 1, 2, 3, and the server doesn't translate a bay plan's numbers.
- A vessel's size is given at `CREATE`, and never changes. A stack's limit may be changed by `LIMIT`.
- A `LIMIT` below the stack's weight is refused, as rule 2 needs.
- An amendment's number is only the clerk's label. It's repeated in the reply and kept with the version, and needn't be in order or unused.
- A base is a plain version number. Clerks send the version that they last read, so a guessed base is the client's mistake.
- There's no sign-in, quota or retiring of manifests, since the server is for a trusted network.

## Other rules
- A slot has "changed" if a later amendment touched it, even if it's now as it was. An amendment touches the slot that each container it names had before it, and the slot that each has after it, but none that's only used on the way.
- A malformed request gets `ERR invalid` before its manifest or its base is looked at.
- A base in the future is refused as stale, with no slots. An amendment that's sent again after it was accepted is stale too.
- An amendment that leaves everything as it was, such as a move to its own slot, is accepted and makes a version.
- Empty changes count toward the limit of 1,000, so a line with 1,000 `+` words after its base gets `ERR invalid arguments`.
- A container fills one slot and has one class. It needn't have another beneath it, so a stack can be planned in any order.
- Versions and manifests are never removed. All are kept in memory, and once that's full, changes get `ERR unavailable`. So does a `REMOVE`, since it adds a version too, and a `LIMIT`, since each is kept with the history, even if it gives the limit that the stack had. Replies that are still being read count too, so a crowd of slow readers can bring that on early, until they finish.
- A GET of a large version waits its turn when memory is short, and gets `ERR busy` if there's still no room after about 30 seconds, or at once if open connections have taken the room that's kept for readers. Small versions and refusals don't wait for memory, however large the manifest was before or became later.
- `RULES` changes nothing. When memory is full it's answered whole or with `ERR busy`, and is never cut short. It waits for memory as a large GET does, but only if it lists over 100 stacks.
- A reader is cut off once the network has taken none of their reply for 60 seconds. One who reads so little that their own buffer never empties can't be told from one who has stalled.
- A line that's cut off before its line break is ignored.
- A connection is closed after 30 minutes of silence, or if a request takes over 30 seconds to arrive.
- The table's lines end with LF or CR LF. Any other line break, such as a lone CR, counts as a mistake, even in a comment.
- A table with no `END` is reported as cut short, whatever other mistakes it has. An odd line break is named too, since it can hide the `END`.
- The server won't start if its segregation table has a mistake or no pairs, or if a saved amendment or `LIMIT` breaks this build's rules. So a stricter rule needs a plan for the manifests that already exist.
