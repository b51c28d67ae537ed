# Notes

## Rules that must always hold
1. An amendment is accepted exactly when its base is the current version, each change makes sense in its turn, and the result is safe. The version then goes up by exactly one. So unless a backup has been restored, a clerk who gives the version that they last read never amends one that they haven't seen. Rules 2 to 4 are about versions, and not about the steps on the way to one.
2. No stack is ever heavier than its limit. That's the limit at the time, so an earlier version may show a stack that's heavier than a limit which was set later.
3. No two neighboring slots ever hold classes that the table forbids together, whichever came first and whichever way round the table lists them.
4. An amendment changes just the containers that it names, and no two share a slot. A container leaves a manifest only by a `REMOVE` that names it, and earlier versions still show it.
5. A request makes all of its change or none, and changes nothing else. An amendment makes one version, and no reader sees part of one, even after a crash. A `LIMIT` changes one limit of one stack of one manifest, so it makes no version and makes nobody's base stale. A refusal, a `GET` and a `RULES` change nothing.
6. What was confirmed survives a restart or a crash. A version reads the same forever, and a stack keeps the limit that `LIMITED` gave until it's changed again.
7. A clerk whose amendment is stale is told the current version, and every slot that changed since their base.
8. A `LIMIT` that names the limit it replaces never replaces a different one, however officers race.
9. `RULES` shows exactly the limits and the forbidden pairs that this manifest's amendments are now checked against.
10. No request is carried out if it has a slot or a stack with a leading zero.
11. No manifest is created under a table that has lost its end.
12. Short memory never leaves a reader with part of a listing. A `GET` or a `RULES` is answered whole or with just `ERR busy`, unless its reader stalls for over 30 seconds or the server stops.
13. With 256 MB or more, a lone reader can fetch any version of up to 24,000 containers, however much the server has been asked to store. That needn't hold for data that an earlier build filled.
14. The server never prints `listening` without the memory to answer. It starts under the limit that its data was written under, however full, also after a crash.

## Other rules
- An amendment's number is only the clerk's label, so it needn't be in order or unused.
- A slot has "changed" if a later amendment touched it, even if it's now as it was.
- A base in the future is refused as stale, with no slots.
- An amendment that leaves everything as it was, such as a move to its own slot, is accepted and makes a version.
- Empty changes count toward the limit of 1,000, so a line with 1,000 `+` words after its base gets `ERR invalid arguments`.
- A container fills one slot and has one class. It needn't have another beneath it, so a stack can be planned in any order.
- An empty slot has no class, so a table that forbids `none` doesn't keep a container away from one.
- A refusal for segregation names the first forbidden neighbor, in order of bay, row and tier.
- Once memory is full, a `LIMIT` gets `ERR unavailable` even if it gives the limit that the stack has, since each is kept with the history.
- Replies that are still being read take memory too, so a crowd of slow readers can bring on `ERR unavailable` early, until they finish.
- A `GET` of over 100 containers, or a `RULES` of over 100 stacks, waits its turn when memory is short. It gets `ERR busy` if there's still no room after about 30 seconds, or at once if open connections have taken the room that's kept for readers. Smaller listings and refusals don't wait for memory, however large the manifest was before or became later.
- A reader is cut off once the network has taken none of their reply for 60 seconds.
- A line that's cut off before its line break is ignored.
- A connection is closed after 30 minutes of silence, or if a request takes over 30 seconds to arrive.
- The table's lines end with LF or CR LF. Any other line break, such as a lone CR, counts as a mistake, even in a comment.
- A table with no `END` is reported as cut short, whatever other mistakes it has. An odd line break is named too, since it can hide the `END`.
- The server won't start if its segregation table has a mistake or no pairs.
