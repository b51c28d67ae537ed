# Notes

## Open questions
- **Which segregation table?** The spec gives none. The operator supplies one as a file, and each manifest keeps the table that it was created under.
- **Which slots are neighbors?** Any two that touch, even at an edge or a corner, so a slot has up to 26. That's the safer reading. Counting only shared faces would accept more.
- **Where do the limits come from?** Whoever creates a manifest gives the vessel's size and each stack's limit. They never change afterward.
- **What is an amendment's number for?** It's the clerk's own label. The server repeats it in the reply and keeps it with the version that it made, but doesn't require numbers to be in order or unused.
- **Who may amend?** The spec has no sign-in, so anyone who can reach the port may, under any clerk's name.
- **Should a guessed base be refused?** A clerk who sends two amendments without waiting can have the first refused and the second accepted, on a version that they never read (see README.md). Refusing that would take a base that can't be guessed, such as a token with each version, which changes the protocol.
- **Should a manifest's limits and table be readable?** No request shows them. So a planner who repeats an unconfirmed CREATE and gets `ERR name_taken` can't tell whether the manifest has their limits or someone else's.
- **Should there be a quota, or a way to retire a manifest?** There's neither, so one client can fill memory: about 17,000 small CREATEs fill 128 MB. Then nothing can be amended, and a large version can't be fetched, until the server is given more memory.

## Rules that must always hold
1. An amendment is accepted only if its base is the current version, and then the version goes up by exactly one. So a clerk who gives the version that they last read as the base never amends one that they haven't seen.
2. No stack is ever heavier than its limit.
3. No two neighboring slots ever hold classes that the table forbids together, whichever came first and whichever way round the table lists them.
4. A refused amendment changes nothing.
5. A clerk whose amendment is stale is told the current version, and every slot that changed since their base.
6. An amendment changes just the container that it names. No container is lost, and no two share a slot.
7. A version reads the same forever, and an amendment that was confirmed survives a restart or a crash.
8. No request is carried out if it has a slot or a stack with a leading zero.

## Other rules
- A slot has "changed" if a later amendment touched it, even if it's now as it was. A move touches both of its slots.
- A malformed request gets `ERR invalid` before its manifest or its base is looked at.
- A base in the future is refused as stale, with no slots. An amendment that's sent again after it was accepted is stale too.
- An amendment that leaves its container as it was, such as a move to its own slot, is accepted and makes a version.
- A container fills one slot and has one class. It needn't have another beneath it, so a stack can be planned in any order.
- Containers, versions and manifests are never removed. All are kept in memory, and once that's full, changes get `ERR unavailable`.
- A GET of a large version waits its turn when memory is short, and gets `ERR busy` if there's still no room. Small versions and refusals don't wait for memory.
- A line that's cut off before its line break is ignored.
- A connection is closed after 30 minutes of silence, or if a request takes over 30 seconds to arrive.
- The table's lines end with LF or CR LF. Any other line break, such as a lone CR, counts as a mistake, even in a comment.
- The server won't start if its segregation table has a mistake or no pairs, or if a saved amendment breaks this build's rules. So a stricter rule needs a plan for the manifests that already exist.
