# Reviews

## 2027-01-07, at daf32fb
**No bug found.** All of this was tried on the built server:
- 153,600 random requests got the same replies as a model written afresh, over 60 kills and shutdowns and as many tables. They included limits at, just under and just over a stack's weight, and the largest vessel's far corner.
- Eight clerks and eight officers raced through 40 kills and shutdowns, making 39,000 versions. No version was given twice. After each restart, every confirmed limit and a sample of the confirmed versions were there, and no stack was overweight.
- Odd names, huge and padded numbers, lines at the length limit or cut off, HTTP requests, and tables with odd encodings.
- Each data file removed, cut or altered; the folder removed or replaced while in use; a second server through a link; a file that can't grow; and going from the build before `LIMIT` and back.
- Memory filled in several ways at 32 to 256 MB. Each restarted under the same limit. The largest vessel with 5 million changes listed an old version in 0.2 s, and restarted in 13 s.

### For the owner to decide
Each of these was seen, and could hurt a user. README.md or NOTES.md already names the first eight.
1. **A stack whose lashing is damaged can still be loaded.** With 30,000 kg in 1-1 and a limit of 60,000, `LIMIT v 1-1 20000` gets `ERR overweight 1-1 30000 20000`. A clerk's `ADD B 1-1-2 30000 none` is then accepted, and no clerk is warned. This is the open question in NOTES.md. Meanwhile, an officer can stop a stack from getting heavier by giving it its present weight as its limit.
2. **A repeated `LIMIT` undoes a later one.** Ann sends `LIMIT v 2-1 70000`, Bob lowers it to 10000, and Ann sends hers again as if its reply were lost. All three get `LIMITED`, and 60,000 kg is then accepted there. Bob isn't told, and no request shows earlier limits.
3. **Bay-plan numbers without a leading zero get past segregation.** Class 3 at 11-11-12 and class 5.1 at 11-11-14 are accepted, though on a bay plan one sits on the other.
4. **A corrected table doesn't reach existing manifests.** After a restart with `3: 9`, an older manifest accepted class 9 next to class 3.
5. **An amendment that's sent without waiting can land on an unread version.** After Bob made version 5, Ann's two amendments on bases 4 and 5 got `STALE` and `ACCEPTED`. The second removed the container that Bob had just reweighed.
6. **A log that's cut short after a crash loses confirmed changes,** and only the server's log says so. With its last record cut by 3 bytes, or one bit of it changed, a stack that was `LIMITED` to 50 came back at 100, even with `DATA_THERE=1`.
7. **With memory full, a real ship's manifest can't be read or made safer.** At 256 MB, `GET` of 12,000 containers got `ERR busy` after 30 s, and `REMOVE` and a lower `LIMIT` got `ERR unavailable`.
8. **With memory full, a crowd is reset with no reply.** At 256 MB that was 2,400 of 2,500 small GETs at once. At 128 MB it was 16 of 300 amendments of 1,000 changes.
9. **A reader who pauses can be cut off well before memory is full.** With 154 of 256 MB in use, a client with a small receive buffer sent `GET` for 12,000 containers and waited 5 s before reading. Its connection was reset. That's the server library's way of shedding slow readers. Should `GET` arrive whole, as `RULES` and `STALE` do?
10. **A table that's cut short can look whole.** The sample, cut after `3: 4.2`, starts the server with 97 of its 133 pairs and no warning. A manifest that's created then keeps that table for good. Only `RULES` shows it.
