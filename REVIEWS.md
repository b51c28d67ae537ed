# Reviews

## 2027-01-07, at daf32fb
**No bug found.** All of this was tried on the built server:
- 153,600 random requests got the same replies as a model written afresh, over 60 kills and shutdowns and as many tables. They included limits at, just under and just over a stack's weight, and the largest vessel's far corner.
- Eight clerks and eight officers raced through 40 kills and shutdowns, making 39,000 versions. No version was given twice. After each restart, every confirmed limit and a sample of the confirmed versions were there, and no stack was overweight.
- Odd names, huge and padded numbers, lines at the length limit or cut off, HTTP requests, and tables with odd encodings.
- Each data file removed, cut or altered; the folder removed or replaced while in use; a second server through a link; a file that can't grow; and going from the build before `LIMIT` and back.
- Memory filled in several ways at 32 to 256 MB. Each restarted under the same limit. The largest vessel with 5 million changes listed an old version in 0.2 s, and restarted in 13 s.

### For the owner to decide
Each of these was seen, and could hurt a user. README.md or NOTES.md already names the first eight.
1. **A stack whose lashing is damaged can still be loaded.** With 30,000 kg in 1-1 and a limit of 60,000, `LIMIT v 1-1 20000` gets `ERR overweight 1-1 30000 20000`. A clerk's `ADD B 1-1-2 30000 none` is then accepted, and no clerk is warned. This is the open question in NOTES.md. Meanwhile, an officer can stop a stack from getting heavier by giving it its present weight as its limit.
2. **A repeated `LIMIT` undoes a later one.** Ann sends `LIMIT v 2-1 70000`, Bob lowers it to 10000, and Ann sends hers again as if its reply were lost. All three get `LIMITED`, and 60,000 kg is then accepted there. Bob isn't told, and no request shows earlier limits.
3. **Bay-plan numbers without a leading zero get past segregation.** Class 3 at 11-11-12 and class 5.1 at 11-11-14 are accepted, though on a bay plan one sits on the other.
4. **A corrected table doesn't reach existing manifests.** After a restart with `3: 9`, an older manifest accepted class 9 next to class 3.
5. **An amendment that's sent without waiting can land on an unread version.** After Bob made version 5, Ann's two amendments on bases 4 and 5 got `STALE` and `ACCEPTED`. The second removed the container that Bob had just reweighed.
6. **A log that's cut short after a crash loses confirmed changes,** and only the server's log says so. With its last record cut by 3 bytes, or one bit of it changed, a stack that was `LIMITED` to 50 came back at 100, even with `DATA_THERE=1`.
7. **With memory full, a real ship's manifest can't be read or made safer.** At 256 MB, `GET` of 12,000 containers got `ERR busy` after 30 s, and `REMOVE` and a lower `LIMIT` got `ERR unavailable`.
8. **With memory full, a crowd is reset with no reply.** At 256 MB that was 2,400 of 2,500 small GETs at once. At 128 MB it was 16 of 300 amendments of 1,000 changes.
9. **A reader who pauses can be cut off well before memory is full.** With 154 of 256 MB in use, a client with a small receive buffer sent `GET` for 12,000 containers and waited 5 s before reading. Its connection was reset. That's the server library's way of shedding slow readers. Should `GET` arrive whole, as `RULES` and `STALE` do?
10. **A table that's cut short can look whole.** The sample, cut after `3: 4.2`, starts the server with 97 of its 133 pairs and no warning. A manifest that's created then keeps that table for good. Only `RULES` shows it.

## 2027-01-07, a second review, at af803e0
**No bug found.** The code is the same as above, so this review looked elsewhere. All of this was tried on the built server:
- 420 runs with a real read, write, sync or resize of the data set to fail or to kill the server, from its start to its shutdown, while three clerks sent amendments and limits. It always started again. Nothing confirmed was lost, and nothing that got `ERR unavailable` was applied.
- Clients that send 50,000 amendments or 3 million bad lines without waiting, close their sending side, send a byte at a time, straddle the 30 seconds, or take 95 s to read a listing. Also manifests with names like `HTTP` and `..`.
- 18,000 refusals and reads, and 3,000 connections that were reset partway, which leaked no memory or files. Clients beyond the limit on open files got `ERR busy`, and saving went on.
- 15 handovers between two processes under load (`STET_TAKE_OVER`), 20 shutdowns with amendments queued, and signals while loading. Of 60 copies of the data that were made while it was being written, 59 had all that was confirmed before the copy, and one was refused as damaged.
- A table that arrives slowly through a pipe, through a link or from inside the data folder, and one data folder inside another.
- Memory filled at 24 to 150 MB while others read, and full data from the build before restows opened under the same limit. With 10 million changes, no amendment took over 0.3 s, and a restart took 13 s.

### For the owner to decide
Each of these was seen, and could hurt a user. README.md already names the last two.

11. **With too little memory for its data, the server says `listening` and answers nobody.** Data that took 100 MB was opened with `STET_MEMORY=104M`, and with `64M`. `GET ship 0` got no reply, not even `ERR busy`, in 40 s and in 5 minutes. The log says why, and nothing was lost. It answered at `112M`. That's the server library's way of starting, but a check that only connects would call it healthy. Should it refuse to start?
12. **A ship's manifest becomes unreadable before memory is full.** At 256 MB, a ship of 24,000 containers couldn't be fetched once there were 27,300 other small manifests: `GET` got `ERR busy` after 30 s. Its amendments were still accepted, and changes weren't refused until there were 31,130. So for a while, clerks can change what nobody can read.
13. **After a backup is restored, version numbers are used again.** Ann makes version 2, and the operator restores a copy from version 1. Bob's `AMEND v bob 1 1 CLASS A 3` makes a different version 2. Ann's `AMEND v ann 3 2 REMOVE A` is then accepted, though she gave the version that she last read, and never saw Bob's. README.md says nothing about backups. Should it tell clerks to fetch again after a restore?
14. **A long `STALE` that's cut off can look whole.** The server was killed while it sent 24,000 slots. The client got 15,661 words of them, and then an ordinary close. `STALE` has no count, so only the missing line break shows it, and README.md doesn't say to check for that.
15. **Bay-plan numbers that an earlier build accepted still get past segregation.** Class 3 at 01-01-02 and class 5.1 at 01-01-04, saved at c7c1788, open with no warning. They're listed as 1-1-2 and 1-1-4, so the zeros that would give them away are gone.
16. **A mistyped `--data` starts an empty server,** with a warning only in its log. `CREATE` then accepts the name of a ship that's in the real folder, so its manifest is split in two. `DATA_THERE=1` prevents that, but not once the wrong folder has been used.
