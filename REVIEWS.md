# Reviews

## 2027-01-09, after sweeps (855748a)
**No bug found.**

### What I tried, on the built program
- 2,000 random histories, with 296,000 changes, against a brute-force model of my own. They had all
  six changes, repeats, refusals, ties, the map's corners, radii from 1 to a billion and the largest
  numbers. The announcements and the queries matched, line for line.
- 560 runs of a batch of sweeps and other jobs, with a kill, SIGTERM, SIGINT, a full disk or a disk
  error injected at each write, sync and read in turn. After each came a query on a full disk, a
  killed recovery and a second try. Nothing printed was lost, and nothing was logged twice.
- Six callers at once with overlapping sweeps, a fifth of them killed. The log matched the model.
- A flipped bit in each page, and the file cut at each page. Every answer was right, or exit 4.
- Odd numbers, bytes and folder names, links, a store inside a store, closed and full output, `log`
  piped into `apply`, and a store and journal from the build before sweeps, in both directions.
- Ten shapes of city. No sweep took over 0.1 s in a store of 100,000 reports, or 1.5 s in one of a
  million. 5,000 small sweeps took 4 s along a north-south street, and 0.2 s along an east-west one.

I didn't try a real power cut, a disk that was really full, or a user who can't write.

### Gaps, for the owner to decide
README.md or NOTES.md allows each of these, but each could hurt. I saw them all. The stores have
`--radius 10 --neighbors 1`.

1. **Should a sweep say that it left reports out?** Send `add 1 0 0`, `add 2 50 0`,
   `sweep 1 0 0 0 0`, `sweep 2 0 0 50 0`, `cancel 1` and `finish 2`. Job 2 got only report 2, with no
   warning. So the stretch looks done, while report 1 is open, in no job, and not in `waiting`, as it
   stands alone. This is the open question in NOTES.md.
2. **Should an out-of-date page be noticed when it's read?** A lost write, or a restore that stops
   halfway through overwriting `pages`, leaves old pages with good checksums. Send `add 1 0 0` and
   `add 2 10 0`, copy `pages`, send `add 3 20 0`, and put back the copy's third 4 KB. `reports` and
   `sweep 1 0 0 99 0` then left out report 3, with exit 0. Only `check` said damaged.
3. **Should a journal be trusted when the first page is unreadable?** I put the journal of a store
   of 3 reports beside the `pages` of one with 300, and it was refused. With the first 16 bytes of
   `pages` zeroed too, `check` replayed it, cut the file from 22 pages to 7, and said
   `ok: 3 open reports`. It takes two mishaps, but then a query destroys what could have been saved.
4. **Should a command notice that `pages` was swapped under it?** During an `apply` of 20,000 adds, I
   renamed `pages` and copied an empty store's into its place. It printed them all and exited with 0,
   and `check` said `ok: 0 open reports`. README.md says to restore only while nothing runs.
5. **Should a missing journal be noticed?** I killed `apply` after it printed `change 2`, and deleted
   the journal. `check` said ok, with 0 changes, and the next `add` was `change 1` again.
6. **Should `apply` be able to ask for an end mark?** Input that's cut between two lines is applied
   as far as the cut, with exit 0.
7. **Should `check` redo old sweeps?** I widened a sweep's stored rectangle over a free report that
   it wasn't given, and mended the checksums. `check` said ok. Only a bug could cause this.
8. **Could thousands of reports be at one spot,** such as a default address? Work grows with the
   square of that. Loading 15,000 that were all neighbors took 59 s. With 4,000 at `0 0`, 4,000 at
   `11 0` and three that joined the piles, closing the first pile one by one took about 70 s.

## 2027-01-09, a second look (c083804)
**One bug found.** It loses no data.

### Bug: a change never gets its turn while queries overlap
With 100,000 reports, and four callers that each run one query after another:

    ./potholes city init --radius 10 --neighbors 1
    seq 100000 | awk '{print "add", $1, $1 * 10, 0}' | ./potholes city apply --group 10000 >/dev/null
    for i in 1 2 3 4; do (until [ -e stop ]; do ./potholes city check >/dev/null; done) & sleep .3; done
    timeout 125 ./potholes city add 200001 0 0; echo $?; touch stop

**The right answer** is `change 100001: add 200001 0 0`, about when the queries that were already
running have ended. README.md says that commands "may run at the same time, and take turns". A
`check` takes about 0.2 s here, and the `add` under 10 ms.

**What it did:** in three runs of three, the `add` was still waiting after 125 s, while over 3,000
checks ran ahead of it. Its only message was `waiting for the lock on city: end the run that has
it`, with advice about WASI, though no run was stuck. Once the queries stop, it goes through.

Other loads did it too, on 4 cores:

| Reports | Callers | The `add` waited |
|-|-|-|
| 100,000 | 6 of `waiting` | until I stopped them, at 120 s |
| 100,000 | 3 or 4 of `waiting` | 3 to 5 s |
| 1,000,000 | 2 of `check` | until I stopped them, at 120 s |
| 1,000,000 | 8 of `waiting`, each pausing 1 s between runs | 0.2 s, 9 s, and once until I stopped them, at 70 s |

One caller, eight of `report`, or eight of `waiting` that paused for 5 s, didn't hold it up.

### What else I tried, with nothing wrong
- 250 histories that passed among this build and three older ones (350ab84, 832701a and c9f3186),
  with kills that left 625 journals. This build recovered each, and the logs matched a clean run's.
- 184 sweeps and finishes in stores of up to 25,000 reports, against a model of my own. All 17,380
  announcements of orders matched, and so did every report's line after each finish.
- One commit of 9 million adds, killed as its 1.7 GB journal was being copied. Recovery took 7 s, a
  sweep of the whole map 11 s and its finish 48 s, and `check` said ok.
- The time taken by ten shapes of additions, closures and jobs. Only gap 12's batch took over 10 s.
- Unread output to a terminal, one stopped by Ctrl-S, and sockets. Nonblocking pipes, and input that
  ended in a reset or a signal. Eight callers' queries at once after a crash.
- Injected errors for a quota, a read-only disk, denied writes and no locks. Too few open files,
  `init` killed at its first sync, and folders with someone else's `pages` or `journal`.

I didn't try a real power cut, a network disk, or a second user.

### More gaps, for the owner to decide
9. **Should a hard-linked `pages` be refused?** NOTES.md says that it can't be a link, but a hard
   link is accepted. A backup made by `cp -al` went on changing with the store. And when I ran an
   `apply` of 2,000 adds in each folder at once, both printed all of theirs, but one's were gone,
   and `check` said `ok: 2,000 open reports`.
10. **Should `log --after` refuse a change that hasn't happened?** `log --after 900` on a store of a
    few changes printed nothing, with exit 0. So a script that follows the log wouldn't notice a
    restored backup, and would miss any new announcements up to change 900.
11. **Should a damaged store give up what it still has?** With one bit flipped near the end of a log
    of 2,000 changes, `log` printed none of them. README.md says to send the changes again to a store
    with the same settings, but no command shows the settings, even of a sound store.
12. **Could one report that joins two halves of a huge order come and go often?** Each time costs
    about half a second for a street of 100,000 reports. Closing its middle report and adding
    another there, 200 times, took 110 s. README.md gives the cost of one such cut.
13. **Should the journal be as private as `pages`?** After `chmod 600` on `pages`, the next change's
    journal, which has copies of its pages, was readable by everyone. A private folder avoids that.
