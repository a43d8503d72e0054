# Reviews

## 2027-01-09, after sweeps (855748a)
**No bug found.**

### What I tried, on the built program
- 2,000 random histories, with 296,000 changes, against a brute-force model of my own. They had all
  six changes, repeats, refusals, ties, the map's corners, radii from 1 to a billion and the largest
  numbers. The announcements and the queries matched, line for line.
- 560 runs of a batch of sweeps and other jobs, with a kill, SIGTERM, SIGINT, a full disk or a disk
  error injected at each write, sync and read in turn. After each came a query on a full disk, a
  killed recovery and a second try. Nothing printed was lost, and nothing was logged twice.
- Six callers at once with overlapping sweeps, a fifth of them killed. The log matched the model.
- A flipped bit in each page, and the file cut at each page. Every answer was right, or exit 4.
- Odd numbers, bytes and folder names, links, a store inside a store, closed and full output, `log`
  piped into `apply`, and a store and journal from the build before sweeps, in both directions.
- Ten shapes of city. No sweep took over 0.1 s in a store of 100,000 reports, or 1.5 s in one of a
  million. 5,000 small sweeps took 4 s along a north-south street, and 0.2 s along an east-west one.

I didn't try a real power cut, a disk that was really full, or a user who can't write.

### Gaps, for the owner to decide
README.md or NOTES.md allows each of these, but each could hurt. I saw them all. The stores have
`--radius 10 --neighbors 1`.

1. **Should a sweep say that it left reports out?** Send `add 1 0 0`, `add 2 50 0`,
   `sweep 1 0 0 0 0`, `sweep 2 0 0 50 0`, `cancel 1` and `finish 2`. Job 2 got only report 2, with no
   warning. So the stretch looks done, while report 1 is open, in no job, and not in `waiting`, as it
   stands alone. This is the open question in NOTES.md.
2. **Should an out-of-date page be noticed when it's read?** A lost write, or a restore that stops
   halfway through overwriting `pages`, leaves old pages with good checksums. Send `add 1 0 0` and
   `add 2 10 0`, copy `pages`, send `add 3 20 0`, and put back the copy's third 4 KB. `reports` and
   `sweep 1 0 0 99 0` then left out report 3, with exit 0. Only `check` said damaged.
3. **Should a journal be trusted when the first page is unreadable?** I put the journal of a store
   of 3 reports beside the `pages` of one with 300, and it was refused. With the first 16 bytes of
   `pages` zeroed too, `check` replayed it, cut the file from 22 pages to 7, and said
   `ok: 3 open reports`. It takes two mishaps, but then a query destroys what could have been saved.
4. **Should a command notice that `pages` was swapped under it?** During an `apply` of 20,000 adds, I
   renamed `pages` and copied an empty store's into its place. It printed them all and exited with 0,
   and `check` said `ok: 0 open reports`. README.md says to restore only while nothing runs.
5. **Should a missing journal be noticed?** I killed `apply` after it printed `change 2`, and deleted
   the journal. `check` said ok, with 0 changes, and the next `add` was `change 1` again.
6. **Should `apply` be able to ask for an end mark?** Input that's cut between two lines is applied
   as far as the cut, with exit 0.
7. **Should `check` redo old sweeps?** I widened a sweep's stored rectangle over a free report that
   it wasn't given, and mended the checksums. `check` said ok. Only a bug could cause this.
8. **Could thousands of reports be at one spot,** such as a default address? Work grows with the
   square of that. Loading 15,000 that were all neighbors took 59 s. With 4,000 at `0 0`, 4,000 at
   `11 0` and three that joined the piles, closing the first pile one by one took about 70 s.
