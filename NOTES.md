# Notes

## Open questions
None.

## Rules that must always hold
1. The work orders are the ones that a fresh calculation gives for the open reports, whatever order those came in.
2. A report that isn't a core belongs to its nearest core within reach, or to the lower number of two that are equally near. It stands alone only if no core is within reach.
3. A change happens whole or not at all, whatever crashes, and one that I was told about is never lost.
4. Every work order that is created, merged, divided or dissolved is announced exactly once, with the change that caused it, even if I send that change again.
5. A report's number, a work order's number and a job's number are never used for another.
6. A page that fails its checksum is reported as damaged, and never used for an answer.
7. A line that was cut short never changes the store.
8. Whatever part of a journal is cut off or garbled, a change that I was told about is still there, or I'm told that the store is damaged.
9. After a crash alone, the store always opens, however many commands start at once.
10. No answer comes from a commit that a power cut could take away.
11. No report is ever in two jobs that are out.
12. Finishing a job closes exactly the reports that it was given and that are still open, all or none.
13. After a finish, the orders are those of a fresh calculation.
14. A sweep never gives its job a report from outside its rectangle.
15. A sweep changes no order, and no report's place or neighbors.
16. No command changes a page file that another name also links to.
17. A change gets its turn, however many queries keep arriving.
18. What `log` prints from a store with a bad page is the start of what it would have printed without the damage, and never ends inside a change.

## Other rules
- The caller numbers the reports, so that ties don't depend on the order of arrival.
- "Nearby" and "enough" are two settings, fixed when a store is made. Nearby is at most `--radius` away in a straight line, on a flat map in whole units. Enough is at least `--neighbors` other reports, not counting the report itself.
- In a merger or a division, the work order or piece with the most cores keeps the number. So the clusters never depend on the order of arrival, but their numbers do.
- A work order that loses its last core is announced as dissolved.
- In a merger of orders with equally many cores, the lowest order number stays. Cores are counted before the change.
- In a division into pieces with equally many cores, the piece with the lowest-numbered core keeps the order. The others get new numbers, in the order of their lowest cores.
- A merger or a division of more than two has an announcement for each order that ends or begins.
- An order that only gains or loses reports isn't announced, and nor is a report that moves to another order's core.
- Reports at the same place are separate reports, and neighbors.
- A closed report can't be reopened. Adding it again at its old place is a repeat, and it stays closed. Adding any known number at another place is refused.
- A job gets all the free reports of its order or its rectangle, cores or not, and never gains another. It loses one only when that's closed, and stays out until it's finished or canceled, even with none left.
- A finish announces only the difference between before and after. Orders that lose cores are taken by number, and each is dissolved or divided by the rules above, with cores counted after the whole change.
- A `dispatch` of a known job with the same order is a repeat, whatever has become of either. With another order it's refused, even if the first was merged into that one.
- A `sweep` of a known job with the same rectangle is a repeat, even once the job has ended. Any other `sweep` or `dispatch` with a known job's number is refused, and names that job's order or rectangle. A refused one doesn't use up its number.
- A report that stands alone is in no order, so only a sweep can put it in a job, and `waiting` doesn't count it. One that's in a job stays in it when it comes to stand alone.
- The counts in `waiting`, `jobs` and `job` have commas from 1,000 up, as other counts do.
- A store's first job marks it with a new format, and so does its first sweep. Builds from before jobs, or before sweeps, then call its format unknown, and leave it alone. Until then they can still open it.
- `apply` changes nothing if any line is malformed, and names the first. At a line that's refused, it keeps the changes before it and stops. It skips blank lines.
- `init` refuses a folder that has a store, even with the same settings.
- The store's folder may be reached through a link, but `pages` and `journal` can't be symbolic links.
- While `pages` has another hard link, a change exits with 3 even if it would have been a repeat or been refused. So does `apply` with no lines.
- A command that's suspended while it waits, as by Ctrl-Z, keeps its place, and holds up the later ones that can't share the store with it.
- A query that finds a journal to replay goes to the back of the queue, and waits as a change does.
- If its output fails, `apply` stops within a commit or two of finding that out, so it may have made changes that it didn't print.
- A journal with no page file is a damaged store. If a journal or the page file that it began with is from a build before the fingerprints, only the count of commits and the size may tell two stores apart.
- A page file of the wrong size for its journal is damaged even if its first page is the right one.
- At a bad page, `log` leaves out the change that it was reading, even if that turns out to have been whole. It prints nothing if either of the store's first two pages is bad, or if a read fails with a file error.
- `settings` reads only the journal and the first two pages, so it exits with 0 if the damage is elsewhere. It prints nothing from a store whose format is unknown.
- A journal that's garbled may be called damaged even if no change is missing from it.
- Earlier builds can't read this build's journals. They call the store damaged, and leave it alone.
- After a crash, the next command recovers the store, so even a query then needs permission to write. On a full disk, queries still work, though a last commit that was never printed may only show once there's room.
