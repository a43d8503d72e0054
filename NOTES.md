# Notes

## Open questions
None.

## Rules that must always hold
1. The work orders are the ones that a fresh calculation gives for the open reports, whatever order those came in.
2. A report that isn't a core belongs to its nearest core within reach, or to the lower number of two that are equally near. It stands alone only if no core is within reach.
3. A change happens whole or not at all, whatever crashes, and one that I was told about is never lost.
4. Every work order that is created, merged, divided or dissolved is announced exactly once, with the change that caused it, even if I send that change again.
5. A report's number and a work order's number are never used for another.
6. A page that fails its checksum is reported as damaged, and never used for an answer.
7. A line that was cut short never changes the store.
8. Whatever part of a journal is cut off or garbled, a change that I was told about is still there, or I'm told that the store is damaged.
9. After a crash alone, the store always opens, however many commands start at once.
10. No answer comes from a commit that a power cut could take away.

## Other rules
- The caller numbers the reports, so that ties don't depend on the order of arrival.
- "Nearby" and "enough" are two settings, fixed when a store is made. Nearby is at most `--radius` away in a straight line, on a flat map in whole units. Enough is at least `--neighbors` other reports, not counting the report itself.
- In a merger or a division, the work order or piece with the most cores keeps the number. So the clusters never depend on the order of arrival, but their numbers do.
- A work order that loses its last core is announced as dissolved.
- In a merger of orders with equally many cores, the lowest order number stays. Cores are counted before the change.
- In a division into pieces with equally many cores, the piece with the lowest-numbered core keeps the order. The others get new numbers, in the order of their lowest cores.
- A merger or a division of more than two has an announcement for each order that ends or begins.
- An order that only gains or loses reports isn't announced, and nor is a report that moves to another order's core.
- Reports at the same place are separate reports, and neighbors.
- A closed report can't be reopened. Adding it again at its old place is a repeat, and it stays closed. Adding any known number at another place is refused.
- `apply` changes nothing if any line is malformed, and names the first. At a line that's refused, it keeps the changes before it and stops. It skips blank lines.
- `init` refuses a folder that has a store, even with the same settings.
- The store's folder may be reached through a link, but `pages` and `journal` can't be links.
- If its output fails, `apply` stops within a commit or two of finding that out, so it may have made changes that it didn't print.
- A journal with no page file is a damaged store. A journal is taken on trust if the page file's first page is unreadable. If it or the page file that it began with is from a build before the fingerprints, only the count of commits may tell two stores apart.
- A journal that's garbled may be called damaged even if no change is missing from it.
- Earlier builds can't read this build's journals. They call the store damaged, and leave it alone.
- After a crash, the next command recovers the store, so even a query then needs permission to write. On a full disk, queries still work, though a last commit that was never printed may only show once there's room.
