# Notes

## Rules that must always hold
1. After every change, the work orders are the ones that a fresh calculation gives for the open reports, whatever order those came in.
2. A report that isn't a core belongs to its nearest core within reach, or to the lower number of two that are equally near. It stands alone only if no core is within reach.
3. Every work order that is created, merged, divided or dissolved is announced exactly once, with the change that caused it, even if I send that change again.
4. A report's number, a work order's number and a job's number are never used for another.
5. No report is ever in two jobs that are out.
6. Finishing a job closes exactly the reports that it was given and that are still open.
7. A sweep never gives its job a report from outside its rectangle, and changes no order and no report's place or neighbors.
8. A change happens whole or not at all, whatever crashes. After a crash alone, the store always opens, however many commands start at once.
9. A change that I was told about is never lost, and no answer comes from a commit that a power cut could take away. Whatever part of a journal is cut off or garbled, the change is still there, or I'm told that the store is damaged.
10. A page that fails its checksum is reported as damaged, and never used for an answer. What `log` then prints is the start of what it would have printed without the damage, and never ends inside a change.
11. A line that was cut short never changes the store.
12. No command changes a page file that another name also links to.
13. A change gets its turn, however many queries keep arriving.

## Other rules

### Work orders
- Reports at the same place are separate reports, and neighbors.
- In a merger, the order that had the most cores before the change keeps its number. In a division, the piece that has the most after the whole change does. A tie goes to the lowest order number in a merger, and to the piece with the lowest-numbered core in a division. The other pieces get new numbers, in the order of their lowest cores.
- Each order that begins or ends has an announcement of its own, and one that loses its last core is dissolved. Orders that lose cores in one change are taken by number. Nothing is announced for an order that only gains or loses reports, or for a report that moves to another order's core.

### Jobs
- A job stays out even when none of its reports is left open.
- A report that stands alone is in no order, so only a sweep can put it in a job, and `waiting` doesn't count it. One that's in a job stays in it when it comes to stand alone.

### Repeats and refusals
- An `add`, a `dispatch` or a `sweep` of a known number is a repeat if it names the same place, order or rectangle, whatever has become of the report, the order or the job. Any other is refused, even for an order that the first was merged into, and the message names what the number was used for.
- A refused change doesn't use up its number.
- `init` refuses a folder that has a store, even with the same settings.

### Input and output
- `apply` skips blank lines. It changes nothing if any line is malformed, and names the first. At a line that's refused, it keeps the changes before it and stops.
- If its output fails, `apply` stops within a commit or two of finding that out, so it may have made changes that it didn't print.
- Counts are printed with commas from 1,000 up.

### Sharing a store
- A command that's suspended while it waits, as by Ctrl-Z, keeps its place, and holds up the later ones that can't share the store with it.
- A query that finds a journal to replay goes to the back of the queue, waits as a change does, and needs permission to write. On a full disk it still answers, though a last commit that was never printed may only show once there's room.
- The store's folder may be reached through a link, but `pages` and `journal` can't be symbolic links.
- While `pages` has another hard link, a change exits with 3 even if it would have been a repeat or been refused. So does `apply` with no lines.

### Damage
- A store is damaged if its journal has no page file, or one of the wrong size, even if the first page is the right one. A garbled journal may be called damaged even if no change is missing from it.
- At a bad page, `log` leaves out the change that it was reading, even if that turns out to have been whole. It prints nothing if either of the store's first two pages is bad, or if a read fails with a file error.
- `settings` reads only the journal and the first two pages, so it exits with 0 if the damage is elsewhere. It prints nothing from a store whose format is unknown.

### Earlier builds
- A build that refuses a store for its jobs or sweeps calls its format unknown. One from before the journal's confirmations can't read this build's journals, and calls the store damaged. Both leave it alone.
- If a journal or the page file that it began with is from a build that gave page files no fingerprint, only the count of commits and the size may tell two stores apart.
