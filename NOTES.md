# Notes

## Open questions
SPEC.md is a brief, so these were decided here. The owner may want another answer.
- **Who numbers the reports?** The caller. If the store numbered them as they came, ties would depend on the order of arrival.
- **What are "nearby" and "enough"?** Two settings, fixed when a store is made. Nearby is at most `--radius` away in a straight line, on a flat map in whole units. Enough is at least `--neighbors` other reports, not counting the report itself.
- **Which work order keeps its number in a merger or a division?** The one with the most cores. So the clusters never depend on the order of arrival, but their numbers do.
- **What is announced when a work order loses its last core?** SPEC.md names only created, merged and divided. A fourth announcement, dissolved, says so, since a crew would otherwise keep an order for nothing.

## Rules that must always hold
1. The work orders are the ones that a fresh calculation gives for the open reports, whatever order those came in.
2. A report that isn't a core belongs to its nearest core within reach, or to the lower number of two that are equally near. It stands alone only if no core is within reach.
3. A change happens whole or not at all, whatever crashes, and one that I was told about is never lost.
4. Every work order that is created, merged, divided or dissolved is announced exactly once, with the change that caused it, even if I send that change again.
5. A report's number and a work order's number are never used for another.
6. A damaged file is reported as damaged, and never gives a wrong answer.
