# Notes

## Open questions
- **What is "together"?** The spec doesn't say. Here it's a matter of timing alone: two metrics were astray at the same time, and either began within 15 minutes of each other or shared two thirds of their time astray. Two unrelated faults that begin together share a group.
- **Where does a metric go if it went astray twice?** It can appear only once, so it's grouped and ordered by its worst episode. Going by its first would let a small early blip take the cause of a large incident out of that incident's group.
- **Is falling silent "going astray"?** Here it isn't. Such a metric is listed in a section of its own, above the usual ones.
- **How long can a shift be?** Here, up to a week, since a longer one would meet its own time of week.

## Rules that must always hold
1. Nothing that was measured during the shift, after it or in a listed incident affects what counts as usual.
2. Every metric in my files is on the page exactly once, even if it has no readings.
3. Missing data never looks normal. A minute with no reading, or with nothing to compare it with, is marked, and its metric is never listed as usual.
4. A shade means the same number of usual spreads in every row.
5. Metrics that went astray together are in one group, with the earliest mover first.
