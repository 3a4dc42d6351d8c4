# Notes

## Rules that must always hold
1. Nothing that was measured during the shift, after it or in a listed incident affects what counts as usual, in the shift or in the minutes before it.
2. Every metric in my files is on the page exactly once, even if it has no readings.
3. Missing data never looks normal. A minute with no reading, or with nothing to compare it with, is marked, and its metric is never listed as usual.
4. A shade means the same number of usual spreads in every row.
5. Metrics whose worst episodes were together are in one group, with the earliest mover first, even if it moved up to 12 hours before the shift.
6. With four or more complete weeks, one bad spell in one of them never hides a lasting fault in a count that's otherwise always 0. README.md's limits give the exception, where clocks and holidays leave a minute under three weeks.
7. A metric with a minute of the shift past a limit is always listed as astray.
8. The watch list hides nothing. It never changes a baseline, a shade or the mark of a gap, and a metric that's astray without it is never listed as usual with it.
9. The usual level of a reading that was taken on a holiday comes from polls on Sundays alone, even beside its midnights. No other reading's level depends on `--holiday`.
10. A reading has one departure for as long as it stands in the shift.

## Other rules
Input
- An empty cell, `-`, `NaN`, `null`, `NA` or `N/A` is no reading. Anything else that isn't a number from -1e100 to 1e100 stops the run, with its file and line.
- Names and the watch list's patterns are trimmed of any kind of space. Their case matters, but how their accents are encoded doesn't. One name in several files is one metric, and a reading that's repeated exactly counts once.
- Readings that name no metric are refused, even if the watch list names some. So is an `--out` that is one of the inputs.
- A date with no time is refused. So is a time with no offset that the zone's clocks skipped or showed twice.
- A shift starts and ends on whole minutes, is at most a week long, and doesn't include its end. An incident includes both its ends.

Minutes
- A minute has a value however few of its readings arrived. If they differ, their mean is rounded to 12 figures.
- That value stands until the next reading is due, or until it arrives if that's within one and a half polling intervals.
- A feed's pace is measured between batches. A batch is all the readings in one minute of the clock, or after 90 seconds of silence, all those within 60 seconds. If two batches' midpoints are under 75 seconds apart, the time between them is the silence. Otherwise it's the middle one of the times between their first readings, their last readings and their minutes.
- The polling interval is the median time between the last 60 batches that the baseline may use, and at most an hour. Wherever the median among a batch and the five on each side is three quarters of that or less, it's the interval there.

Levels
- The level is the median of the same minute, on the local clocks, in earlier weeks. Of an hour that came twice, the first is used.
- If most of the weeks that have a value in a minute weren't read in it, it has two levels: the medians of each week's poll before and of its poll after. A week that was read in the minute, or has a gap next, gives its one value to both. If just half were read in it, the range reaches no further than their median.
- The earlier level has the minute's spread, and the later has that of the minute by which most weeks were read again. For a value between them, Usual is the value itself.
- A week in a listed incident is still one of the `--weeks`.

Spreads
- The spread is 1.4826 times the median distance of a week from the other weeks' median, over 30 minutes or three polling intervals on each side, whichever is longer.
- In a minute with six or more weeks, that distance is at most the farthest week's from the level, and at most 1.15 times the second-farthest's. It's never less than the week's own from the level. So if half of the weeks ran higher, both levels are usual and an outage is astray.
- Where the spread comes to 0, as for a count that's nearly always 0, it's those distances' root mean square, and at least a quarter of the largest blip that more than half of the weeks reached during the shift's hours. The root mean square leaves out any week that strayed from the levels over twice as far as more than half of the weeks did.
- A blip is a spell in which a week left the value that's commonest in those hours, and its size is how far it went. A spell that includes a minute in which most weeks were away is a weekly job, and no blip. A week with no readings in those hours isn't counted.
- If a minute has four or more weeks, and all the polls that left its level in the minutes around it were within 168 hours, its spread is just that quarter of a blip. If that's so of the shift's first minute over all the shift's hours, there's no blip. Three weeks will do if the clocks skipped another, or it's in the shift, or it's within about three polling intervals before the metric's first reading.
- A busy spell has a spread of its own. If a level in the minutes around it is over 3 spreads from a minute's, the median distance is also taken over the 1, 3 and 9 polls that are nearest in level, where a poll is at least a minute. The widest that gives over 4, 2.5 or 1.5 times the spread, in that order, replaces it.
- A Peak of 999 spreads or more is "off scale".

Holidays
- Where a poll from late on Saturday still stands in a Sunday's first minutes, a holiday takes that Sunday's first poll in its place.
- Where a spread or a blip takes in both a holiday and another day, the holiday's latest Sunday is one week with that day's latest week, and so on back. But for a blip, a Sunday that's in the shift is passed over.
- A spread can take in a holiday that begins as the shift ends, though the header doesn't name that one. It names the others once each, in date order.

Episodes and order
- The five minutes beyond 3 spreads, or the watch list's `minutes`, may have dips of up to two minutes or one polling interval between them. A spike or a minute past a limit takes in the minutes that count around it in the same way, however few they are.
- An episode carries on through a lull of up to 15 calm minutes, and through any gap in the data. A minute within its limits that has no baseline is a gap, so all of a new metric's minutes past a limit are one episode. Falling silent isn't going astray.
- An episode weighs the sum of its departures in the minutes that count. A minute past a limit weighs its departure, on either side, or 6 spreads if that's more.
- Two metrics were "together" if their worst episodes overlapped, and either began within 15 minutes of each other or shared two thirds of their time astray.
- A worst episode is followed back before the shift by the same rules, even into a listed incident. That beginning is its From, and orders rows, groups and lone metrics. Charts, peaks, who's astray, which episode is worst and who shares a group go by the shift alone.
- The 12 hours before the shift are judged as a shift of their own, by the blips that most weeks have in them and the polling interval as they began.
- Of two metrics that began in the same minute, the worse is first. Other ties go by name. Metrics with gaps are ordered by their first gap.

Captions
- A name is shown whole. A character that can't be seen, other than a plain space, is spelled out, as in ‹U+200B›, and so is ‹ itself.
- From has the weekday if it's on an earlier day. "by 06:00" means that the minute before wasn't seen, so the trouble may have begun sooner. That's so at the 12-hour limit too, and for a gap at the start of the shift, since gaps aren't followed back.
- An astray row's Peak, Read and Usual come from the minutes that count, even those of a spike that's too short for `minutes`. If it broke a limit, they're from the earliest minute that's furthest past one, in the metric's units, with only Read if that has no baseline. Any other row's come from all its minutes.
- Read and Usual both have the fewest figures, from three to seven, at which they differ, or three if none do. Zeros at the end of a fraction are left off, and the columns widen to fit.
- "still astray" means that one of the last five minutes counts, whatever `minutes` is, and is in an episode or follows one after at most 15 calm minutes. Otherwise it's "just moved" if the last minute counts, and else "back to usual" if the metric went astray. A limit or a gap in the last minute comes before those.

Watch list
- A limit is compared with a minute's value, and not with each reading.
- Distances that differ only by the rounding of binary fractions are equal, so 0.4 is within a margin of 0.3 from 0.1.
- A metric with a gap isn't excused. It can't be fully judged.
- Only `*` is special in a pattern, which also matches the rows that the list's plain names add. Columns, sides and `none` may be in upper or lower case, and a number has to be finite.
- `low` may equal `high`. A metric that's left with `low` above `high` stops the run, and the later of the two lines that set them is named.
- The key explains the black line only if a list has a line besides its header.
