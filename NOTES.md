# Notes

## Rules that must always hold
1. Nothing that was measured during the shift, after it or in a listed incident affects what counts as usual, in the shift or in the minutes before it.
2. Every metric in my files is on the page exactly once, even if it has no readings.
3. Missing data never looks normal. A minute with no reading, or with nothing to compare it with, is marked, and its metric is never listed as usual.
4. A shade means the same number of usual spreads in every row.
5. Metrics whose worst episodes were together are in one group, with the earliest mover first, even if it moved up to 12 hours before the shift.
6. With four or more complete weeks, one bad spell in one of them never hides a lasting fault in a count that's otherwise always 0. README.md gives the limit, where clocks and holidays leave a minute under three weeks.
7. A metric with a minute of the shift past a limit is always listed as astray.
8. A metric that's astray without the watch list is never listed as usual with it.
9. The watch list never changes a baseline, a shade or the mark of a gap.
10. The usual level of a reading that was taken on a holiday comes from polls on Sundays alone, even beside its midnights.
11. Any other reading keeps the usual level that it has without `--holiday`.
12. A reading has one departure for as long as it stands in the shift.

## Other rules
Input
- An empty cell, `-`, `NaN`, `null`, `NA` or `N/A` is no reading. Anything else that isn't a number from -1e100 to 1e100 stops the run, with its file and line.
- Names are trimmed of any kind of space. Their case matters, but how their accents are encoded doesn't. One name in several files is one metric, and a reading that's repeated exactly counts once.
- A name is shown whole. A character that can't be seen, other than a plain space, is spelled out, as in ‹U+200B›, and so is ‹ itself. Letters of different alphabets may still look alike.
- Readings that name no metric are refused, even if the watch list names some. So is an `--out` that is one of the inputs.
- A date with no time is refused. So is a time with no offset that the zone's clocks skipped or showed twice.
- A shift starts and ends on whole minutes, and doesn't include its end. An incident includes both its ends.
- A shift is at most a week long, since a longer one would meet its own time of week. A gap is at least two pixels wide, so in a long shift it can cover the minute after it.

Minutes
- Nothing finer than a minute is shown. A minute's value is the mean of its readings, however few arrived. If they differ, it's rounded to 12 figures.
- A reading stands until the next is due, or until the next arrives if that's within one and a half polling intervals. If its minute had several, their mean stands. It has a baseline for just as long, if the minute that it was taken in has one.
- A poll is all the readings in one minute of the clock, or after 90 seconds of silence, all those within 60 seconds. If two polls' midpoints are under 75 seconds apart, their gap is the silence between them. Otherwise it's the middle one of the times between their first readings, their last readings and their minutes. So with extra readings, a feed that's read every 61 to 89 seconds can pass for a fast one that loses minutes, and show gaps.
- The polling interval is the median gap between the last 60 polls that the baseline may use, and at most an hour. Wherever the median gap among a poll and the five on each side is three quarters of that or less, it's the interval there. So a feed that speeds up is held to its new pace after about three polls, and one that slows down shows gaps.
- A slower feed never counts as complete. If polling slows for the night, the minutes between readings are striped. If earlier weeks are rolled up to five minutes and the last hour isn't, four minutes in five have no baseline, and a spike in them isn't shown.

Baseline
- The level is the median of the same minute, on the local clocks, in earlier weeks. With fewer than two such weeks there's no baseline. Of an hour that came twice, the first is used.
- Whether most weeks were read in a minute is asked of those that have a value in it. If they weren't, the two levels are the medians of each week's poll before and of its poll after. A week that was read in the minute, or has a gap next, gives its one value to both.
- If just half were read in it, the range reaches no further than their median. Otherwise the false alarms would come back when a restart is halfway through the weeks.
- The earlier level has the minute's spread, and the later has that of the minute by which most weeks were read again. For a value between them, Usual is the value itself.
- The spread is 1.4826 times the median distance of a week from the other weeks' median, over 30 minutes or three polling intervals on each side, whichever is longer.
- In a minute with six or more weeks, that distance is at most the farthest week's from the level, and at most 1.15 times the second-farthest's, in case the farthest had an incident. It's never less than the week's own from the level.
- Where the spread comes to 0, as for a count that's nearly always 0, it's those distances' root mean square, and at least a quarter of the largest blip that more than half of the weeks reached during the shift's hours. The root mean square leaves out any week that strayed from the levels over twice as far as more than half of the weeks did.
- A blip is a spell in which a week left the value that's commonest in those hours, and its size is how far it went. A spell that includes a minute in which most weeks were away is a weekly job, and no blip. A week with no readings in those hours isn't counted. With four complete weeks, one spell of under 168 hours is never most weeks' blip.
- So a metric that keeps two exact levels has blips only at the commoner one, a job that runs at another time each week is a blip, and a job that always ran on time is astray if it's a minute late.
- If a minute has four or more weeks, and all the polls that left its level in the minutes around it were within 168 hours, its spread is just that quarter of a blip. Three weeks will do if the clocks skipped another, or it's in the shift, or it's within about three polling intervals before the metric's first reading.
- A busy spell has a spread of its own. If a level in those minutes is over 3 spreads from this one's, the median distance is also taken over the 1, 3 and 9 polls that are nearest in level, where a poll is at least a minute. The widest that gives over 4, 2.5 or 1.5 times the spread, in that order, replaces it.
- A short quiet spell in a busy hour has the hour's spread, which can hide a small change in it.
- Where the spread is 0, any change is "off scale", as is a departure of 999 spreads or more.

Holidays
- A holiday runs from midnight to midnight on the zone's clocks. Its minutes' earlier weeks are the `--weeks` Sundays before it, at the same clock time, in the shift and in the 12 hours before it.
- Where a poll from late on Saturday still stands in a Sunday's first minutes, a holiday takes that Sunday's first poll in its place.
- A Sunday that's in the shift is still one of the `--weeks`, as a week in a listed incident is, and no older one takes its place. So such a minute has no baseline with `--weeks 2`.
- A holiday can change the spread of minutes that are hours away from it. It can change one even if the shift ends as the holiday begins, when the header doesn't name it.
- Where a spread or a blip takes in both a holiday and another day, the holiday's latest Sunday is one week with that day's latest week, and so on back. But for a blip, a Sunday that's in the shift is passed over, since one bad spell could then count as three weeks.
- A past holiday's readings count for their own weekday, and never for a Sunday.
- The header names each holiday that has a minute in the shift or in the 12 hours before it, once and in date order. One that's a Sunday changes nothing and isn't named.

Order
- The five minutes beyond 3 spreads, or the watch list's `minutes`, have to outlast one and a half polling intervals, as one reading does only if the next is very late. They may have dips of up to two minutes or one polling interval between them.
- An episode carries on through a lull of up to 15 minutes, and through any gap in the data, since a gap is no sign of recovery. So a blip before a long gap dates the fault that follows it.
- Falling silent isn't going astray. Such a metric is in a section of its own, above the usual ones.
- A metric is grouped and ordered by its worst episode, the one whose departures add up to the most. So it's "alone" if its only partner had a worse episode at another time.
- A worst episode that carries on from before the shift, by those same rules, is followed back for up to 12 hours, even into a listed incident. That beginning is its From, with the weekday if it's on an earlier day, and orders rows and groups. Charts, peaks, who's astray, which episode is worst and who shares a group go by the shift alone.
- Those 12 hours are judged as a shift of their own, by the blips that most weeks have in them and the polling interval as they began. So a lone error just before the handover can date a fault, even if such errors are usual in the shift's hours.
- "Together" is a matter of timing alone: two metrics were astray at the same time, and either began within 15 minutes of each other or shared two thirds of their time astray. So unrelated faults that begin together share a group, and one-minute spikes that follow each other don't.
- Groups chain: if A went astray with B, and B with C, all three share a group. Groups and lone metrics are in the order in which they began.
- Of two metrics that began in the same minute, the worse is first. Other ties go by name. Metrics with gaps are ordered by their first gap.
- "by 06:00" means that the minute before wasn't seen, so the trouble may have begun sooner. That's so at the 12-hour limit too, and for a gap at the start of the shift, since gaps aren't followed back.
- Read and Usual both have the fewest figures, from three to seven, at which they differ, or three if none do. Zeros at the end of a fraction are left off, and the columns widen to fit.
- "still astray" means that one of the last five minutes counts, whatever `minutes` is, and is in an episode or follows one after at most 15 calm minutes. Otherwise it's "just moved" if the last minute counts, and else "back to usual" if the metric went astray. A limit or a gap in the last minute comes before those.

Watch list
- A minute counts if it's past a limit, or if it's beyond 3 spreads and neither `side` nor `margin` makes it calm. Episodes, groups and following back go by those minutes.
- A minute within its limits that has no baseline is a gap, and isn't calm. So all of a new metric's minutes past a limit are one episode, however far apart they are.
- A limit is compared with a minute's value, and not with each reading. A minute past one weighs its departure, on either side, or 6 spreads if that's more. As with a spike, its episode takes in the minutes that count around it, however few they are.
- Distances that differ only by the rounding of binary fractions are equal, so 0.4 is within a margin of 0.3 from 0.1.
- An astray row's Peak, Read and Usual come from the minutes that count, even those of a spike that's too short for `minutes`. If it broke a limit, they're from the earliest minute that's furthest past one, in the metric's units, with only Read if that has no baseline. Any other row's come from all its minutes.
- A metric that would be astray but for the list is excused, unless it has a gap. Then it can't be fully judged.
- Names and patterns are trimmed and compared as the readings' names are. Only `*` is special. Columns, sides and `none` may be in upper or lower case, and a number has to be finite.
- A pattern also matches the rows that the list's plain names add. Each line whose pattern matches nothing gets a warning.
- `low` may equal `high`. If a metric is left with `low` above `high`, the later of the two lines that set them is named.
- The key explains the black line whenever the list has a line. A list with only a header changes nothing.
