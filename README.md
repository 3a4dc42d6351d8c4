# Shift handover horizon charts

`horizon` is a command for an operations center's handover. It draws a shift's metrics on one SVG
page, so that the next shift can see what went wrong, and what went wrong first.

It learns each metric's usual level for that time of week from earlier weeks, and its *spread*,
which is how much it usually varies. Then it draws the metric's departures from that level as a
horizon chart, a thin strip whose color deepens as they grow. Metrics that went astray together are
grouped, with the earliest mover first.

## Try it
This builds the command, and draws a shift at a made-up bank with a hundred metrics.

    stet release -o out/horizon
    mkdir -p tmp
    out/horizon sample readings > tmp/readings.csv
    out/horizon sample incidents > tmp/incidents.csv
    out/horizon sample watch > tmp/watch.csv
    out/horizon draw tmp/readings.csv --incidents tmp/incidents.csv --watch tmp/watch.csv \
      --from 2027-01-07T06:00 --to 2027-01-07T14:00 --zone Europe/London -o tmp/handover.svg

Open tmp/handover.svg in a browser to see the page. Without `-o`, the command prints it. `--zone`
names the clocks that the week follows (UTC by default), and `--weeks` is how many earlier weeks to
learn from (8 by default). The command exits with 2 for a bad option or a mistake in a file, and
with 1 if a file can't be read or written.

## Your own data
Give it one or more CSV files that cover the shift, the 12 hours before it, and those times in at
least two earlier weeks. Four or more give a steadier baseline. Either layout will do, with rows in
any order:

    time,cards.latency_ms,san.queue_depth        time,metric,value
    2027-01-07T06:00,24.1,7                      2027-01-07T06:00,cards.latency_ms,24.1
    2027-01-07T06:01,23.8,                       2027-01-07T06:00,san.queue_depth,7

Export all weeks at one pace. Exports may overlap, even if only one has seconds, since all the
readings in a minute count as one *poll*, whose value is their mean.

`--incidents` takes a CSV of the periods that the command mustn't learn from, and may be repeated.
An incident with no end is still going on.

    start,end,note
    2026-12-31T08:05,2026-12-31T10:25,slow storage

Times are ISO 8601, and one with no offset is in `--zone`.

## Holidays
`--holiday 2026-12-28` judges that date as a Sunday, from midnight to midnight on the `--zone`
clocks. Each of its minutes learns what's usual from the same clock time on the `--weeks` Sundays
before it, so your files have to cover those. A Sunday's readings that are in the shift or a listed
incident are still left out, and no older Sunday takes their place.

Repeat the option for each date. You can always pass the whole year's, since the header names only
those in the shift or the 12 hours before it, as in "Judged as a Sunday: Fri 25 Dec, Mon 28 Dec". A
holiday that's a Sunday changes nothing and isn't named. A past holiday's readings still count for
their own weekday, unless you list it as an incident.

## Saying what matters
`--watch` is optional, and takes a CSV. If it's repeated, the lists add up as one, in the order
given, and each has its own columns. The first is `metric`, and any of the others below may follow,
in any order:

    metric,side,margin,minutes,low,high,note
    *.latency_ms,above,,10,,,latencies are jumpy and faster is fine
    cards.latency_ms,,,none,,,but any spike matters here
    fraud.latency_ms,,,,,35,any slower and card payments time out

| Column | What it says |
|-|-|
| `metric` | A name, in which `*` matches any run of characters, even none. |
| `side` | `above`, `below` or `both`. Departures on the other side are calm. |
| `margin` | 0 or more, in the metric's units. A minute at most that far from its level is calm. |
| `minutes` | How long a departure has to last, from 2 to 120, even if it passes 6 spreads. |
| `low`, `high` | One minute strictly past a limit is astray, whatever else is set, even with no baseline. |
| `note` | Anything. It's ignored. |

A metric takes each setting from the last matching line that fills it in, so put general lines
first. `none` unsets a setting. A plain name that the readings lack gets a row with no readings, and
a pattern that matches nothing gets a warning.

## Reading the page
- Red rises from a row's floor when the metric is above usual, and blue hangs from its ceiling when
  it's below. Each 3 spreads fill the row once more in a deeper shade: 0–3, 3–6, 6–9 and over 9.
- Gray stripes mean no reading. Yellow dots mean no baseline to compare the reading with.
- A metric went astray if it was beyond 3 spreads for five minutes, or beyond 6 at any time, unless
  the watch list says otherwise. Those come first, then those with gaps, then those that would be
  astray but for the list, which are "excused", and then the rest.
- A black line under a chart marks the minutes past a limit. The list never changes the chart
  itself.
- A metric that's nearly always the same is judged by the blip that most weeks have in those hours.
  Such a blip is usual unless it lasts. Where most weeks have none, even a lone error is astray.
- Beside each chart, From says when its trouble began, and Peak is its largest departure, in
  spreads. Read and Usual are the values then, and the last column says how it stands at the end of
  the shift.
- Trouble that carries on from before the shift is followed back for up to 12 hours, and its pointer
  is at the chart's left edge.

NOTES.md has the finer rules.

## Limits
**A fault can run as usual.**
- An incident that isn't listed can make its repeat look usual.
- Two quiet past holidays on one weekday can hide an outage with `--weeks` 4 or 5, so list them as
  incidents.
- If half of the weeks ran higher, through growth or a fortnightly payday, an outage may need six or
  more weeks to show. Even then the higher level can be only about 55% above the lower, or 45% with
  an odd number of weeks, or 30% with noise of 5%. Give such a metric a `low` limit.
- One old bad spell can hide a fault in a count that's otherwise 0, if there are under four complete
  weeks. It can with four too, in a minute that's left with under three, as when a holiday's latest
  Sunday is in the shift and the clocks skipped that time on another. Five weeks are enough for
  that.
- A job that runs at another time each week, or that moved halfway through the weeks, passes for a
  blip, and can hide smaller faults all through the shift.
- A holiday can change a spread hours away, since its Sundays' blips count for the whole shift.
- A short quiet spell in a busy hour has the hour's spread, which can hide a small change in it.
- After polls move to other minutes, as when a poller restarts, a rise that's up to one poll late
  can't be seen, and nor can a missed job that lasts only one poll.
- An outage that begins just as a slow feed speeds up can pass for the slow pace, and show no gap.
- A short fault that the handover cuts in two can be on neither shift's list.

**A healthy metric can go astray, or show gaps.**
- After polls move, a slow feed that's changing quickly can go astray in a holiday's first or last
  reading, since a holiday uses the Sunday's polls alone.
- A job that always ran on time is astray if it's a minute late.
- A feed that slows down shows gaps, even if it does so every night, or was only fast for about half
  an hour shortly before the shift.
- If earlier weeks are rolled up and recent data isn't, the minutes between their readings have no
  baseline, and a spike in those isn't shown.
- With extra readings, a feed that's read every 61 to 89 seconds can pass for a fast one with gaps.

**The order and the groups can mislead.**
- Groups go by timing alone, so unrelated faults that begin together share one, and one-minute
  spikes that follow each other don't.
- Where the spread is 0, one stray reading can outweigh an hour's outage, and so date and group its
  metric.
- A blip before a long gap dates the fault that follows it, and a lone error just before the
  handover can too.
- An effect can be listed above its cause, if the cause began in hours before the shift in which it
  usually has a larger blip.

**The page can mislead.**
- In a shift of over 12 hours a minute is less than a pixel, so a brief spike looks paler than its
  shade.
- A gap is at least two pixels wide, so in a long shift it covers the next minute. In one of 12
  hours, stripes can cover a whole fault that loses every other reading, though it's listed as
  astray.
- "back to usual" can mean only that the watch list overlooks where the metric is now.
- Names whose letters are from different alphabets can look alike, and a 0 can be shown as -0.

**A line of a file can be lost.** A ditto mark (`"`) in a note opens a CSV quotation, so two of them
join their lines into one. The second line's setting or incident is dropped with no warning.

**Some inputs are slow.** These times are for a year of a hundred metrics. If they're read every
minute, that's a file of 350 MB, which takes 1.4 GB of memory.

| Readings | Shift | Time |
|-|-|-|
| Every minute | 8 hours | 4 seconds, or nearly 2 minutes with 2,000 listed incidents |
| Every minute | A week | 10 seconds, or 40 with `--weeks 52` |
| Every hour | A week | 20 seconds, or 2 minutes with `--weeks 52` |

## What's proved, and what's tested
The proofs begin with the metrics, the incidents and the watch list as they were read from your
files, and end with the rows and sections that the page is drawn from. They cover every run that
gets that far.

All the rules below rely on two jobs that are only tested: finding a metric's polling interval, and
giving a minute the mean of its readings, or else an earlier mean that still stands.

**The baseline.** No reading from the shift, from after it or from a listed incident can change a
baseline, whether the shift's or that of the 12 hours before it. A minute's levels are worked out
from just the polls in it or on either side of it in earlier weeks, and it has none if fewer than
two weeks have any. How many weeks are looked at, finding the poll after a minute, taking the
medians, and the spreads are only tested, mostly against a plain model. So is finding an outage when
half of the weeks ran higher.

One bad week in four or more shouldn't hide a fault in a count that's otherwise 0. That's only
tested.

**A reading that stands.** Until the next poll, a reading is judged by the baseline of the minute in
which it was taken, and its departure doesn't change from one minute of the shift to the next. That
a value between the levels of the earlier weeks' polls on either side is no departure, and that any
other is judged by the nearer, are only tested.

**Holidays.** The levels for a reading that was taken on a holiday come only from polls on the
latest Sundays before it, at or on either side of the same clock time. Any other reading has the
levels that it would have with no holidays, though its spread can change. Both rules hold in the
shift and in the 12 hours before it. Reading `--holiday`, and which dates the header names, are only
tested.

**Each metric once.** Each metric that was read has exactly one row, made from its own readings.

**Missing data.** A minute has a value if there's a reading in it, and has none if there's no
reading in it or in the 90 minutes before. That a shorter silence shows as a gap is only tested. A
minute with no value or no baseline gets no departure, and its metric is never listed as usual.

**Shades.** A departure is the distance of a minute's value from the level that it's judged by, in
that level's spreads, to the nearest hundredth and as far as 999. The shades begin at departures of
0, 3, 6 and 9 in every row, and the bands add up to the departure, as far as 12. Where the spread is
0, any change is off the scale.

**The watch list.** A metric with a minute of the shift past a limit is listed as astray. A metric
that's astray without the list is never listed as usual with it, and only such a metric can be
excused. The list changes none of the shift's baselines, departures or gaps. Adding up several
lists, and which settings a metric takes from them, are only tested.

**Which minutes count.** A minute past a limit always counts toward going astray, and weighs at
least 6 spreads. Any other minute has to be beyond 3 spreads, on a side that's watched, and then
only a margin can stop it from counting. How far a margin reaches is only tested.

**Going astray.** The metrics listed as astray are those with an *episode*, a spell of minutes that
count. One minute beyond 6 spreads is enough, for a metric with no `side`, `margin` or `minutes`. So
are five in a row that count, or as many as `minutes` says, if they outlast one and a half polling
intervals. That lesser blips make no episode, how one carries on through dips and lulls, and how
much it weighs are only tested, against a plain model.

**Groups and order.** A metric's worst episode is the one that weighs most in the shift. Two metrics
whose worst episodes were together, as NOTES.md defines that, are in one group, and two are in one
group only if a chain of such pairs links them. Each group's rows are in the order in which those
episodes began. The order of the sections, ties between rows, and that a lone metric isn't headed as
a group are only tested.

**When trouble began.** A worst episode is followed back for up to 12 hours before the shift. It
begins in a minute that counts, and never in the middle of a run of them, except at that limit. The
departures in those 12 hours are only tested. That following back never loses the episode is checked
on every call.

**Reading the files and writing the SVG are only tested,** as are which minute gives a row's Peak
and whether it ends "still astray". The tests compare mixes of files with a plain model. They read
the finished page by its own key, and check the shades, gaps and black lines beside each name, the
times of the pointers and the axis, and that no name, caption or chart covers another. They estimate
the widths of words, and use no real SVG renderer. A script checks that the sample's planted faults
are found, and no others.

Indexes and arithmetic that the compiler can't prove safe are checked at run time.
