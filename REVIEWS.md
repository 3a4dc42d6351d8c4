# Reviews

Of the numbered bugs below, only 4 is still open.

## 2027-01-08, at 40f5d30
These were tried on the built program, and were right:
- Holiday levels and headers against a separate model, in 150 drawn shifts of up to a week, in seven
  zones and across changes of the clocks. Only Havana differed, where the model's zone data is older.
- Twenty spellings of `--holiday`, odd times, the calendar's ends, the largest `--weeks`, and names
  with markup or control characters. The sample's page with a holiday looks right in Chromium.
- A file given twice, piped, linked, empty, cut short by some cells, or with a BOM and CR LF, and an
  `--out` that's a link to an input.

Below, the zone is UTC and there's a reading every minute, unless it says otherwise.

### Bugs, worst first
**1. In a long shift with a holiday, one old bad spell hides a lasting fault.**
- Input: `errors` is 0 from 23 Nov 2026 on. It's 5000 from Sun 13 Dec 05:00 to Mon 14 Dec 07:00,
  which isn't listed, and 3000 on Wed 23 Dec from 09:00 to 12:00. Draw it with
  `--from 2026-12-21T06:00 --to 2026-12-28T06:00 --holiday 2026-12-28`.
- Right: astray from Wed 09:00, as it is without `--holiday`. That's rule 6 in NOTES.md. It isn't
  the first open question there, since even the holiday has four complete Sundays before the shift.
- Seen: "1 ran as usual", with Peak +2.4, Read 3k and Usual 0. With readings from 1 Nov it's the same
  at `--weeks 5`, which NOTES.md says is enough, and right at 6 and 8.

**2. A holiday's level can come from Saturdays, and its midnights raise false alarms.**
- Input: `atm` is read every five minutes, at :02, :07 and so on, from 1 Nov 2026. It's 900 on
  Saturdays, 50 on Sundays and on Mon 28 Dec, and otherwise 500. Draw it with
  `--from 2026-12-27T22:00 --to 2026-12-28T06:00 --holiday 2026-12-28`, and then the next night.
- Right: it ran as usual on both nights, as it does if it's read at :00, :05 and so on. Every reading
  is just what's usual at its own time, and a holiday's level comes "from Sundays alone" (rule 10).
- Seen: astray at Mon 00:00, off scale, with Read 50 and Usual 900, which no Sunday ever read. The
  next night it's astray at Tue 00:00, with Read 50 and Usual 500, and 60 noisy metrics of that shape
  all "went astray together", which is the ticket's own complaint. A daily total that
  restarts at midnight is astray too, as a holiday ends. NOTES.md lets a Saturday's reading
  stand in a Sunday, but the ticket doesn't, and neither mentions the alarms.

**3. A metric with 60 or more different readings to a timestamp has no baseline.**
- Input: `ms` is read every second from 05:00 to 07:00, on 7 Jan 2027 and the four Thursdays before,
  but its times are written to the minute, as a spreadsheet may save them. It's 20 plus the second,
  and from 06:20 on 7 Jan it's 5000 plus the second. Draw 06:00 to 07:00 on that day.
- Right: astray from 06:20, with Usual 49.5. A minute's value is the mean of its readings, and four
  weeks have one. That's the page if the seconds are written, and 59 readings a minute work too.
- Seen: "can’t be fully judged", with "no baseline" throughout, and no sign of the fault.

**4. Two inputs take a minute or more, where seconds would do.**
- A year of 100 hourly metrics (5 MB), in a week's shift, takes 33 s, or 163 s with `--weeks 52`.
  Read every minute, which is 60 times the data, they take 7.5 s and 28 s.
- A year of 100 metrics read every minute, in an 8-hour shift, takes 5 s, as README.md says. It takes
  14 s with 300 listed incidents of 20 minutes, and 68 s with 2,000.

### For the owner to decide
Each of these follows README.md or NOTES.md, but could hurt. All were seen.
- **Past holidays can hide an outage, as of today.** Traffic is about 500, and was 50 on Fri 25 Dec
  and Fri 1 Jan, both given as `--holiday`. Three hours at 0 on Fri 8 Jan "ran as usual" with
  `--weeks 4` or 5. They're astray with 6 or 8.
- **A holiday can change a spread hours away,** and not just beside it, as the second open question
  has it. A count is 0, but for one minute at 100 between 04:00 and 05:00, another minute each Sunday.
  Two hours at 50 from 19:00 on Thu 24 Dec are astray in an 18:00 to 06:00 shift, and "ran as usual"
  with `--holiday 2026-12-25`.
- **With `--weeks 4`, a lost Sunday lets one bad week hide a fault.** 3000 errors a minute "ran as
  usual" on Mon 28 Dec, in a shift from Saturday to Tuesday (the first open question). They do in a
  plain night shift too, from 01:00 to 02:00 on Easter Monday 2027 in London, since the clocks skip
  that hour the day before. Both are astray with `--weeks 5`.
- **A second `--watch` drops the first with no warning.** A disk at 95, whose limit in the first list
  is 90, "ran as usual". `--incidents` and `--holiday` add up when they're repeated.
- **An outage just as polling speeds up looks normal.** A feed is hourly, but every minute on weekdays
  from 06:00 to 18:00. It's silent on Monday from 06:01 to 07:25, and "ran as usual" with no gap.
- **An effect can still be listed above its cause.** `cause` rises from 0 to 20 at 05:20, and `effect`
  at 05:50. If `cause` has a blip of 100 each evening, at another minute each week, the 06:00 shift
  lists `effect` (05:50) and then `cause` (06:00, with no "by").
- **"back to usual" can mean only that the watch list overlooks it.** With `side` above, a latency of
  50 that spikes and then stays at 0 ends "back to usual".

## 2027-01-08, a second look, at f490010
This one left holidays aside. The code is the same, so the bugs above are still open. These were
tried on the built program, and were right:
- 200 drawn sets of ragged feeds with extreme values and watch lists, in four zones. None panicked or
  lost a row. Shuffled into two overlapping files, each gave the same page, but for one 0 shown as -0.
- Bad quotes, bare CRs, odd numbers and zones, and patterns with `[`, `?` or `\`.
- Six runs saving to one file at once, a failed run over an old page, and printing to a full disk.
- A year in the `time,metric,value` layout (2.5 GB), eight weeks of 5-second readings in reverse, and
  3,000 metrics with 3,000 patterns. Each took 16 s or less.
- In Chromium, long and right-to-left names, the widest figures and a header with seven holidays.

Below, readings are from 10 Nov 2026 on, one a minute, and the shift is 06:00 to 14:00 UTC on
Thu 7 Jan 2027, unless it says otherwise.

### Bugs, worst first
**5. If a poller's timing moves, healthy metrics all go astray together.**
- Input: `logins` is 500 from 09:00 to 17:00 each day, and otherwise 50. It's read every five minutes,
  at :00, :05 and so on. From noon on 6 Jan, as after a restart, it's read at :02, :07 and so on.
- Right: not astray, as without the restart. The pace is the same, no reading is lost, and each is
  just what's usual at its own time. Nobody measured 50 at 09:00.
- Seen: astray at 09:00, off scale, with Read 50 and Usual 500. Of 60 noisy metrics of that shape, all
  60 "went astray together", against 2 astray without the restart. So did all of 30 hourly ones that
  rise smoothly, read 24 minutes later than before. A feed that's read every minute is astray too if
  just its 09:00 reading is taken a second early. NOTES.md lets a reading stand, but doesn't mention
  the alarms. It looks like bug 2, but needs no holiday.

**6. A second export of the same readings makes gaps, and takes a fault off the astray list.**
- Input: `ms` is read every five minutes, at 7 seconds past. It's 100, but 5000 from 09:00 to 09:45 in
  the shift. A second file has the same readings with their times written to the minute, as a
  spreadsheet may save them. Give both files, and a watch list that sets `minutes` to 10.
- Right: astray from 09:00 with no gaps, which is the page from either file alone. Nothing is missing.
- Seen: "0 went astray". `ms` "can’t be fully judged", has 96 gaps and ends with "no reading". With no
  watch list, 20 minutes at 3.8 spreads are lost in the same way, even if the second file has only
  7 Jan. NOTES.md speaks only of a reading that's "repeated exactly".

**7. A week after the clocks go forward, one old bad spell hides a lasting fault.**
- Input: `errors` is 0 from 6 Mar 2027 on, with no reading lost. On London's clocks, it's 5000 from
  01:00 to 02:00 on Sun 14 Mar, which isn't listed, and 3000 from 01:10 to 01:50 on Sun 4 Apr. Draw it
  with `--from 2027-04-03T22:00 --to 2027-04-04T06:00 --zone Europe/London`.
- Right: astray from 01:10, by rule 6 in NOTES.md, since the file has four complete weeks.
- Seen: "1 ran as usual", with Peak +0.8, Read 3k and Usual 0. With readings from 1 Feb it's the same
  at `--weeks 4`, and right at 5 and 8. It's the Easter Monday case above, but with no holiday.

### For the owner to decide
Each of these follows README.md, NOTES.md or the rules of CSV, but could hurt. All were seen.
- **A total outage looks usual if half of the weeks ran 30% higher.** Traffic is 500 until 7 Dec and
  650 since, or is 650 every other week. Three hours at 0 "ran as usual" with the default `--weeks`,
  with Peak −2.6, Read 0 and Usual 575. Both are astray with `--weeks 7`.
- **Moving a job once hides faults all through the shift.** A count is 0, but for five minutes at 5000
  from 06:00, or from 07:00 since 7 Dec. Three hours at 3000 from 09:00 "ran as usual". They're astray
  with `--weeks 7`.
- **Ditto marks in a note drop a line with no warning.** In a watch list of `metric,high,note`, the
  lines `d2,90,"` and `d3,90,"` are read as one, and `d3`, which is always 95, "ran as usual". An
  incident is lost in the same way, though the header's count shows that.
- **One stray transaction outweighs an hour's outage.** `cause` is 0 until 09:00 and then about 100,
  and `effect` is always about 100. Both drop to 0 for an hour, at 11:00 and 11:05. With a lone 1 in
  `cause` at 06:30, they "went astray separately", and `cause` has From 06:30, Read 1 and Usual 0.
- **A fault across the handover can be on neither shift's list.** An hourly metric is 3.8 spreads high
  at 05:00 and 06:00. It "ran as usual" in the shifts that end and begin at 06:00, the first with "just
  moved". It's astray in a shift from 02:00.
- **Six minutes of fast polling spoil the next shift.** A five-minute feed was read every 10 seconds
  from 04:00 to 04:06. It "can’t be fully judged" from 06:01, and bug 6's fault, with that watch list,
  isn't listed as astray.
- **Stripes can cover a whole fault in a 12-hour shift.** A metric is over 900 spreads high for three
  hours, and loses every other reading meanwhile. It's listed as astray, but those hours show no red.
