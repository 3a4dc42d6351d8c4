#!/bin/sh
# Draws the sample's hundred metrics with the built program, and looks for what was planted there.
set -eu

"$PROGRAM" sample readings > readings.csv
"$PROGRAM" sample incidents > incidents.csv

draw() { "$PROGRAM" draw "$@" --incidents incidents.csv; }
draw_shift() { draw "$@" --from 2027-01-07T06:00 --to 2027-01-07T14:00; }
texts() { grep -oE "class='($1)'[^>]*>[^<]*" "$2" | cut -d '>' -f 2; }

draw_shift readings.csv -o page.svg

# The planted faults are found, and no others, and each group begins with its cause.
cat > expected <<'END'
2 went astray together
statements.cpu_percent
statements.queue_depth
8 went astray together
san.latency_ms
san.queue_depth
core-db.latency_ms
core-db.cpu_percent
ledger.queue_depth
payments.latency_ms
payments.errors_per_min
mobile.requests_per_s
2 went astray separately
fx.requests_per_s
fraud.latency_ms
4 went astray together
hsm.errors_per_min
cards.latency_ms
cards.errors_per_min
atm.requests_per_s
3 can’t be fully judged
kyc.queue_depth
swift.cpu_percent
sms.requests_per_s
81 ran as usual
END
texts 'heading|name' page.svg | sed '/ran as usual/q' | diff expected -

# The watch list excuses two of those, and the leak ends over its limit.
"$PROGRAM" sample watch > watch.csv
draw_shift readings.csv --watch watch.csv -o watched.svg 2> warnings
[ ! -s warnings ]
cat > expected <<'END'
2 excused by the watch list
core-db.cpu_percent
fx.requests_per_s
81 ran as usual
END
texts 'heading|name' watched.svg | grep -A 3 excused | diff expected -
texts alert watched.svg | grep -qx 'over limit'

# Each metric appears once, here and in the longest shift that's allowed.
head -n 1 readings.csv | cut -d , -f 2- | tr , '\n' | sort > names
[ "$(wc -l < names)" -eq 100 ]
texts name page.svg | sort | diff names -
draw readings.csv --from 2026-12-31T14:00 --to 2027-01-07T14:00 > week.svg
texts name week.svg | sort | diff names -
draw readings.csv --from 2026-12-31T14:00 --to 2027-01-07T14:00 --watch watch.csv > week.svg
texts name week.svg | sort | diff names -

# A year's holidays change nothing if the shift meets none, and the longest shift names its own.
holidays=$(printf -- '--holiday %s ' 2027-03-26 2027-01-04 2027-01-01 2026-12-28 2026-12-25)
draw_shift readings.csv $holidays | cmp page.svg -
draw readings.csv --from 2026-12-31T14:00 --to 2027-01-07T14:00 $holidays > week.svg
texts name week.svg | sort | diff names -
texts plain week.svg | grep -qx 'Judged as a Sunday: Fri 1 Jan, Mon 4 Jan'

# Nonsense during the listed incident doesn't change a byte of the page.
awk -F , -v OFS=, '
  $1 >= "2026-12-31T08:05Z" && $1 <= "2026-12-31T10:25Z" { for (i = 2; i <= NF; i++) $i = -1e6 }
  { print }
' readings.csv > spoiled.csv
grep -q ,-1000000, spoiled.csv
draw_shift spoiled.csv | cmp page.svg -

# Nor does the order of the readings.
{ head -n 1 readings.csv; tail -n +2 readings.csv | sort -r; } > backward.csv
draw_shift backward.csv | cmp page.svg -
