// Makes up four weeks of a bank's hundred metrics, ending in an eventful shift, to try the tool on.
import math { tau }
import random
import zone

const shift_start = Moment.from_seconds(1_799_301_600)  // 2027-01-07T06:00Z, a Thursday
const shift_minutes = 8 * 60
const history_minutes = 29 * 24 * 60
const minutes_per_reading = 2

const systems: Str = """
  atm auth cards cheques core-db direct-debit fraud fx gateway hsm kyc ledger loans mobile
  payments san sms statements swift web
  """

// A measure's value when the bank is idle, what full load adds, and its noise as a share of that.
table Measure    | idle: F64 | busy: F64 | noise: F64 {
  requests_per_s | 60.0      | 900.0     | 0.05
  latency_ms     | 22.0      | 20.0      | 0.06
  errors_per_min | 3.0       | 9.0       | 0.12
  cpu_percent    | 12.0      | 30.0      | 0.04
  queue_depth    | 8.0       | 40.0      | 0.1
}

// From the minute `start` to `end`, a metric moves by `size` times its noise, taking `rise`
// minutes to get there and to come back.
table Fault         | metric: Str               | start: Int | end: Int | rise: Int | size: F64 {
  overrun           | "statements.cpu_percent"  | -90        | 55       | 20        | 13.0
  backlog           | "statements.queue_depth"  | -70        | 70       | 45        | 10.0
  slow_disks        | "san.latency_ms"          | 130        | 215      | 8         | 19.0
  disk_queue        | "san.queue_depth"         | 134        | 218      | 14        | 14.0
  slow_database     | "core-db.latency_ms"      | 138        | 226      | 16        | 16.0
  idle_database     | "core-db.cpu_percent"     | 142        | 220      | 10        | -8.0
  ledger_queue      | "ledger.queue_depth"      | 140        | 262      | 50        | 15.0
  slow_payments     | "payments.latency_ms"     | 150        | 238      | 20        | 11.0
  failed_payments   | "payments.errors_per_min" | 158        | 228      | 18        | 12.0
  fewer_customers   | "mobile.requests_per_s"   | 160        | 245      | 28        | -11.0
  rates_burst       | "fx.requests_per_s"       | 278        | 296      | 5         | 14.0
  leak              | "fraud.latency_ms"        | 230        | 900      | 280       | 12.0
  failed_signing    | "hsm.errors_per_min"      | 404        | 900      | 5         | 22.0
  slow_cards        | "cards.latency_ms"        | 408        | 900      | 14        | 12.0
  declined_cards    | "cards.errors_per_min"    | 412        | 900      | 30        | 15.0
  fewer_withdrawals | "atm.requests_per_s"      | 416        | 900      | 40        | -14.0
}

// A metric has no readings from the minute `start` to `end`.
table Silence | metric: Str          | start: Int       | end: Int {
  new_metric  | "kyc.queue_depth"    | -history_minutes | -3000
  restart     | "swift.cpu_percent"  | 84               | 118
  overloaded  | "san.queue_depth"    | 170              | 184
  dead_agent  | "sms.requests_per_s" | 352              | 900
}

// The storage was just as slow a week earlier, which is the incident that's listed.
const last_week = -7 * 24 * 60
const incident_start = last_week + 125
const incident_end = last_week + 265

pub fn incidents() -> Text {
  "start,end,note\n{stamp(incident_start)},{stamp(incident_end)},slow storage\n"
}

pub const watch: Str = """
  metric,side,margin,minutes,low,high,note
  *.latency_ms,above,,10,,,latencies are jumpy and faster is fine
  cards.latency_ms,,,none,,,but any spike matters here
  *.errors_per_min,above,2,,,,a couple more errors are no matter
  *.cpu_percent,above,,,,95,an idle processor is no fault
  fx.requests_per_s,below,,,,,bursts come with the markets
  *.requests_per_s,,,,10,,every system always has some traffic
  fraud.latency_ms,,,,,35,any slower and card payments time out

  """

data Source { name: Text, measure: Measure, size: F64, wobble: F64 = 0.0 }

pub fn readings() -> Text {
  var rng = random.new(7), sources = List<Source>()
  for system in systems.words() {
    for measure in Measure.all {
      sources.push(Source { name: "{system}.{measure.name}", measure, size: 0.5 + rng.float() })
    }
  }

  var text = "time,{sources.map(source => source.name).join(",")}\n"
  for minute in -history_minutes..shift_minutes by minutes_per_reading {
    text.add(stamp(minute))
    load = load_at(minute)
    for edit source in sources {
      source.wobble = 0.3 * source.wobble + 0.95 * rng.normal()
      text.add(
        if is_silent(source.name, minute) {
          ","
        } else {
          ",{source.value(minute, load).to_fixed(2)}"
        }
      )
    }

    text.add("\n")
  }

  text
}

fn Source.value(self, minute: Int, load: F64) -> F64 {
  is_last_weeks_incident = incident_start <= minute <= incident_end
  push = disturbance(@name, if is_last_weeks_incident { minute - last_week } else { minute })
  @size * (@measure.idle + @measure.busy * load) * (1.0 + @measure.noise * (@wobble + push))
}

// From 0 to 1. It peaks at one in the afternoon, and is lower at weekends.
fn load_at(minute: Int) -> F64 {
  days_since_monday = F64((minute + (3 * 24 + 6) * 60).floor_mod(7 * 24 * 60)) / (24.0 * 60.0)
  daylight = (0.5 + 0.5 * (tau * (days_since_monday - 13.0 / 24.0)).cos()).powi(3)
  if days_since_monday < 5.0 { daylight } else { 0.4 * daylight }
}

fn disturbance(name: Str, minute: Int) -> F64 {
  fault = Fault.all.first_where(fault => fault.start <= minute < fault.end and fault.metric == name)
    else return 0.0
  fault.size * F64(min(min(minute - fault.start, fault.end - minute), fault.rise)) / F64(fault.rise)
}

fn is_silent(name: Str, minute: Int) -> Bool {
  Silence.all.any(silence => silence.start <= minute < silence.end and silence.metric == name)
}

fn stamp(minute: Int) -> Text { zone.format("%Y-%m-%dT%H:%MZ", shift_start + 1m * minute) }
