// Finds when a metric was astray. A hundred metrics cross any threshold now and then by chance, so
// a departure has to last, be large or pass a limit.
import ./series { Interval }
import ./watches { LastingMinutes, Verdict, spike_beyond }

const fewest_minutes = 5

// A burst carries on through a dip this long, and an episode through a lull between bursts.
const dip_minutes = 2
const lull_minutes = 15

// It runs from the minute `start` up to `end`. Its weight is the sum of its minutes' weights.
pub data Episode { start: Size, end: Size, weight: Size } where start < end

spec fn counts(verdicts: [Verdict], at: Int) -> Bool {
  0 <= at < verdicts.size and verdicts[at] is :departed(_) | :past(_, _)
}

// That minute makes an episode by itself.
spec fn is_enough(verdicts: [Verdict], at: Int, lasting: LastingMinutes?) -> Bool {
  0 <= at < verdicts.size and match verdicts[at] {
    :past(_, _) => true
    :departed(size) => size > 600 and lasting is none
    :unknown | :calm => false
  }
}

// It begins in a minute that counts, after one that doesn't, and its last minute counts too.
pub spec fn is_borne_out(episode: Episode, verdicts: [Verdict]) -> Bool {
  counts(verdicts, episode.start)
    and not counts(verdicts, episode.start - 1)
    and counts(verdicts, episode.end - 1)
}

spec fn covers(found: [Episode], from: Int, to: Int) -> Bool {
  any episode in found { episode.start <= from and to <= episode.end }
}

// Every minute from `from` up to `to` counts.
spec fn is_run(verdicts: [Verdict], from: Int, to: Int) -> Bool {
  from < to and every minute in from..to { counts(verdicts, minute) }
}

// The episodes in a row's minutes, in order of time. `paces` has each minute's time between
// readings. If `lasting` is given, a departure has to last that long, however large it is.
pub fn find(
  verdicts: [Verdict],
  paces: [Interval],
  lasting: LastingMinutes? = none,
) -> List<Episode> {
  require paces.size == verdicts.size

  claim every episode in result { is_borne_out(episode, verdicts) }

  // No spike is missed, and nor is a departure that lasts.
  claim every minute in 0..verdicts.size {
    if is_enough(verdicts, minute, lasting) { covers(result, minute, minute + 1) }
  }

  claim every from in 0..verdicts.size {
    every to in from + (lasting else 5)..=verdicts.size {
      if is_run(verdicts, from, to) and 1m * (to - from) > paces[from] * 3 / 2 {
        covers(result, from, to)
      }
    }
  }

  var found = List<Episode>()
  all = bursts(verdicts, paces)
  for i, burst in all {
    invariant every done in all[..i] {
      every minute in done {
        if is_enough(verdicts, minute, lasting) { covers(found, minute, minute + 1) }
      }
    }

    invariant every done in all[..i] {
      every minute in done {
        if done.size >= (lasting else 5) and 1m * done.size > paces[minute] * 3 / 2 {
          covers(found, done[0], done[done.size - 1] + 1)
        }
      }
    }

    is_urgent = burst.any(minute => counts_at_once(verdicts[minute], lasting))
    if not is_urgent and not has_lasted(burst, paces, lasting else fewest_minutes) { continue }

    weight = burst.sum(minute => verdicts[minute].weight())
    var episode = Episode { start: burst[0], end: burst[burst.size - 1] + 1, weight }
    if found.last() is some(last) and is_lull(verdicts[last.end..episode.start]) {
      episode = Episode { ..episode, start: last.start, weight: last.weight + episode.weight }
      _ = found.pop()
    }

    found.push(episode)
  }

  found
}

// Whether the minute is in the episode, or follows it after no more than a lull.
pub fn Episode.reaches(self, minute: Size, verdicts: [Verdict]) -> Bool {
  @start <= minute and (minute < @end or is_lull(verdicts[@end..minute]))
}

fn is_lull(verdicts: [Verdict]) -> Bool { calm_minutes(verdicts) <= lull_minutes }

spec fn is_burst(minutes: [Size], verdicts: [Verdict]) -> Bool {
  minutes.size > 0 and not counts(verdicts, minutes[0] - 1) and every minute in minutes {
    counts(verdicts, minute) and minutes[0] <= minute <= minutes[minutes.size - 1]
  }
}

spec fn holds_run(burst: [Size], from: Int, to: Int) -> Bool {
  0 < to - from <= burst.size and burst.has(from) and to - 1 <= burst[burst.size - 1]
}

// The minutes that count, split wherever the calm ones between them are more than a dip.
fn bursts(verdicts: [Verdict], paces: [Interval]) -> List<List<Size>> {
  require paces.size == verdicts.size

  claim every burst in result { is_burst(burst, verdicts) }
  claim every at in 0..verdicts.size {
    if counts(verdicts, at) {
      any burst in result { burst.has(at) }
    }
  }

  claim every from in 0..verdicts.size {
    every to in 0..=verdicts.size {
      if is_run(verdicts, from, to) {
        any burst in result { holds_run(burst, from, to) }
      }
    }
  }

  var found = List<List<Size>>(), latest = 0
  for minute, verdict in verdicts {
    invariant every burst in found {
      is_burst(burst, verdicts) and burst[burst.size - 1] <= latest
    }

    // A run that has lasted until now is all in the latest burst.
    invariant every from in 0..minute {
      if is_run(verdicts, from, minute) {
        found.last() is some(burst) and holds_run(burst, from, minute)
      }
    }

    if not verdict.counts() { continue }
    longest_dip = max(dip_minutes, paces[latest] / 1m)
    if found.is_empty() or calm_minutes(verdicts[latest..minute]) > longest_dip { found.push([]) }
    found[found.size - 1].push(minute)
    latest = minute
  }

  found
}

// One reading of a slow metric can fill many minutes, so lasting also means outlasting that.
fn has_lasted(burst: [Size], paces: [Interval], minutes: LastingMinutes) -> Bool {
  burst.size >= minutes
    and burst.any(minute => 1m * burst.size > series.longest_wait(paces[minute]))
}

fn counts_at_once(verdict: Verdict, lasting: LastingMinutes?) -> Bool {
  verdict is :past(_, _) or (lasting is none and verdict.weight() > spike_beyond)
}

// A minute with no data isn't calm, since it's no sign that the metric has recovered.
fn calm_minutes(verdicts: [Verdict]) -> Int { verdicts.count(verdict => verdict is :calm) }
