// Repairs the tachometer's pulses, so that there's exactly one for each turn.

import ./beat

// A pulse is `trusted` if it was measured, and the turns on both sides of it kept a steady beat.
// Any other measured one is `doubtful`, and `filled_in` stands for one that was missed. Those two
// keep the count of turns, but no turn that touches one is averaged.
pub type PulseKind = filled_in | doubtful | trusted

pub data Pulse { time: F64, kind: PulseKind }

// It takes more steady turns to start a count than to resume one whose speed is known.
const turns_to_start = 8
const turns_to_resume = 4

// The most turns that are counted with no pulse to mark them. Over a longer gap, a dip in speed
// could hide a whole turn. A lone pulse doesn't show the speed after its gap, so it allows fewer.
const max_gap = 8
const max_gap_to_lone_pulse = 3

// A count is given up once the pulses have failed to confirm it for this many turns.
const max_turns_in_doubt = 32

// One pulse for each turn, of which the last is at position `end` among the measured times.
data Stretch { pulses: List<Pulse>, end: Size }

// Whether every pulse either was measured, or says that it was filled in.
pub spec fn are_honest(pulses: [Pulse], times: [F64]) -> Bool {
  every pulse in pulses {
    pulse.kind is :filled_in or any time in times { identical(time, pulse.time) }
  }
}

// Returns one pulse for each turn of a stretch whose turns can all be counted.
//
// Once the count is lost, nothing says where the other shafts' teeth are, so stretches can't be
// combined. This returns the one that has the most trusted time.
pub fn repair(times: [F64]) -> List<Pulse> {
  // **Only trustworthy turns.** A time that was guessed is never passed off as a measured one.
  claim are_honest(result, times)

  var best = List<Pulse>(), best_time = 0.0, first: Size = 0
  while first < times.size {
    second = beat.pick_up(times, first, turns_to_start) else {
      first += 1
      continue
    }

    stretch = count_from(times, first, second)
    first = stretch.end
    time = trusted_time(stretch.pulses)
    if time > best_time { (best, best_time) = (stretch.pulses, time) }
  }

  best
}

fn trusted_time(pulses: [Pulse]) -> F64 {
  var total = 0.0
  for i in 1..pulses.size {
    (start, end) = (pulses[i - 1], pulses[i])
    if start.kind is :trusted and end.kind is :trusted { total += end.time - start.time }
  }

  total
}

// Counts turns from the one between `first` and `second`, until the count is lost.
fn count_from(times: [F64], first: Size, second: Size) -> Stretch {
  claim are_honest(result.pulses, times)

  var stretch = Stretch { pulses: [Pulse { time: times[first], kind: :doubtful }], end: first }
  var next = second
  loop {
    run = beat.follow(times, stretch.end, next, times.size)
    for at in run[1..] {
      period = times[at] - times[stretch.end]
      is_overtaken = begins_faster_beat(times, at, period)
      is_last = is_overtaken or at == run[run.size - 1]
      stretch.advance(times, at, 1, if is_last { :doubtful } else { :trusted })
      if is_overtaken { return stretch }
    }

    period = times[stretch.end] - times[run[run.size - 2]]
    (gap, resumed) = cross_gap(times, stretch.end, period) else return stretch
    stretch.pulses.extend(gap.pulses)
    (stretch.end, next) = (gap.end, resumed)
  }
}

// A count that began while every second pulse was being missed would drop half of the real ones
// from then on. This detects the real ones' return.
fn begins_faster_beat(times: [F64], at: Size, period: F64) -> Bool {
  times.get(at + 1) is some(next)
    and next - times[at] < 0.75 * period
    and beat.pick_up(times, at, max_turns_in_doubt) is some(second)
    and times[second] - times[at] < 0.75 * period
}

// Counts the turns after `from`, where a beat of `period` stopped. Returns their pulses, up to the
// one where the beat resumes, and the position of the pulse after that. Returns none if the count
// is in doubt.
fn cross_gap(times: [F64], from: Size, period: F64) -> (Stretch, Size)? {
  claim if result is some((crossed, _)) { are_honest(crossed.pulses, times) }

  var gap = Stretch { pulses: [], end: from }
  for at in from + 1..times.size {
    elapsed = times[at] - times[gap.end]
    if elapsed > F64(max_gap + 1) * period or gap.pulses.size > max_turns_in_doubt { break }

    if beat.pick_up(times, at, turns_to_resume) is some(next)
        and count_turns(elapsed, period, times[next] - times[at]) is some(turns) {
      gap.advance(times, at, turns, :doubtful)

      // Small errors at each lone pulse could add up to a turn, so the total has to fit too.
      mean_period = (period + times[next] - times[at]) / 2.0
      total = ((times[at] - times[from]) / mean_period).round()
      return if total == F64(gap.pulses.size) { (gap, next) } else { none }
    }

    // In a burst of noise some pulse always fits, so one only counts if it stands alone.
    if beat.has_only_echoes(times, gap.end, at, period)
        and count_turns(elapsed, period, period) is some(turns)
        and turns <= max_gap_to_lone_pulse {
      gap.advance(times, at, turns, :doubtful)
    }
  }

  none
}

// Returns how many turns took `elapsed`, if the periods before and after them agree on that.
fn count_turns(elapsed: F64, before: F64, after: F64) -> Int? {
  turns = elapsed / ((before + after) / 2.0)
  whole = turns.round()
  is_agreed = (elapsed / before).round() == whole and (elapsed / after).round() == whole
  if not (is_agreed and 0.8 <= after / before <= 1.25 and (turns - whole).abs() <= 0.1) {
    return none
  }

  whole.to_int(1, max_gap)
}

// Adds the measured pulse `at`, which is `turns` after the end, and fills in those between.
fn Stretch.advance(edit self, times: [F64], at: Size, turns: Int, kind: PulseKind) {
  claim if are_honest(old @pulses, times) { are_honest(@pulses, times) }

  period = (times[at] - times[@end]) / F64(turns)
  for turn in 1..turns {
    @pulses.push(Pulse { time: times[@end] + F64(turn) * period, kind: :filled_in })
  }

  @pulses.push(Pulse { time: times[at], kind })
  @end = at
}
