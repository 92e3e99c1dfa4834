// Repairs the tachometer's pulses, so that there's exactly one for each turn.

import ./beat { is_in_order, is_steady, is_turn }

// A pulse is `trusted` if it was measured, and the turns on both sides of it kept a steady beat.
// Any other measured one is `doubtful`, and `filled_in` stands for one that was missed. Those two
// keep the count of turns, but no turn that touches one is averaged.
pub type PulseKind = filled_in | doubtful | trusted

pub data Pulse { time: F64, kind: PulseKind }

// It takes more steady turns to start a count than to resume one whose speed is known.
const turns_to_start = 8
const turns_to_resume = 4

// The most turns that are counted with no pulse to mark them. Over a longer gap, a dip in speed
// could hide a whole turn. A lone pulse doesn't show the speed after its gap, so it allows fewer.
const max_gap = 8
const max_gap_to_lone_pulse = 3

// A count is given up once the pulses have failed to confirm it for this many turns.
const max_turns_in_doubt = 32

// One pulse for each turn, of which the last is at position `end` among the measured times.
data Stretch { pulses: List<Pulse>, end: Size }

// Whether the pulses can be taken at their word, by all three of the rules below.
pub spec fn are_honest(pulses: [Pulse], times: [F64]) -> Bool {
  are_measured(pulses, times) and are_rising(pulses) and is_trust_earned(pulses)
}

// Whether every pulse either was measured, or says that it was filled in.
pub spec fn are_measured(pulses: [Pulse], times: [F64]) -> Bool {
  every pulse in pulses {
    pulse.kind is :filled_in or any time in times { identical(time, pulse.time) }
  }
}

// Whether no pulse repeats or goes backward.
pub spec fn are_rising(pulses: [Pulse]) -> Bool {
  every i in 1..pulses.size { pulses[i - 1].time < pulses[i].time }
}

pub spec fn is_trust_earned(pulses: [Pulse]) -> Bool {
  every i, pulse in pulses {
    if pulse.kind is :trusted { has_steady_sides(pulses, i) }
  }
}

// Whether a pulse has a measured one on each side, and the two turns between them are steady.
pub spec fn has_steady_sides(pulses: [Pulse], i: Int) -> Bool {
  0 < i < pulses.size - 1
    and pulses[i - 1].kind is not :filled_in
    and pulses[i + 1].kind is not :filled_in
    and is_steady(pulses[i - 1].time, pulses[i].time, pulses[i + 1].time)
}

// Returns one pulse for each turn of a stretch whose turns can all be counted.
//
// Once the count is lost, nothing says where the other shafts' teeth are, so stretches can't be
// combined. This returns the one that has the most trusted time.
pub fn repair(times: [F64]) -> List<Pulse> {
  proved require is_in_order(times)

  // **Only trustworthy turns.** A time that was guessed is never passed off as a measured one, and
  // is never next to a trusted one.
  claim are_honest(result, times)
  claim never panics
  claim terminates

  var best = List<Pulse>(), best_time = 0.0, first: Size = 0
  while first < times.size {
    decreases times.size - first

    second = beat.pick_up(times, first, turns_to_start) else {
      first += 1
      continue
    }

    stretch = count_from(times, first, second)
    first = stretch.end
    time = trusted_time(stretch.pulses)
    if time > best_time { (best, best_time) = (stretch.pulses, time) }
  }

  best
}

fn trusted_time(pulses: [Pulse]) -> F64 {
  var total = 0.0
  for i in 1..pulses.size {
    (start, end) = (pulses[i - 1], pulses[i])
    if start.kind is :trusted and end.kind is :trusted { total += end.time - start.time }
  }

  total
}

// Counts turns from the one between `first` and `second`, until the count is lost.
fn count_from(times: [F64], first: Size, second: Size) -> Stretch {
  proved require is_in_order(times) and is_turn(times, first, second)
  claim are_honest(result.pulses, times)
  claim first < result.end < times.size

  var stretch = Stretch { pulses: [Pulse { time: times[first], kind: :doubtful }], end: first }
  var next = second
  loop {
    // The last pulse can't be trusted until a steady turn follows it.
    invariant stretch.ends_in_doubt(times) and are_honest(stretch.pulses, times)
    decreases times.size - stretch.end

    streak = follow_until_overtaken(times, stretch.end, next)
    stretch.add_streak(times, streak)
    previous = streak[streak.size - 2]
    if is_overtaken(times, previous, stretch.end) { return stretch }

    (gap, resumed) = cross_gap(times, previous, stretch.end) else return stretch
    stretch.pulses.extend(gap.pulses)
    (stretch.end, next) = (gap.end, resumed)
  }
}

// Whether the last pulse is the measured one at `end`, and isn't trusted.
spec fn Stretch.ends_in_doubt(self, times: [F64]) -> Bool {
  @end < times.size
    and @pulses.size > 0
    and identical(@pulses[@pulses.size - 1], Pulse { time: times[@end], kind: :doubtful })
}

// Adds a steady streak that begins at the end.
fn Stretch.add_streak(edit self, times: [F64], streak: [Size]) {
  proved require is_in_order(times) and beat.is_steady_streak(streak, times)
  proved require streak.size >= 2 and streak[0] == @end
  proved require @ends_in_doubt(times) and are_honest(@pulses, times)
  claim @ends_in_doubt(times) and are_honest(@pulses, times)
  claim @end > old @end
  claim @end == streak[streak.size - 1]

  spec start = @pulses.size - 1
  for i in 1..streak.size {
    invariant @end == streak[i - 1] and @end >= old @end and (i == 1 or @end > old @end)
    invariant are_measured(@pulses, times) and are_rising(@pulses)
    invariant identical(@pulses[start + i - 1].time, times[@end])
    invariant @pulses[start + i - 1].kind
      == if i == 1 or i == streak.size { :doubtful } else { :trusted }
    invariant if i > 1 {
      identical(@pulses[start + i - 2].time, times[streak[i - 2]])
        and @pulses[start + i - 2].kind is not :filled_in
    }

    invariant every k in 0..start + i - 1 {
      if @pulses[k].kind is :trusted { has_steady_sides(@pulses, k) }
    }

    at = streak[i]
    is_last = i == streak.size - 1
    @pulses.push(Pulse { time: times[at], kind: if is_last { :doubtful } else { :trusted } })
    @end = at
  }
}

// Follows a beat until it stops or is overtaken. It looks ahead in steps that double, so that a
// short streak never costs a pass over the rest of the recording.
fn follow_until_overtaken(times: [F64], first: Size, second: Size) -> List<Size> {
  proved require is_in_order(times) and is_turn(times, first, second)
  claim result.size >= 2 and result[0] == first and beat.is_steady_streak(result, times)

  var max_turns: Size = turns_to_start
  loop {
    decreases max(times.size - max_turns, 0)

    streak = beat.follow(times, first, second, max_turns)
    for i in 1..streak.size {
      if is_overtaken(times, streak[i - 1], streak[i]) { return streak[..=i] }
    }

    if streak.size <= max_turns or max_turns >= times.size { return streak }
    max_turns = min(2 * max_turns, times.size)
  }
}

// A count that began while every second pulse was being missed would drop half of the real ones
// from then on. This detects the real ones' return, as a faster beat that begins with `at`.
fn is_overtaken(times: [F64], previous: Size, at: Size) -> Bool {
  proved require is_in_order(times) and previous < at < times.size

  period = times[at] - times[previous]
  times.get(at + 1) is some(next)
    and next - times[at] < 0.75 * period
    and beat.pick_up(times, at, max_turns_in_doubt) is some(second)
    and times[second] - times[at] < 0.75 * period
}

// Counts the turns after the one from `previous` to `from`, where the beat stopped. Returns their
// pulses, up to the one where the beat resumes, and the position of the pulse after that. Returns
// none if the count is in doubt.
fn cross_gap(times: [F64], previous: Size, from: Size) -> (Stretch, Size)? {
  proved require is_in_order(times) and is_turn(times, previous, from)
  claim if result is some((crossed, resumed)) {
    are_untrusted(crossed.pulses, times)
      and are_rising(crossed.pulses)
      and crossed.ends_in_doubt(times)
      and times[from] < crossed.pulses[0].time
      and from < crossed.end
      and is_turn(times, crossed.end, resumed)
  }

  // Doubles that go on through the gap look just like the real beat, only early or late.
  doubles = beat.Side.all.flat_map(side => {
    beat.follow_doubles(times, previous, from, side, max_turns_in_doubt + max_gap + 1)
  })

  period = times[from] - times[previous]
  var gap = Stretch { pulses: [], end: from }
  for at in from + 1..times.size {
    elapsed = times[at] - times[gap.end]
    if elapsed > F64(max_gap + 1) * period or gap.pulses.size > max_turns_in_doubt { break }

    if not doubles.has(at)
        and beat.pick_up(times, at, turns_to_resume) is some(next)
        and count_turns(elapsed, period, times[next] - times[at]) is some(turns) {
      gap.advance(times, at, turns)

      // Small errors at each lone pulse could add up to a turn, so the total has to fit too.
      mean_period = (period + times[next] - times[at]) / 2.0
      total = ((times[at] - times[from]) / mean_period).round()
      if total != F64(gap.pulses.size) or not rise_from(times[from], gap.pulses) { return none }
      return (gap, next)
    }

    // In a burst of noise some pulse always fits, so one only counts if it stands alone.
    if beat.has_only_bounces(times, gap.end, at, period)
        and count_turns(elapsed, period, period) is some(turns)
        and turns <= max_gap_to_lone_pulse {
      gap.advance(times, at, turns)
    }
  }

  none
}

spec fn are_untrusted(pulses: [Pulse], times: [F64]) -> Bool {
  are_measured(pulses, times) and every pulse in pulses { pulse.kind is not :trusted }
}

// A time that's filled in is rounded, so it could fall on its neighbor if the two were very close.
fn rise_from(start: F64, pulses: [Pulse]) -> Bool {
  every i in 0..pulses.size {
    pulses[i].time > if i == 0 { start } else { pulses[i - 1].time }
  }
}

// Returns how many turns took `elapsed`, if the periods before and after them agree on that.
fn count_turns(elapsed: F64, before: F64, after: F64) -> Int? {
  turns = elapsed / ((before + after) / 2.0)
  whole = turns.round()
  is_agreed = (elapsed / before).round() == whole and (elapsed / after).round() == whole
  if not (is_agreed and 0.8 <= after / before <= 1.25 and (turns - whole).abs() <= 0.1) {
    return none
  }

  whole.to_int(1, max_gap)
}

// Adds the doubtful pulse `at`, which is `turns` after the end, and fills in those between.
fn Stretch.advance(edit self, times: [F64], at: Size, turns: Int) {
  proved require @end < at < times.size and are_untrusted(@pulses, times)
  claim @end == at and @ends_in_doubt(times) and are_untrusted(@pulses, times)

  period = (times[at] - times[@end]) / F64(turns)
  for turn in 1..turns {
    @pulses.push(Pulse { time: times[@end] + F64(turn) * period, kind: :filled_in })
  }

  @pulses.push(Pulse { time: times[at], kind: :doubtful })
  @end = at
}
