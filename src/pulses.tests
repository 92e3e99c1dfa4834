import random

fn steady(from: Int, to: Int) -> List<F64> { List.filled_by(to - from, i => F64(from + i)) }

// Draws each pulse as | if it's trusted, ? if it's doubtful and . if it's filled in.
fn drawn(pulses: [Pulse]) -> Text {
  var marks = ""
  for pulse in pulses {
    marks.push(match pulse.kind {
      :trusted => '|'
      :doubtful => '?'
      :filled_in => '.'
    })
  }

  marks
}

fn repaired_times(times: [F64]) -> List<F64> { repair(times).map(pulse => pulse.time) }

test "missed pulses are filled in, and aren't trusted" {
  missed = each(1..8)
  times = steady(0, 10) + steady(10 + missed, 15 + missed)
  expect repaired_times(times) == steady(0, 15 + missed)
  expect drawn(repair(times)) == "?||||||||?{".".repeat(missed)}?|||?"
}

test "a pulse that's out of place keeps the count, and isn't trusted" {
  expect drawn(repair(steady(0, 10) + [each(9.95, 10.05)] + steady(11, 16))) == "?||||||||???|||?"
}

test "a turn in which the shaft lurched isn't trusted" {
  late = steady(10, 15).map(time => time + 0.05)
  expect drawn(repair(steady(0, 10) + late)) == "?||||||||??|||?"
}

test "an extra pulse near where a real one was missed isn't trusted" {
  times = steady(0, 10) + [each(10.985, 11.015)] + steady(12, 16)
  expect drawn(repair(times)) == "?||||||||?.?|||?"
}

test "lone pulses carry the count through a bad patch" {
  times = steady(0, 10) + [11.0, 14.0, 15.0, 18.0] + steady(20, 25)
  expect drawn(repair(times)) == "?||||||||?.?..??..?.?|||?"
}

test "a lone pulse only carries the count over three turns" {
  expect repair(steady(0, 20) + [22.0, 25.0] + steady(30, 40)).size == 40
  expect repair(steady(0, 20) + [23.0, 27.0] + steady(30, 40)).size == 20
}

test "the count is lost after 32 turns with no steady streak" {
  // After turn 19, two pulses in every four are missed. Turn 51 is the 32nd in doubt.
  (resumed, counted) = each((54, 64), (58, 20))
  patchy = List.filled_by(resumed - 20, i => 20 + i).filter(turn => turn % 4 >= 2)
  times = steady(0, 20) + patchy.map(turn => F64(turn)) + steady(resumed, resumed + 10)
  expect repair(times).size == counted
}

test "a pulse that's always doubled a third of a turn later gives no count" {
  doubles = steady(0, 30).map(time => time + 1.0 / 3.0)
  expect repair((steady(0, 30) + doubles).sorted()).is_empty()
}

test "a bounce of every pulse is dropped, even where the real one is missed" {
  delay = each(0.0, 0.005, 0.03, 0.08, 0.2)
  times = (steady(0, 15) + steady(16, 30) + steady(0, 30).map(time => time + delay)).sorted()
  pulses = repair(times)
  expect pulses.size == 30
  for turn, pulse in pulses {
    if turn != 15 { expect pulse.time == F64(turn) }
  }

  expect (pulses[15].kind is :trusted) == (delay < 0.01)
}

test "the longer side is kept when a gap is too long to count" {
  expect repaired_times(steady(0, 20) + steady(28, 40)) == steady(0, 20)
  expect repaired_times(steady(0, 12) + steady(20, 40)) == steady(20, 40)
}

test "a stretch is chosen by its trusted time, and not by its length" {
  gappy = steady(0, 10) + steady(17, 22) + steady(29, 34)
  expect repair(gappy).size == 34
  expect repaired_times(gappy + steady(50, 70)) == steady(50, 70)
}

test "a gap that isn't a whole number of turns loses the count" {
  expect repaired_times(steady(0, 20) + steady(22, 35).map(time => time + 0.4)) == steady(0, 20)
}

test "a gap across which the speed changed too much loses the count" {
  (turns, period) = each((2.0, 1.3), (8.0, 1.2))
  resumed = 19.0 + turns * (1.0 + period) / 2.0
  slower = steady(0, 10).map(turn => resumed + turn * period)
  expect repaired_times(steady(0, 20) + slower) == steady(0, 20)
}

test "a count can start with seven bounces of each pulse, but not eight" {
  // With eight, the only beat that's found is inside one burst, which is far too short to test.
  (bounces, counted) = each((7, 20), (8, 9))
  times =
    steady(0, 20).flat_map(time => steady(0, 1 + bounces).map(bounce => time + 0.025 * bounce))
  expect repair(times).size == counted
}

test "a start at half or twice the real rate doesn't set the count" {
  period = each(2.0, 0.5)
  start = steady(-12, 0).map(time => time * period)
  expect repaired_times(start + steady(0, 100)) == steady(0, 100)
}

test "too few pulses give no count" { expect repair(steady(0, each(0..9))).is_empty() }

test "noise gives no count" (seed: u32) {
  var rng = random.new(seed)
  expect repair(List.filled_by(300, _ => rng.float()).sorted()).is_empty()
}

// The time of a pulse from an engine whose speed wanders by 15% each way.
fn wandering_time(turn: Int) -> F64 { F64(turn) + 2.0 * (F64(turn) * 0.075).sin() }

// Up to a fifth of the pulses are missed, as many are added, and for a while there's only noise.
fn damaged_times(seed: Int) -> List<F64> {
  var rng = random.new(seed), times = List<F64>()
  (miss_rate, extra_rate) = (0.2 * rng.float(), 0.2 * rng.float())
  (burst_start, burst_size) = (rng.between(20, 300), rng.below(15))
  for turn in 0..300 {
    time = wandering_time(turn)
    if turn < 10 {
      times.push(time)
    } else if burst_start <= turn < burst_start + burst_size {
      for _ in 0..rng.below(4) { times.push(time + rng.float()) }
    } else {
      if not rng.chance(miss_rate) { times.push(time + 0.0005 * rng.normal()) }
      if rng.chance(extra_rate) { times.push(time + rng.float()) }
    }
  }

  times.sorted()
}

// Returns how far the worst trusted pulse is from the real pulse of its turn.
fn worst_error(pulses: [Pulse]) -> F64 {
  real = List.filled_by(310, wandering_time)
  first = real.find_min_by(time => (time - pulses[0].time).abs()) else panic("there are pulses")
  var worst = 0.0
  for turn, pulse in pulses {
    if pulse.kind is :trusted { worst = max(worst, (pulse.time - real[first + turn]).abs()) }
  }

  worst
}

// The seeds are fixed, because in about one of 40,000 the noise itself keeps the beat for three
// turns or more, which nothing could tell from a real shaft.
test "a mix of faults neither slips the count nor gets an extra pulse trusted" {
  for seed in 0..500 { expect worst_error(repair(damaged_times(seed))) < 0.03 }
}

test "an extra pulse at either end of a steady streak isn't trusted" {
  expect worst_error(repair(damaged_times(each(256, 963103868)))) < 0.03
}

test "lone pulses in a burst of noise don't slip the count" {
  expect worst_error(repair(damaged_times(each(5559, 39368, 68087, 121368, 535161)))) < 0.03
}

test "the count resumes on the real pulses, and not on bounces that outlasted them" {
  bounces = steady(0, 60).map(time => time + 0.05)
  pulses = repair((steady(0, 20) + steady(25, 60) + bounces).sorted())
  expect pulses.size == 60 and pulses[40] == Pulse { time: 40.0, kind: :trusted }
}

test "a count never moves to the bounces, however long the real pulses are missed" {
  var rng = random.new(each(0..500)), times = List<F64>()
  (delay, start, missed) = (0.03 + 0.15 * rng.float(), rng.between(10, 100), rng.between(1, 60))
  for turn in 0..200 {
    if not start <= turn < start + missed { times.push(wandering_time(turn)) }
    times.push(wandering_time(turn) + delay)
  }

  // Bounces may carry the count through a gap, and a step back of about 0.1 of a turn then loses
  // it.
  var pulses = repair(times)
  if missed <= 7 and not 0.08 < delay < 0.12 {
    expect pulses.size == 200
  } else if not List.filled_by(200, wandering_time).has(pulses[0].time) {
    // A new count began on the bounces, so all of its angles are measured from those.
    for edit pulse in pulses { pulse.time -= delay }
  }

  expect worst_error(pulses) < 1e-12
}

test "a count never moves between the real pulses and doubles that come before them" {
  var rng = random.new(each(0..500)), times = List<F64>()
  (head_start, start, end) = (0.03 + 0.15 * rng.float(), rng.between(10, 90), rng.between(110, 220))
  missed = rng.between(start + 3, 105)
  for turn in 0..200 {
    if start <= turn < end { times.push(wandering_time(turn) - head_start) }
    if turn != missed { times.push(wandering_time(turn)) }
  }

  var pulses = repair(times)
  if not List.filled_by(200, wandering_time).has(pulses[0].time) {
    for edit pulse in pulses { pulse.time += head_start }
  }

  expect pulses.size >= 50 and worst_error(pulses) < 1e-12
}

// This takes a moment, and minutes if each new count reads on to the end of the recording.
test "hours of pulses that keep dropping to half their rate are repaired in time" {
  pattern = List.filled_by(20, i => 2.0 * F64(i)) + steady(40, 74)
  times = steady(0, 8000).flat_map(round => pattern.map(time => 74.0 * round + time))
  expect repair(times).size == 21  // The slow stretches have more trusted time.
}

test "hours of pulses are repaired in time, whichever fault keeps coming back" {
  // In a bad spell, only every `kept`th pulse comes, and `extra` is the chance of an extra one.
  (kept, extra) = each((2, 0.0), (3, 0.0), (1000, 0.0), (1, 1.0), (1000, 1.0))
  var rng = random.new(kept), times = List<F64>(), turn = 0
  while times.size < 500_000 {
    (recovery, relapse) = (turn + rng.between(40, 80), turn + rng.between(120, 140))
    for bad in turn..recovery {
      if bad % kept == 0 { times.push(F64(bad)) }
      if rng.chance(extra) { times.push(F64(bad) + rng.float()) }
    }

    times.extend(steady(recovery, relapse))
    turn = relapse
  }

  expect repair(times).size >= 40
}
