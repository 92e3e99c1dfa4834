// Checks the count of turns against the vibration.
//
// Pulses that are always doubled at half a turn keep a perfect beat, and so does every second
// pulse. Only the meshing shows the fault, by being an octave away from where it should be.

part of gearbox

// A mesh's second harmonic is often louder than its first, but seldom by this factor.
const max_second_harmonic = 10.0

type Evidence = confirms | contradicts | unheard | ambiguous

// One gear that confirms the rate is enough, since another's mesh may be an octave from its own.
// It takes most of them to contradict it, since a loud chip can drown the meshing in other tones.
fn FieldTest.is_pulse_rate_wrong(self) -> Bool {
  proved require every shaft in 0..@ratios.size { @can_examine(shaft) }

  var evidence = List<Evidence>()
  for shaft in 0..@ratios.size {
    evidence.append(@gather_evidence(shaft))
    if evidence.has(:confirms) { return false }
  }

  evidence.count(found => found is :contradicts) > evidence.count(found => found is :unheard)
}

// Listens to each gear on `shaft`. Its turns are averaged in pairs, in which half of any meshing
// frequency is a whole order.
fn FieldTest.gather_evidence(self, shaft: Size) -> List<Evidence> {
  proved require @can_examine(shaft)

  ratio = @ratios[shaft]
  tooth_counts = train.tooth_counts(shaft, @gears)
  most_teeth = tooth_counts.max() else never
  paired = ratio.through(1, 2) else return []
  if @is_sampled_too_slowly(paired, most_teeth) { return [] }

  pairs = usable_turns(paired, @repaired)
  if pairs.size < 2 { return [] }

  min_points = 2 * most_teeth * min_points_per_tooth
  average = averaging.average_turns(@recording, @repaired, paired, pairs, min_points)
  tooth_counts.map(count => {
    // The engine's firing could account for a tone among the low orders.
    could_be_firing = F64(count) * paired.to_float() <= F64(sources.max_low_order)
    weigh(hearing.find_octaves(average.mean, count, average.leakage()), could_be_firing)
  })
}

fn weigh(octaves: hearing.Octaves, could_be_firing: Bool) -> Evidence {
  hearing.Octaves { lower, expected, higher } = octaves
  if lower.is_tone and lower.amplitude > expected.amplitude {
    if could_be_firing { :ambiguous } else { :contradicts }
  } else if expected.is_tone {
    :confirms
  } else if higher.is_tone and higher.amplitude > max_second_harmonic * expected.amplitude {
    :contradicts
  } else {
    :unheard
  }
}
