fn frequencies_of(kind: ToneKind) -> List<F64> {
  tones = Source { speed: 0.5, teeth: 20 }.tones()
  tones.filter(tone => tone.kind == kind).map(tone => tone.frequency)
}

test "a gear has eight low orders, and eight harmonics with a sideband on each side" {
  expect frequencies_of(:low_order) == [0.5, 1.0, 1.5, 2.0, 2.5, 3.0, 3.5, 4.0]
  expect frequencies_of(:main_harmonic) == [10.0, 20.0, 30.0]
  expect frequencies_of(:high_harmonic) == [40.0, 50.0, 60.0, 70.0, 80.0]
  expect frequencies_of(:sideband).size == 16
  expect frequencies_of(:sideband)[..4] == [9.5, 10.5, 19.5, 20.5]
}
