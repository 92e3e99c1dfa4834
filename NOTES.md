# Notes

## Open questions
- **Is a repaired pulse trustworthy?** Taken as no for a pulse that was filled in: it keeps the
  count of turns, but its time is a guess, so the turns around it are left out. A turn from which an
  extra pulse was dropped is still used.
- **Where is a trace written?** Taken as into the report that C gets. The library opens no files,
  and the sample caller saves each trace as CSV. A shaft with too few turns gets an empty trace.
- **How few turns are too few, and what's suspicious?** Taken as fewer than 20 turns, and a peak of
  6 standard deviations. The caller can change both, and they need checking on real tractors.
- **What if the count of turns is lost?** Tooth positions on either side can't be matched, so only
  the stretch with the most trusted time is used, for every shaft.
- **How often may rules 4 and 5 fail?** Noise can keep the beat or look like a chip, and so can the
  tones of small gears, so no threshold keeps them for every recording. README.md gives the rates
  that the tests allow. Are those good enough, or should very small gears be untested?
- **How large a chip may a healthy shaft hide?** There's no limit today: healthy only needs the
  meshing to be heard. Noise, a pump, firing above the engine's 8th order, or under about 5 samples
  for each tooth can all hide one. Given a size, such a shaft could be untested instead.
- **Should a clipped recording be refused?** It's analyzed as it is, since the library isn't told
  the sensor's range.
- **Is a gear heard if another mesh shares its tone?** Taken as yes, so a gear that the sensor can't
  hear may pass. Otherwise some sound gearboxes could never be healthy.
- **Should turns that are sampled too slowly be left out one by one?** Today a shaft is judged at
  its mean speed, so its fastest turns may be aliased and still count.

## Rules that must always hold
1. Tooth positions never drift, however long the test runs: shaft ratios are exact fractions.
2. Only complete turns with trustworthy pulses enter an average.
3. A shaft with too few such turns is reported as untested, and never as healthy.
4. A missed or doubled pulse doesn't move the blame to another tooth.
5. A chipped tooth is ranked first on its gear, and a sound gearbox isn't accused, even though the
   engine's speed wanders.
6. Bad input is refused with a reason. It doesn't crash the dealer's program or pass as healthy.

## Other rules
- A turn is steady if it lasts within 10% of the one before, and within 2% of what the last two
  predict. A pulse is trusted if it was measured and has a steady turn on each side.
- Counting starts with 8 steady turns and resumes with 4. In those, any extra pulses have to be in
  the first quarter of the turn, so a tachometer that always doubles at a third of a turn gives
  untested shafts. So does one with more than 7 echoes of each pulse.
- If the meshing shows that pulses come at twice or half the real rate, none are reported, and every
  shaft has too few turns. That can go unnoticed where one mesh is an octave from another, or where
  no mesh passes more than 16 teeth for each pulse.
- When several pulses fit the beat, the earliest is taken as the real one. A count doesn't resume on
  pulses that were doubles before the gap, though a new count may begin on them.
- A turn is live if it's over a quarter as loud as the turns that the average mostly came from.
  Other turns are still averaged, but don't count toward healthy.
- Up to 7 missed pulses in a row are filled in. The count is lost at a longer gap, at one that isn't
  a whole number of turns, or after 32 turns with no steady run.
- Pulses from before the first sample or after the last are ignored.
- A shaft that's sampled too slowly lists no turns.
- Input is refused if a number isn't finite, the sample rate or `suspicious_score` isn't positive,
  `min_turns` is below 2, or pulses go backward.
- A gear train is refused if it's empty, a gear has fewer than 6 teeth, a mesh doesn't join two
  shafts, a shaft has no speed or two, or a ratio in lowest terms overflows 64 bits.
- Two meshes of one gear, as on an idler, give one list of teeth. A chip may show there twice.
