# Notes

## Open questions
There are none.

## Rules that must always hold
1. **No drift.** Shaft ratios are exact fractions, so tooth positions never drift, however long the
   test runs.
2. **Only trustworthy turns.** Only complete turns with trustworthy pulses enter an average. A shaft
   has traces, teeth and a detection limit exactly when it lists at least 2 such turns, and its
   average is their mean.
3. **Never healthy without evidence.** A shaft with fewer usable turns than the minimum is untested.
   No shaft is healthy if it has a suspicious tooth, fewer live turns than the minimum, a gear with
   fewer than 5 samples for each tooth, a detection limit over the allowance times the amplitude of
   its quietest gear's meshing tone, or turns that fail the rule on timing in docs/rules.md.
4. **Sound gears aren't accused,** whether for a wandering speed, missed or doubled pulses, normal
   meshing at any angle, knocks, or a sensor that worked for only part of the test. Where the
   recording can't settle it, the shaft is untested.
5. **A chip gets the blame.** With enough live turns, it's found and ranked first on its gear,
   despite a wandering speed and missed or doubled pulses. For a run of up to five chips that covers
   under a third of its gear, the shaft is suspect, a chipped tooth ranks first on that gear, and
   every finding names a chipped tooth. A chip that's found when it's alone doesn't pass as healthy
   because of such a run, or of knocks.
6. **Each suspicious tooth has exactly one finding,** and no other tooth has any. Each shaft that a
   finding names has a suspicious tooth that belongs to it. A shaft is suspect exactly when a
   finding names it, and one whose suspicious teeth are all echoes is masked.
7. **Judging changes no measurement.** Neither the minimum of turns nor gathering the findings
   changes a shaft's turns, traces, detection limit or teeth's scores. Gathering the findings
   changes no refusal or pulse either.
8. **Bad input is refused with a reason.** It doesn't crash the dealer's program or pass as healthy.
   Input that's otherwise good is refused as clipped exactly when its samples aren't all equal, and
   those at the highest or lowest value are more than 20, and more than 1 in 2,000.

Rules 4 and 5 may fail in the ways that README.md warns of, and as often as it and the pages that it
links to say. Those warnings have to stay, and those rates mustn't be loosened. The same goes for
how often a sound shaft is too noisy.

## Other rules
### Pulses
- A filled-in pulse isn't trustworthy. It keeps the count of turns, but the turns around it are left
  out. A turn from which an extra pulse was dropped is still used.
- A turn is steady if it lasts within 10% of the one before, and within 2% of what the last two
  predict. A pulse is trusted if it was measured and has a steady turn on each side.
- Counting starts with 8 steady turns and resumes with 4. In those, any extra pulses have to be in
  the first quarter of the turn, so a tachometer that always doubles at a third of a turn gives
  untested shafts. So does one that bounces more than 7 times after each pulse.
- When several pulses fit the beat, the earliest is taken as the real one. A count doesn't resume on
  pulses that were doubles before the gap, though a new count may begin on them.
- Up to 7 missed pulses in a row are filled in. The count is lost at a longer gap, at one that isn't
  a whole number of turns, or after 32 turns with no steady streak.
- After a lost count, only the stretch with the most trusted time is used, for every shaft.
- Pulses from before the first sample or after the last are ignored.
- If the meshing shows that pulses come at twice or half the real rate, none are reported, and every
  shaft has too few turns. That can go unnoticed where one mesh is an octave from another, or where
  no mesh passes more than 16 teeth for each pulse.

### Shafts
- A turn is loud if it's over a quarter as loud as the turns that the average mostly came from. A
  healthy shaft needs the minimum of loud turns, as well as of live ones. Every usable turn is in
  the average, even a dead one.
- A shaft's sampling is judged at its mean speed, so its fastest turns may be aliased and still
  count.
- A flat average, as from a dead sensor, has a detection limit of 0.
- Two meshes of one gear, as on an idler, give one list of teeth.

### Findings
- Where several shafts of one speed have suspicious teeth, neighbors go by the largest gear on any
  of them.
- A tooth that has both damage and a higher-scoring echo goes with the echo. Damage that's left with
  no tooth gets no finding, and its own echoes go to one of the findings that there are.
- A mark that several faults echo on goes to the one whose echo is highest there.

### Refusals
- Input is refused if a number isn't finite, the sample rate or `suspicious_score` isn't positive,
  `min_turns` is below 2, or pulses go backward.
- A gear train is refused if it's empty, a gear has fewer than 6 teeth, a mesh doesn't join two
  shafts, a shaft has no speed or two, or a ratio in lowest terms overflows 64 bits.

### Time and memory
- A call may take the time and memory that it would with `min_turns` at 2. Averaging shafts that are
  under the minimum costs nothing when there are none.
- Findings cost a sound gearbox no time. Ten minutes with one chip take at most three times as long
  as they would without them.
- Time may grow quadratically if the engine slows by a factor of hundreds.
