# Notes

## Open questions
- A sensor that keeps cutting out can leave a fast shaft with enough live turns, and a slow one with
  none. If their ratio is simple, a chip on the slow shaft may be blamed on the fast one, against
  rule 19. Should such a recording be wholly untested? For now it isn't, since a chip with enough
  live turns has to be found.

## Rules that must always hold
1. Tooth positions never drift, however long the test runs: shaft ratios are exact fractions.
2. Only complete turns with trustworthy pulses enter an average.
3. A shaft with too few such turns is reported as untested, and never as healthy.
4. A missed or doubled pulse doesn't move the blame to another tooth.
5. A chipped tooth is ranked first on its gear, and a sound gearbox isn't accused, even though the
   engine's speed wanders.
6. Bad input is refused with a reason. It doesn't crash the dealer's program or pass as healthy.
7. No shaft is healthy if its detection limit is over the allowance times the amplitude of its
   quietest gear's meshing tone.
8. No shaft is healthy if it has a gear with fewer than 5 samples for each tooth.
9. Input that's otherwise good is refused as clipped exactly when its samples aren't all equal, and
   those at the highest or lowest value are more than 20, and more than 1 in 2,000.
10. Every suspicious tooth belongs to exactly one finding, and no other tooth belongs to any. Each
    shaft that a finding names has a suspicious tooth that belongs to it.
11. A shaft is suspect exactly when a finding names it, and no shaft with a suspicious tooth is
    healthy. One whose suspicious teeth are all echoes is masked.
12. Gathering the findings changes no refusal, pulse, turn, trace, limit or tooth's score.
13. A shaft has traces, teeth and a limit exactly when it lists at least 2 turns, and its average is
    the mean of those turns.
14. The minimum changes no shaft's turns, traces, limit or teeth's scores.
15. A sound gearbox isn't accused for its normal meshing, at any angle.
16. For a run of up to five chips that covers under a third of its gear, the shaft is suspect, a
    chipped tooth ranks first on that gear, and every finding names a chipped tooth.
17. A chip that's found when it's alone doesn't pass as healthy because of such a run, or a lone
    knock.
18. No shaft is healthy if its turns fail README.md's rule on timing.
19. A sound shaft isn't accused because the sensor worked for only part of the test. With fewer live
    turns than the minimum, it's untested. A chip with enough live turns is still found.
20. Knocks don't get a sound gearbox accused, and don't let a chip pass as healthy. Where the
    recording can't settle it, the shaft is untested.

## Other rules
- A shaft under the minimum of turns is never suspect or masked, and none of its teeth is
  suspicious. The owner has confirmed this.
- A call may take the time and memory that it would with `min_turns` at 2. Averaging shafts that are
  under the minimum costs nothing when there are none.
- Findings cost a sound gearbox no time. Ten minutes with one chip take at most three times as long
  as they would without them.
- Where several shafts of one speed have suspicious teeth, neighbors go by the largest gear on any
  of them.
- A tooth that has both damage and a higher-scoring echo goes with the echo. Damage that's left with
  no tooth gets no finding, and its own echoes go to one of the findings that there are.
- A mark that several faults echo on goes to the one whose echo is highest there.
- A filled-in pulse isn't trustworthy. It keeps the count of turns, but the turns around it are left
  out. A turn from which an extra pulse was dropped is still used.
- A turn is steady if it lasts within 10% of the one before, and within 2% of what the last two
  predict. A pulse is trusted if it was measured and has a steady turn on each side.
- Counting starts with 8 steady turns and resumes with 4. In those, any extra pulses have to be in
  the first quarter of the turn, so a tachometer that always doubles at a third of a turn gives
  untested shafts. So does one with more than 7 echoes of each pulse.
- If the meshing shows that pulses come at twice or half the real rate, none are reported, and every
  shaft has too few turns. That can go unnoticed where one mesh is an octave from another, or where
  no mesh passes more than 16 teeth for each pulse.
- When several pulses fit the beat, the earliest is taken as the real one. A count doesn't resume on
  pulses that were doubles before the gap, though a new count may begin on them.
- A turn is loud if it's over a quarter as loud as the turns that the average mostly came from. A
  healthy shaft needs the minimum of loud turns, as well as of live ones. Every usable turn is in
  the average, even a dead one.
- Up to 7 missed pulses in a row are filled in. The count is lost at a longer gap, at one that isn't
  a whole number of turns, or after 32 turns with no steady run.
- After a lost count, only the stretch with the most trusted time is used, for every shaft.
- Pulses from before the first sample or after the last are ignored.
- A shaft's sampling is judged at its mean speed, so its fastest turns may be aliased and still
  count. A shaft that's sampled too slowly lists no turns.
- A gear is heard even if another mesh shares its tone.
- Traces go in the report. The library opens no files, and the demo saves each trace as CSV.
- By default a shaft needs 20 turns, and a score of 6 is suspicious.
- Rules 4, 5, 15 to 17, 19 and 20 may fail as often as README.md says, and those rates mustn't be
  loosened. Small gears are still tested. A sound shaft may be too noisy, and README.md has to say
  how often.
- The owner accepts README.md's limits on timing, faint runs and strong sidebands. A very loud run
  may be left untested, despite rule 16, so long as README.md says so.
- A flat average, as from a dead sensor, has a detection limit of 0. A sensor that sticks at an
  extreme for part of a test is refused as clipped. The owner accepts both.
- A wrong tooth count on the last gear may pass its chip as healthy, and README.md has to warn of it.
- Time may grow quadratically if the engine slows by a factor of hundreds.
- Input is refused if a number isn't finite, the sample rate or `suspicious_score` isn't positive,
  `min_turns` is below 2, or pulses go backward.
- A gear train is refused if it's empty, a gear has fewer than 6 teeth, a mesh doesn't join two
  shafts, a shaft has no speed or two, or a ratio in lowest terms overflows 64 bits.
- Two meshes of one gear, as on an idler, give one list of teeth. A chip may show there twice.
