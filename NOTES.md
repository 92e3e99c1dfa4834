# Notes

## Open questions
- **Is a repaired pulse trustworthy?** Taken as no for a pulse that was filled in: it keeps the count
  of turns, but its time is a guess, so the turns that touch it are left out. A turn from which an
  extra pulse was dropped is still used.
- **Where is a trace written?** Taken as into the report that C gets. The library opens no files,
  and the sample caller saves each trace as CSV.
- **How few turns are too few?** Taken as fewer than 20, which the caller can change.

## Rules that must always hold
1. Tooth positions never drift, however long the test runs: shaft ratios are exact fractions.
2. Only complete turns with trustworthy pulses enter an average.
3. A shaft with too few such turns is reported as untested, and never as healthy.
4. A missed or doubled pulse doesn't move the blame to another tooth.
5. A chipped tooth is ranked first on its gear, and a sound gearbox isn't accused, even though the
   engine's speed wanders.
6. Bad input is refused with a reason. It doesn't crash the dealer's program or pass as healthy.
