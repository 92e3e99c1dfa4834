# Reviews

## 2027-01-08, at 47ce257
I called the released library from C, on the demo's tractor (hosts/c/tractor.c) and variations of it.
Below, the options are the defaults and everything is as in the demo, unless I say otherwise.

These gave right answers, or untested shafts:
- 150 drawn gearboxes for each of four shapes of single chip, and for 3% missed and 5% stray pulses.
- As many sound ones for each of sidebands, torsional vibration and up to five fading harmonics.
- Chips up to 500 times as loud, evenly spaced chips, two neighbors, and simple ratios.
- Speed ramps, mains hum, a large offset, scales of 1e-30 and 1e30, and a nearly empty recording.

Nothing panicked, even with extreme options. Two hours of data took 12 s, and six shafts with a
`suspicious_score` of 2 took 16 s for ten minutes.

### Bugs, worst first
**1. A run of chipped teeth passes as healthy, or sound teeth get the blame.** Use `tractor_with`
and `tractor_record_of`, for 15 seconds. Gear 4 has 17 teeth, and gear 0 has 23.

| Chips | What the library did |
|-|-|
| Gear 4, tooth 3, `is_small` | Right: a finding on tooth 3, with height 0.80 and score 12.8. |
| Gear 4, teeth 3 to 7, `is_small` | **Shaft 2 is healthy,** with a limit of 0.39 and no finding. |
| Gear 4, teeth 3 to 6 | Two findings, on the sound teeth 2 and 7. None of the chipped teeth is suspicious. |
| Gear 0, teeth 3 to 7 | Two findings, on the sound teeth 2 and 8. Teeth 2, 8, 1 and 9 rank above every chip. |

The shaft should be suspect, with a chipped tooth ranked first and named (NOTES.md, rule 5). Each
chip is well over the limit, and four more of them can't make a gear healthy. README.md only
excuses wear that's equal on all teeth, and gears of about 12 teeth or fewer. Of the 17 places for
five small chips on gear 4, 11 were healthy. With three full chips, the first finding named a sound
tooth in 16 places. Sound teeth are also blamed if the chips differ in height, or if the recording
lasts 60 seconds.

**2. A chipped gear is healthy if pulse times are rounded to the millisecond,** as a laptop's clock
might give them. Take `tractor_record`, and set each time to `round(time * 1000) / 1000`.

| Chip | Seconds | With exact times | With rounded times |
|-|-|-|-|
| Gear 0, tooth 10 | 15 | Suspect, score 51.1 | **Healthy,** 56 turns, limit 0.52 |
| Gear 1, tooth 30 | 120 | Suspect, score 107.1 | **Healthy,** 26 turns, limit 0.66 |
| Gear 1, tooth 30 | 600 | Suspect, score 130.8 | **Healthy,** 48 turns, limit 0.50 |

The shaft should be suspect or untested. The chip is 1.4 high, which is over twice the limit that's
reported, and only turns with trustworthy pulses may be averaged (SPEC.md, and rules 2, 5 and 6).
Nothing tells the caller how exact the times have to be. Rounding to 0.5 ms still finds the chip, at
a quarter of its height. Two other errors of timing also left the chip on gear 1 healthy:
- Every pulse time is multiplied by 1.00001, as if the two sensors' clocks differed by 10 parts in a
  million, for 600 seconds. All four shafts are healthy, and shaft 1's limit is 0.05.
- Every pulse has a double 5 ms before it, for 60 seconds. All four are healthy, despite rule 4.

**3. A sound gearbox is accused if its meshing has six harmonics.** Give the tractor the tooth
counts 29, 48, 30, 48, 21 and 28, no chip and 15 seconds. In place of `sin(phase) + 0.3 * cos(2 *
phase)`, let each mesh give the sum of `h[k] * cos(k * phase)` for k from 1 to 6, where h is 1, 0.5,
0.33, 0.25, 0.2 and 0.16. Every tooth is alike, so this is normal meshing, and no shaft should be
suspect (rule 5). Shaft 3 is suspect, with five findings, the first on tooth 16 of gear 5. That
meshing got 2 of 150 drawn gearboxes accused. With the counts 20, 40, 25, 50, 18 and 36, 60 seconds,
and h at 1, 0.7, 0.5, 0.4, 0.3, 0.2, 0.1 and 0.1, there are 24 findings on two sound shafts.

### For the owner to decide
README.md or NOTES.md allows the first five, but each could hurt a dealer.
- **A chip on a shaft with too few turns can get a sound shaft blamed.** With 51 teeth on gear 5, a
  chip on its tooth 20 and 12 seconds, the only finding is on shaft 2, with a score of 7.4. The chip
  itself scores 12.2 on shaft 3, and isn't marked. This bears on the open question in NOTES.md.
- **Clipping is accepted if just one sample lies beyond it on each side.** Clip a sound tractor's 60
  seconds at ±2, and set one sample to 2.01 and one to -2.01. It gets 13 findings on shaft 1. A
  filter after the clipping could have the same effect, though I didn't try one.
- **A wrong count on the last gear hides its chip.** With gear 5 given as 70 or 72 teeth, a chip on
  it and 60 seconds, all four shafts are healthy.
- **A wrong pulse rate can move the blame.** With just gears of 15 and 47 teeth, and a pulse at
  every half turn, a chip on tooth 30 is found on tooth 13. On the demo's tractor, three pulses a
  turn put it on tooth 43, and one pulse in three turns gives findings on teeth 41, 25 and 10.
- **A sensor that dies shrinks the heights and limits, with no warning.** If it dies after 10 of 60
  seconds, a chip that's 1.4 high is reported as 0.24. If it dies after 1, shaft 0 is still healthy,
  with a limit of 0.013 in place of 0.085.
- **Sharp engine firing is taken for chips.** A ring of height 1 at 2 kHz, fading over 1 ms, twice
  in each turn, gives two findings on shaft 0. One sensor may not be able to tell these from damage,
  but README.md doesn't warn of it.
