# Reviews
Bugs 1 to 5 have since been fixed, and bug 6 is open.

## 2027-01-08, at 47ce257
I called the released library from C, on the demo's tractor (hosts/c/tractor.c) and variations of it.
Below, the options are the defaults and everything is as in the demo, unless I say otherwise.

These gave right answers, or untested shafts:
- 150 drawn gearboxes for each of four shapes of single chip, and for 3% missed and 5% stray pulses.
- As many sound ones for each of sidebands, torsional vibration and up to five fading harmonics.
- Chips up to 500 times as loud, evenly spaced chips, two neighbors, and simple ratios.
- Speed ramps, mains hum, a large offset, scales of 1e-30 and 1e30, and a nearly empty recording.

Nothing panicked, even with extreme options. Two hours of data took 12 s, and six shafts with a
`suspicious_score` of 2 took 16 s for ten minutes.

### Bugs, worst first
**1. A run of chipped teeth passes as healthy, or sound teeth get the blame.** Use `tractor_with`
and `tractor_record_of`, for 15 seconds. Gear 4 has 17 teeth, and gear 0 has 23.

| Chips | What the library did |
|-|-|
| Gear 4, tooth 3, `is_small` | Right: a finding on tooth 3, with height 0.80 and score 12.8. |
| Gear 4, teeth 3 to 7, `is_small` | **Shaft 2 is healthy,** with a limit of 0.39 and no finding. |
| Gear 4, teeth 3 to 6 | Two findings, on the sound teeth 2 and 7. None of the chipped teeth is suspicious. |
| Gear 0, teeth 3 to 7 | Two findings, on the sound teeth 2 and 8. Teeth 2, 8, 1 and 9 rank above every chip. |

The shaft should be suspect, with a chipped tooth ranked first and named (NOTES.md, rule 5). Each
chip is well over the limit, and four more of them can't make a gear healthy. README.md only
excuses wear that's equal on all teeth, and gears of about 12 teeth or fewer. Of the 17 places for
five small chips on gear 4, 11 were healthy. With three full chips, the first finding named a sound
tooth in 16 places. Sound teeth are also blamed if the chips differ in height, or if the recording
lasts 60 seconds.

**2. A chipped gear is healthy if pulse times are rounded to the millisecond,** as a laptop's clock
might give them. Take `tractor_record`, and set each time to `round(time * 1000) / 1000`.

| Chip | Seconds | With exact times | With rounded times |
|-|-|-|-|
| Gear 0, tooth 10 | 15 | Suspect, score 51.1 | **Healthy,** 56 turns, limit 0.52 |
| Gear 1, tooth 30 | 120 | Suspect, score 107.1 | **Healthy,** 26 turns, limit 0.66 |
| Gear 1, tooth 30 | 600 | Suspect, score 130.8 | **Healthy,** 48 turns, limit 0.50 |

The shaft should be suspect or untested. The chip is 1.4 high, which is over twice the limit that's
reported, and only turns with trustworthy pulses may be averaged (SPEC.md, and rules 2, 5 and 6).
Nothing tells the caller how exact the times have to be. Rounding to 0.5 ms still finds the chip, at
a quarter of its height. Two other errors of timing also left the chip on gear 1 healthy:
- Every pulse time is multiplied by 1.00001, as if the two sensors' clocks differed by 10 parts in a
  million, for 600 seconds. All four shafts are healthy, and shaft 1's limit is 0.05.
- Every pulse has a double 5 ms before it, for 60 seconds. All four are healthy, despite rule 4.

**3. A sound gearbox is accused if its meshing has six harmonics.** Give the tractor the tooth
counts 29, 48, 30, 48, 21 and 28, no chip and 15 seconds. In place of `sin(phase) + 0.3 * cos(2 *
phase)`, let each mesh give the sum of `h[k] * cos(k * phase)` for k from 1 to 6, where h is 1, 0.5,
0.33, 0.25, 0.2 and 0.16. Every tooth is alike, so this is normal meshing, and no shaft should be
suspect (rule 5). Shaft 3 is suspect, with five findings, the first on tooth 16 of gear 5. That
meshing got 2 of 150 drawn gearboxes accused. With the counts 20, 40, 25, 50, 18 and 36, 60 seconds,
and h at 1, 0.7, 0.5, 0.4, 0.3, 0.2, 0.1 and 0.1, there are 24 findings on two sound shafts.

### For the owner to decide
README.md or NOTES.md allows the first five, but each could hurt a dealer.
- **A chip on a shaft with too few turns can get a sound shaft blamed.** With 51 teeth on gear 5, a
  chip on its tooth 20 and 12 seconds, the only finding is on shaft 2, with a score of 7.4. The chip
  itself scores 12.2 on shaft 3, and isn't marked. This bears on the open question in NOTES.md.
- **Clipping is accepted if just one sample lies beyond it on each side.** Clip a sound tractor's 60
  seconds at ±2, and set one sample to 2.01 and one to -2.01. It gets 13 findings on shaft 1. A
  filter after the clipping could have the same effect, though I didn't try one.
- **A wrong count on the last gear hides its chip.** With gear 5 given as 70 or 72 teeth, a chip on
  it and 60 seconds, all four shafts are healthy.
- **A wrong pulse rate can move the blame.** With just gears of 15 and 47 teeth, and a pulse at
  every half turn, a chip on tooth 30 is found on tooth 13. On the demo's tractor, three pulses a
  turn put it on tooth 43, and one pulse in three turns gives findings on teeth 41, 25 and 10.
- **A sensor that dies shrinks the heights and limits, with no warning.** If it dies after 10 of 60
  seconds, a chip that's 1.4 high is reported as 0.24. If it dies after 1, shaft 0 is still healthy,
  with a limit of 0.013 in place of 0.085.
- **Sharp engine firing is taken for chips.** A ring of height 1 at 2 kHz, fading over 1 ms, twice
  in each turn, gives two findings on shaft 0. One sensor may not be able to tell these from damage,
  but README.md doesn't warn of it.

## 2027-01-08, at 5a88186
A second review of the same code, called through its C header, on cases that the first left out. The
same defaults apply, and all recordings were simulated. A **ring** of height h, pitch f and fade d
adds `h * exp(-s / d) * sin(2 * pi * f * s)` to the samples, for s from 0 to `10 * d` seconds after
it begins. A **ringing chip** begins one each time that its tooth is a quarter of the way through
the mesh, on an otherwise sound tractor.

These gave right answers, or untested shafts:
- 60 drawn gearboxes, sound and chipped, for each of these: gears of up to 160 teeth, ratios near 1,
  overdrives, branches, shafts of one speed, five stages, and meshes of very uneven loudness.
- 100 for each of four scattered chips, a loud chip with a faint one, and an idler.
- A silent tooth, chips three teeth wide, a chip under torsional vibration, one wild sample, sample
  rates from 1,500 up, and an engine that runs down to a stop.
- 4,400 pulse trains with 11 kinds of gap, double and noise. None slipped the count.

Eight threads at once agreed, memory was level over 300 calls, and empty slices with null pointers
were handled. The order of the meshes changed no trace or score, and nor did `min_turns`. Nothing
panicked, and no call that I timed took over 3 s.

### Bugs, worst first
**4. One knock makes a chipped gear healthy.** Take `tractor_record` for 30 seconds, with a chip on
tooth 20 of gear 5. Its highest sample is 4.8. Add one ring at 4.152 s, of 100 Hz and a 20 ms fade.

| The knock's height | Shaft 3, which has 26 turns and a limit of 0.73 each time |
|-|-|
| No knock | Right: suspect, with a finding on tooth 20 that scores 13.0. |
| 15 | **Healthy,** as are all four shafts. The residual at tooth 20 is still 1.58. |
| 30 | **Healthy,** and the sound tooth 21 is ranked first. |

The shaft should be suspect, or at least untested (rule 5). The chip is in every turn, and over
twice the limit, and 25 of the turns are untouched. README.md says that at some angles a chip has to
be higher. But of knocks it says just that lone ones are removed, that chips are found despite one,
and that violent ones can leave a shaft untested. With knocks of height 20 at random times, the
shaft was healthy in 2 of 300 recordings with one knock, and in 24 of 300 with twenty.

**5. A sound final drive is accused, on its first or last tooth.** Use `tractor_record_of` with the
tooth counts 24, 50, 15, 56, 14 and 59, and no chip. Nothing else need differ from the demo.

| Seconds | `noise` | Shaft 3 is **suspect,** with a finding on gear 5 |
|-|-|-|
| 60 | 1, as in the demo | Tooth 0, score 6.7 |
| 120 | 1 | Tooth 58, score 6.8 |
| 60 | 0.2 | Tooth 0, score 22.0 |
| 300 | 0.2 | Tooth 0, score 8.4, from 172 turns |

No shaft should be suspect (rule 5), and every gear is within README.md's 13 to 60 teeth. I drew 400
gearboxes with the counts in 20–30, 25–50, 13–22, 45–60, 13–17 and 50–60, and recorded about 30 to
50 turns of shaft 3. With a `noise` of 0.2, 6 were accused, and of 400 more at 1, one was. So were
33 of 1,500 with two stages of 9–14 and 40–90 teeth, at 8 kHz and a `noise` of 0.1 or 0.3. In all of
them, the first finding was within 8 degrees of angle 0. The demo's own gears do it too, for 3
seconds with a `noise` of 0.1 and `min_turns` at 2: tooth 70 scores 11.2.

**6. One chip that rings for a few milliseconds gets sound shafts and teeth blamed.** Use the tooth
counts 24, 48, 18, 54, 17 and 71, for 60 seconds, which is healthy with no chip. Put a ringing chip
of height 5 on tooth 10 of gear 0.

| Pitch and fade | What the library did |
|-|-|
| 2,000 Hz, 5 ms | Right: one finding, on that tooth. Shafts 1 and 2 are masked. |
| 700 Hz, 5 ms | That finding, and **two more on the sound shaft 1,** which both score 16.5. |
| 300 Hz, 10 ms | **Just two findings, both on shaft 1.** Shaft 0 is too noisy. |
| 200 Hz, 5 ms | **Just six findings, all on the sound shaft 2.** Shaft 0 is too noisy. |

There should be one finding, on the chip, since "echoes belong to the fault that made them".
README.md excuses the echoes of a chip that's under its own shaft's limit, which may cover the last
two rows, but not the second. And there it's the chip itself that raises the limit, from 0.07 to 2.8
and 3.9. On the demo's gears, for 15 seconds, a ringing chip on gear 1 (5, 3,000 Hz, 5 ms) gave more
than one finding in 23 of its 47 places. On tooth 0, the second names the sound tooth 4.

### For the owner to decide
- **A sensor that saturates gently isn't refused, and gets a sound gearbox accused.** Replace each
  sample x of a sound tractor with `3 * tanh(x / 3)`. It gets 3 findings in 60 seconds, and 16 in
  300. With `5 * tanh(x / 5)`, 300 seconds give 7. Rule 9 only covers flat clipping.
- **A tooth that strikes on only some turns can be healthy.** In 60 seconds, let a ringing chip on
  tooth 20 of gear 5 (10, 2,000 Hz, 1 ms) strike on every sixth turn from the first. That's 7 of the
  52 that are used. The residual reaches 1.23, the limit is 0.51, and all four shafts are healthy.
- **A chip with a low ring can be healthy, or be blamed on the next tooth.** In 15 seconds, a
  ringing chip on tooth 10 of gear 0 (1.5, 150 Hz, 5 ms) leaves shaft 0 healthy, with a limit of
  0.44. At a height of 2, the finding names tooth 11. Of 220 rings of 100 to 1,000 Hz, 5 were
  healthy in 15 seconds, and none in 60.
- **Lost samples can move the blame.** In 60 seconds with the demo's chip, cut out 16 samples from
  number 600,000 on. The finding names tooth 29, with a height of 0.50 in place of 1.4. README.md
  doesn't warn that the samples must have no gap.
