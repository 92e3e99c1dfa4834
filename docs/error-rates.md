# Rates of error
That the blame falls on the right tooth is only tested, on simulated gearboxes. No threshold has
been tried on a real recording.

## Drawn gearboxes
The tests in tests/ draw gearboxes with one to three stages, four levels of noise and one shape of
chip, from fixed seeds.

| Teeth on each gear | What has to hold |
|-|-|
| 13 to 60 | All of 300 sound gearboxes are healthy, and all of 300 chips are ranked first on their gear. |
| 13 to 60 | All of 200 chips keep their tooth, despite missed and extra pulses. |
| 13 to 60 | At most 1 chip in 5 also marks another shaft, and at most 1 in 30 scores higher there. |
| 13 to 60 | None of 100 sound gearboxes is accused after one knock or twenty, and all of 100 chips are found despite one. |
| 13 to 60 | At most 1 chip in 100 is missed when other meshes, or the tractor's rocking, are up to 6 times as loud. |
| 13 to 60 | In 200 sound gearboxes, every shaft is untested if the sensor worked for fewer than 20 of its turns. |
| 13 to 60 | When the sensor works for 1 to 30 spells, no sound shaft is accused in 500 sound gearboxes and 500 chipped ones. In 200 more, every chip with enough live turns is found. |
| 13 to 100 | With such a sensor, at most 1 chip in 50 is blamed on a shaft that's exactly 2 to 5 times as fast. With just one spell, none is. |
| 13 to 60 | At least 9 in 10 are wholly untested if the pulses come at twice or half the real rate. |
| 13 to 60 | None of 300 sound gearboxes is accused when the samples are clipped at drawn levels. |
| 13 to 60 | None of 300 chips passes as healthy under noise or a pump that's up to 4 times as loud as the meshing. In a longer trial, 1 of 3,000 did. |
| 13 to 60 | All of 100 sound final drives are healthy in clean recordings with missed pulses, and all of 30 chips on the first or last tooth give just their finding. |
| 13 to 60 | With three to eight harmonics in the meshing, all of 200 sound gearboxes are healthy, and all of 50 chips give just their finding. |
| 13 to 60 | In all of 900 runs of two to five chips, a chip is ranked first, and every finding names one. A third of them are on gears of up to 24 teeth, and a third have unequal chips. |
| 13 to 60 | At most 1 faint chip in 100 is found alone, and passes as healthy in a run. Alone, each of those scored under 6.5. |
| 13 to 60 | All of 200 chips are found despite a knock that lands on them. |
| 13 to 60 | With 4 to 40 long knocks near the pitch of the meshing, or 4 to 7 at exactly one angle, none of 600 sound gearboxes is accused, and none of 300 chips passes as healthy. In a longer trial, 5 of 2,400 were accused, all with knocks at one angle. |
| 13 to 60 | None of 300 sharp chips passes as healthy when the pulses are rounded, jittered, late or drifting. |
| 6 to 12 | At most 1 chip in 200 is missed, and at most 1 sound gearbox in 200 is accused. |

This is how often the findings were right, in 300 drawn gearboxes for each row. Two chips are on
different shafts.

| Teeth on each gear | Chips | A finding names each chip's shaft and tooth | And there's no other | The tests ask for |
|-|-|-|-|-|
| 13 to 60 | One | 300 | 300 | 300 and 291 |
| 13 to 60 | Two | 299 | 299 | 285 |
| 13 to 60 | One, five times as high | 300 | 300 | 300 and 291 |
| 13 to 60 | Two, five times as high | 299 | 299 | 285 |
| 6 to 12 | One | 299 | 299 | 291 |
| 6 to 12 | Two | 280 | 273 | 255 |

A sound gearbox may have a shaft that's too noisy. This is how often, with the default allowance and
about 40 turns of the slowest shaft.

| Teeth on each gear | Conditions | Seen | The tests allow |
|-|-|-|-|
| 13 to 60 | Noise up to as loud as the meshing | 0 of 300 | None |
| 13 to 60 | That, and other meshes or rocking up to 6 times as loud | 64 of 300 | 1 in 4 |
| 6 to 12 | Noise up to as loud as the meshing | 32 of 1,000 | 1 in 25 |

## Full-size recordings
`sh slow/drawn.sh` draws full-size recordings from the demo's simulator. It takes about twenty
minutes, so the other tests don't run it.

| Recordings | The error | Seen | It allows |
|-|-|-|-|
| Sound final drives, with a fifth of the noise | Accused | 0 of 300 | 1 |
| Sound gearboxes with six harmonics | Accused, too noisy or otherwise not healthy | 0 of 200 | 1 |
| A chip that's in 26 turns, and twenty knocks | Its shaft is healthy | 0 of 300 | 3 |
| The same | No finding names the chip | 2 of 300 | 15 |
| No chip, and twenty knocks | Accused | 0 of 300 | None |
| No chip, with twenty knocks in 2,000 and forty in 1,000 | Accused | 0 of 3,000 | 2 |
| Those with twenty | Some shaft isn't healthy | 64 of 2,000 | 100 |
| Those with forty | Some shaft isn't healthy | 651 of 1,000 | Any |
