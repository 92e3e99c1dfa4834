# The rules behind a report
This page gives the detail behind the verdicts and findings. [README.md](../README.md) says what to
do about each verdict, and where the library can be wrong.

## Options and refusals
By default, `min_turns` is 20, `suspicious_score` is 6 and `allowance` is 1. An `allowance` that
isn't finite and positive is refused as `bad_allowance`.

**A recording is refused as `clipped`** if more than 20 samples equal its highest or lowest value,
and they're more than 1 in 2,000 of all the samples. Lower the sensor's gain, and record again. A
sensor that sticks at an extreme for part of the test gives the same refusal. Every other refusal
comes first. Samples that are all equal are a dead sensor, and give untested shafts instead.

## Shafts
Each shaft gets its exact ratio, the turns that were used, their `average`, the `residual` once
meshing and knocks are removed, all its teeth ranked by score, and a verdict. A score is the
tooth's highest peak, in standard deviations of the background, and is lower where the turns
disagree. A tooth is suspicious if it scores at least `suspicious_score` (6 by default), and its
shaft has at least `min_turns` live turns (20 by default). Those are its usable turns, less any in
which the sensor wasn't working.

A shaft that has traces also gets a `detection_limit`, in the samples' unit. At each angle, take the
height that a peak in the residual would need to be suspicious. The limit is the median of those.

A shaft has traces, teeth and a limit exactly when it lists at least 2 turns, whatever `min_turns`
is. One that's sampled too slowly lists none.

A shaft with fewer than `min_turns` usable turns is always untested. Its teeth are scored and
ranked, but none is suspicious, and no finding names it. The limit is a guide to how much longer to
record: against random noise, four times the turns halve it.

## Findings
One chip can mark many teeth, on several shafts, so `findings` has one entry for each fault. Each
suspicious tooth has the position of the one that it belongs to, as its `finding`.

| Field | What it gives |
|-|-|
| `shafts` | The fault's shaft. Shafts of exactly the same speed can't be told apart, so it has each of those that has a suspicious tooth at the fault, in order. |
| `angle`, `score` | Those of the fault's highest-scoring point. The angle is in degrees, from 0 to under 360. |
| `teeth` | The tooth at that angle on each gear of those shafts, in the gears' order. |
| `height` | The residual's largest magnitude at the fault, in the samples' unit. Unlike a score, it doesn't grow with the recording's length. |

The greatest height comes first. Ties go to the lower shaft, and then to the lower angle.

- **Echoes belong to the fault that made them,** even if they score higher. A chip echoes on another
  shaft if their ratio is simple, such as 2/3, or the chip is loud. Real damage on that shaft gets
  its own finding, even if it's fainter than the echoes.
- **Neighbors are one fault.** Echoes aside, that's any row of suspicious teeth on the shaft's
  largest gear, also across the end of the turn. A tooth that spans two faults goes with its
  highest-scoring point.
- **The faster shaft is preferred,** if one fault there explains several evenly spaced marks on a
  slower one.

## Knocks
- **Knocks are left out of the residual and the scores.** At each angle, that covers up to three
  turns that are far too high and three that are far too low, and at most a fifth of the turns each
  way.
- **What knocks leave behind counts as noise,** mostly at their angles. If a peak isn't suspicious,
  but would have 0.9 of a suspicious score without that noise, it's **obscured**. Its shaft is then
  too noisy, whatever its limit. A loud chip on another shaft can have the same effect.

## A sensor that stops or starts
A turn of shaft 0 is **dead** if it's at most a quarter as loud as usual, and no meshing can be
heard in such turns. That covers silence and a faint hiss. A turn of any shaft is **live** unless it
overlaps a dead turn, or one next to that. Only live turns count in the residual and the scores.

- **A shaft with fewer than `min_turns` live turns is untested, even if it's chipped.** Its teeth
  are scored and ranked, but none is suspicious. With under 2 live turns, its residual, scores and
  limit are 0.
- **The exception is a chip that may have marked another shaft.** If it scores higher than a shaft
  with enough live turns and a suspicious tooth, its own teeth can be suspicious too. Its shaft
  is then suspect, on that tooth, so the echo isn't blamed. It still needs `min_turns` usable turns.
- **Heights and limits shrink with the share of turns that are live,** as `average` does.

## Timing
For each gear, the library reads the phase of the meshing tone in up to 100 of the shaft's
turns, which are spread over the whole recording. It uses the loudest of the first three harmonics,
reads a slow shaft's turn in several pieces, and leaves out turns with a dead sensor and the
gearbox's other tones. The **wander** is the readings' median distance from their mean phase, times
1.48, which makes it a standard deviation. The turns don't line up if some gear's wander is **over
0.04 of a tooth.** Noise moves the phase too, so the wander, in radians, also has to be over twice
that of the natural log of the tone's amplitude.
