# What's proved
These hold for every call of `gearbox_analyze`. The main claims are at the top of `analyze` in
gearbox.stet, and promises.stet defines their terms. They show that the report follows its rules,
given what was measured. The measuring is only tested, as [README.md](../README.md) says.

| Proved | Where the proof stops |
|-|-|
| **Ratios are exact.** Both gears of every mesh pass the same number of teeth. The angle at which each turn begins is exact, however many came before it. | Turning angles into times is only tested. |
| **A trusted pulse was measured,** and so were the pulses on each side of it. The two turns between them differ by at most 10%. No pulse repeats or goes backward. | A trusted pulse's time may still be too coarse to show a chip. It's only tested that good pulses are kept, that extra pulses and doubles aren't trusted, and that the turns in a gap are counted rightly. The order of the pulses in a gap is checked on each call. |
| **A shaft lists all of its usable turns, and no others,** each once. A turn is usable if it's complete, with trusted pulses inside it and on each side. A shaft that's sampled too slowly lists none. | |
| **A shaft has traces, teeth and a limit exactly when it lists at least 2 turns.** Its `average` is the mean of those turns, with an equal share for each. | |
| **`min_turns` changes no shaft's turns, traces, limit or teeth's scores,** so long as the same pulses are reported. | It's only tested that it changes neither the pulses nor the order of tied teeth. |
| **A shaft with traces lists every tooth once,** highest score first. With at least `min_turns` live turns, a tooth is suspicious exactly when it reaches `suspicious_score`. With fewer, either that holds or none is suspicious. With fewer than `min_turns` usable turns, none is. | Which turns were live is only tested. |
| **There's no finding unless some shaft has both a suspicious tooth and `min_turns` live turns.** | Which turns were live is only tested. So is which other shafts are then marked, though they have fewer. |
| **Each shaft gets the first verdict that fits in README.md's table.** So a healthy one has enough turns with a live sensor, no suspicious tooth, at least 5 samples for each tooth at its mean speed, a tone for each gear, a limit within the allowance, no obscured peak, and turns that pass the check on timing. | Which turns were live is only tested, and so is that the checks on obscured peaks and timing follow [their rules](rules.md). Any tone at one, two or three times a gear's meshing frequency counts, even if it's another mesh's. Of `masked`, just what the next row says is proved. |
| **Every suspicious tooth belongs to exactly one finding,** and no other tooth belongs to any. A shaft is suspect exactly when a finding names it, and any other with a suspicious tooth is masked. If any tooth is suspicious, some shaft is suspect. | It's only tested that a masked shaft's marks really are echoes, and that each tooth goes to the right finding. |
| **A finding names one or more shafts of one speed, and one tooth on each of their gears,** all in order. Each of those shafts has a suspicious tooth that belongs to it. The finding with the greatest height comes first. | Which teeth it names, its angle, score and height, and the order of ties are only tested. |
| **Gathering the findings changes no shaft's turns, traces, limit or teeth's scores.** The only verdict that it can change is suspect, to masked. | |
| **Bad input is refused:** a number that isn't finite, a bad option or sample rate, pulses that go backward, a gear with too few teeth or a bad shaft number, a mesh that doesn't join two shafts, or meshes that disagree on a speed. The item that's blamed is at fault. | It's only tested that a shaft that nothing drives is refused. So is that a good train is never refused, as `conflicting_mesh`, `ratio_too_large` or `shaft_not_driven`. |
| **Input that's otherwise good is refused as `clipped` exactly when [its rule](rules.md#options-and-refusals) says so,** and every other refusal comes first. | The rule can miss clipping that gets a sound gear accused, as when one sample lies beyond the clipped ones on each side. |
| **The call ends, and no index or integer goes out of range.** | Time and memory aren't bounded, and bad pointers from C aren't covered. Two panics remain. |

The library panics if a trusted turn lies outside the recording, or if a trace has a NaN. No input
is known to cause either, and generated tests try to with the wildest speeds, times and samples that
are accepted.
