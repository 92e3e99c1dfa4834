// Stands in for the dealer's sensors, on a simulated tractor whose engine speed wanders.
#ifndef TRACTOR_H
#define TRACTOR_H

#include "gearbox.h"

// Four shafts, joined by three pairs of gears.
extern const gearbox_GearSlice tractor_gears;
extern const gearbox_MeshSlice tractor_meshes;

typedef struct {
  int gear;
  int tooth;
  bool is_small;  // A small chip has half the height.
} Chip;

// The same gearbox, and the conditions in which it's recorded. A test may change any of them.
typedef struct {
  gearbox_Gear gears[6];
  const Chip *chips;
  size_t chip_count;

  // If there are any, each mesh gives harmonics of these amplitudes, in place of its usual two.
  const double *harmonics;
  size_t harmonic_count;

  double sample_rate;
  double noise;  // Its largest value. Each mesh's tone has an amplitude of 1.
  double pump;   // The amplitude of a tone at 13 cycles for each turn of shaft 0.
} Tractor;

// These start with the usual tooth counts, 25,600 samples a second, a noise of 1 and no pump.
Tractor tractor_with(const Chip *chips, size_t chip_count);
Tractor sound_tractor(void);
Tractor demo_tractor(void);  // It has a chip on tooth 30 of gear 1.

void tractor_fit_gears(Tractor *tractor, const int tooth_counts[6]);

// Records a field test. The tachometer misses one pulse in 97, and doubles one in 41.
gearbox_Recording tractor_record(const Tractor *tractor, double seconds);
void tractor_free(gearbox_Recording *recording);

// Adds a blow at `time`, which rings at 100 Hz and fades over 20 ms.
void tractor_knock(gearbox_Recording *recording, double time, double height);

// Silences the sensor from `start` until `end`, but for noise whose largest value is `hiss`.
void tractor_drop_out(gearbox_Recording *recording, double start, double end, double hiss);

#endif
