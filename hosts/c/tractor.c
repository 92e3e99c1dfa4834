#include "tractor.h"

#include <math.h>
#include <stdio.h>
#include <stdlib.h>
#include <string.h>

#define TAU 6.283185307179586
#define MEAN_SPEED 30.0  // in turns per second

static const gearbox_Gear gears[] = {
  {.shaft = 0, .teeth = 23}, {.shaft = 1, .teeth = 47},
  {.shaft = 1, .teeth = 19}, {.shaft = 2, .teeth = 53},
  {.shaft = 2, .teeth = 17}, {.shaft = 3, .teeth = 71},
};
static const gearbox_Mesh meshes[] = {
  {.first = 0, .second = 1}, {.first = 2, .second = 3}, {.first = 4, .second = 5},
};

const gearbox_GearSlice tractor_gears = {gears, sizeof gears / sizeof *gears};
const gearbox_MeshSlice tractor_meshes = {meshes, sizeof meshes / sizeof *meshes};

Tractor tractor_with(const Chip *chips, size_t chip_count) {
  Tractor tractor = {.chips = chips, .chip_count = chip_count, .sample_rate = 25600, .noise = 1};
  memcpy(tractor.gears, gears, sizeof gears);
  return tractor;
}

Tractor sound_tractor(void) { return tractor_with(NULL, 0); }

Tractor demo_tractor(void) {
  static const Chip chip = {.gear = 1, .tooth = 30};
  return tractor_with(&chip, 1);
}

void tractor_fit_gears(Tractor *tractor, const int tooth_counts[6]) {
  for (int i = 0; i < 6; i++) tractor->gears[i].teeth = tooth_counts[i];
}

// In turns. The speed wanders between about 1,500 and 2,100 rpm.
static double engine_angle(double time) {
  return MEAN_SPEED * time + 6 * sin(0.7 * time) + 0.2 * sin(4.3 * time);
}

static double teeth_passed(const Tractor *tractor, int64_t gear, double angle) {
  const gearbox_Gear *fitted = tractor->gears;
  double speed = 1;
  for (int64_t i = 0; i < fitted[gear].shaft; i++) {
    speed = speed * (double)fitted[meshes[i].first].teeth / (double)fitted[meshes[i].second].teeth;
  }

  return angle * speed * (double)fitted[gear].teeth;
}

static double vibration(const Tractor *tractor, double angle) {
  double value = 0.5 * sin(TAU * 2 * angle);  // The engine fires twice a turn.
  for (size_t i = 0; i < tractor_meshes.size; i++) {
    double phase = TAU * teeth_passed(tractor, meshes[i].first, angle);
    if (tractor->harmonic_count == 0) value += sin(phase) + 0.3 * cos(2 * phase);
    for (size_t k = 1; k <= tractor->harmonic_count; k++) {
      value += tractor->harmonics[k - 1] * cos((double)k * phase);
    }
  }

  // A chip sets off a short ring, soon after its tooth comes into mesh.
  for (size_t i = 0; i < tractor->chip_count; i++) {
    Chip chip = tractor->chips[i];
    double teeth = (double)tractor->gears[chip.gear].teeth, height = chip.is_small ? 1 : 2;
    double since = fmod(teeth_passed(tractor, chip.gear, angle), teeth) - chip.tooth - 0.25;
    if (since >= 0 && since < 1) value += height * exp(-6 * since) * sin(TAU * 4 * since);
  }

  return value;
}

// Uniform from -1 to 1, and the same on every platform.
static double noise(uint32_t *state) {
  *state = *state * 1664525u + 1013904223u;
  return *state / 2147483648.0 - 1;
}

static void *allocate(size_t count, size_t size) {
  void *memory = calloc(count, size);
  if (!memory) {
    perror("calloc");
    exit(1);
  }

  return memory;
}

gearbox_Recording tractor_record(const Tractor *tractor, double seconds) {
  size_t sample_count = (size_t)(seconds * tractor->sample_rate) + 1;
  float *samples = allocate(sample_count, sizeof *samples);
  uint32_t state = 1;
  for (size_t i = 0; i < sample_count; i++) {
    double angle = engine_angle((double)i / tractor->sample_rate);
    double pump = tractor->pump * sin(TAU * 13 * angle);
    samples[i] = (float)(vibration(tractor, angle) + pump + tractor->noise * noise(&state));
  }

  size_t turns = (size_t)engine_angle(seconds) + 1, pulse_count = 0;
  double *pulse_times = allocate(2 * turns, sizeof *pulse_times), time = 0;
  for (size_t turn = 0; turn < turns; turn++) {
    for (int step = 0; step < 20; step++) time += ((double)turn - engine_angle(time)) / MEAN_SPEED;
    if (turn % 97 == 96) continue;
    pulse_times[pulse_count++] = time;
    if (turn % 41 == 40) pulse_times[pulse_count++] = time + 0.002;
  }

  return (gearbox_Recording){
    .samples = {samples, sample_count},
    .sample_rate = tractor->sample_rate,
    .pulse_times = {pulse_times, pulse_count},
  };
}

void tractor_free(gearbox_Recording *recording) {
  free((void *)recording->samples.data);
  free((void *)recording->pulse_times.data);
}

void tractor_knock(gearbox_Recording *recording, double time, double height) {
  float *samples = (float *)recording->samples.data;
  for (size_t i = (size_t)ceil(time * recording->sample_rate); i < recording->samples.size; i++) {
    double since = (double)i / recording->sample_rate - time;
    if (since > 0.2) break;
    samples[i] += (float)(height * exp(-since / 0.02) * sin(TAU * 100 * since));
  }
}

void tractor_drop_out(gearbox_Recording *recording, double start, double end, double hiss) {
  float *samples = (float *)recording->samples.data;
  uint32_t state = 2;
  for (size_t i = 0; i < recording->samples.size; i++) {
    double time = (double)i / recording->sample_rate;
    if (start <= time && time < end) samples[i] = (float)(hiss * noise(&state));
  }
}
