#include "tractor.h"

#include <math.h>
#include <stdio.h>
#include <stdlib.h>

#define TAU 6.283185307179586
#define MEAN_SPEED 30.0  // in turns per second

static const gearbox_Gear gears[] = {
  {.shaft = 0, .teeth = 23}, {.shaft = 1, .teeth = 47},
  {.shaft = 1, .teeth = 19}, {.shaft = 2, .teeth = 53},
  {.shaft = 2, .teeth = 17}, {.shaft = 3, .teeth = 71},
};
static const gearbox_Mesh meshes[] = {
  {.first = 0, .second = 1}, {.first = 2, .second = 3}, {.first = 4, .second = 5},
};
static const double shaft_speeds[] = {
  1, 23.0 / 47, 23.0 / 47 * 19 / 53, 23.0 / 47 * 19 / 53 * 17 / 71,
};

const gearbox_GearSlice tractor_gears = {gears, sizeof gears / sizeof *gears};
const gearbox_MeshSlice tractor_meshes = {meshes, sizeof meshes / sizeof *meshes};
const Conditions usual_conditions = {.sample_rate = 25600, .noise = 1, .pump = 0};

// In turns. The speed wanders between about 1,500 and 2,100 rpm.
static double engine_angle(double time) {
  return MEAN_SPEED * time + 6 * sin(0.7 * time) + 0.2 * sin(4.3 * time);
}

static double teeth_passed(gearbox_Gear gear, double angle) {
  return angle * shaft_speeds[gear.shaft] * (double)gear.teeth;
}

static double vibration(double angle, const Chip *chip) {
  double value = 0.5 * sin(TAU * 2 * angle);  // The engine fires twice a turn.
  for (size_t i = 0; i < tractor_meshes.size; i++) {
    double phase = TAU * teeth_passed(gears[meshes[i].first], angle);
    value += sin(phase) + 0.3 * cos(2 * phase);
  }

  // A chip sets off a short ring, soon after its tooth comes into mesh.
  if (chip) {
    gearbox_Gear gear = gears[chip->gear];
    double since = fmod(teeth_passed(gear, angle), (double)gear.teeth) - chip->tooth - 0.25;
    if (since >= 0 && since < 1) value += 2 * exp(-6 * since) * sin(TAU * 4 * since);
  }

  return value;
}

// Uniform from -1 to 1, and the same on every platform.
static double noise(uint32_t *state) {
  *state = *state * 1664525u + 1013904223u;
  return *state / 2147483648.0 - 1;
}

static void *allocate(size_t count, size_t size) {
  void *memory = calloc(count, size);
  if (!memory) {
    perror("calloc");
    exit(1);
  }

  return memory;
}

gearbox_Recording tractor_record(double seconds, const Chip *chip) {
  return tractor_record_in(usual_conditions, seconds, chip);
}

gearbox_Recording tractor_record_in(Conditions conditions, double seconds, const Chip *chip) {
  size_t sample_count = (size_t)(seconds * conditions.sample_rate) + 1;
  float *samples = allocate(sample_count, sizeof *samples);
  uint32_t state = 1;
  for (size_t i = 0; i < sample_count; i++) {
    double angle = engine_angle((double)i / conditions.sample_rate);
    double pump = conditions.pump * sin(TAU * 13 * angle);
    samples[i] = (float)(vibration(angle, chip) + pump + conditions.noise * noise(&state));
  }

  size_t turns = (size_t)engine_angle(seconds) + 1, pulse_count = 0;
  double *pulse_times = allocate(2 * turns, sizeof *pulse_times), time = 0;
  for (size_t turn = 0; turn < turns; turn++) {
    for (int step = 0; step < 20; step++) time += ((double)turn - engine_angle(time)) / MEAN_SPEED;
    if (turn % 97 == 96) continue;
    pulse_times[pulse_count++] = time;
    if (turn % 41 == 40) pulse_times[pulse_count++] = time + 0.002;
  }

  return (gearbox_Recording){
    .samples = {samples, sample_count},
    .sample_rate = conditions.sample_rate,
    .pulse_times = {pulse_times, pulse_count},
  };
}

void tractor_free(gearbox_Recording *recording) {
  free((void *)recording->samples.data);
  free((void *)recording->pulse_times.data);
}
