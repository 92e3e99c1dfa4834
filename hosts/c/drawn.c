// Counts the errors on full-size recordings of the demo's tractor, varied from a fixed seed.
#include <math.h>
#include <stdio.h>

#include "trial.h"

static uint64_t state;

// Uniform from 0 to under 1, and the same on every platform.
static double draw(void) {
  state = state * 6364136223846793005u + 1442695040888963407u;
  return ldexp((double)(state >> 11), -53);
}

// Draws each gear's tooth count from its range.
static Tractor draw_tractor(const int ranges[6][2]) {
  Tractor tractor = sound_tractor();
  for (int i = 0; i < 6; i++) {
    tractor.gears[i].teeth = ranges[i][0] + (int)(draw() * (ranges[i][1] - ranges[i][0] + 1));
  }

  return tractor;
}

// About how many seconds shaft 3 takes to make `turns`.
static double seconds_for(const Tractor *tractor, double turns) {
  for (int i = 0; i < 6; i += 2) {
    turns *= (double)tractor->gears[i + 1].teeth / (double)tractor->gears[i].teeth;
  }

  return turns / 30;
}

// Analyzes a trial, and counts the shafts that get `verdict`, from number `first` on.
static int count_shafts(Trial trial, int first, Verdict verdict) {
  gearbox_Report report = report_on(trial);
  int count = 0;
  for (int i = first; i < 4; i++) count += verdict_of(report.shafts.data[i]) == verdict;
  gearbox_drop_Report(&report);
  return count;
}

static bool is_accused(Trial trial) { return count_shafts(trial, 0, SUSPECT) > 0; }

static bool is_rare(const char *name, bool (*goes_wrong)(void), int allowed, int trials) {
  state = 1;
  int errors = 0;
  for (int i = 0; i < trials; i++) errors += goes_wrong();
  printf("%s: %d of %d, with %d allowed\n", name, errors, trials, allowed);
  return errors <= allowed;
}

static bool final_drive_is_accused(void) {
  const int ranges[6][2] = {{20, 30}, {25, 50}, {13, 22}, {45, 60}, {13, 17}, {50, 60}};
  Tractor tractor = draw_tractor(ranges);
  tractor.noise = 0.2;
  return is_accused(record(tractor, seconds_for(&tractor, 48)));
}

static bool rich_meshing_is_not_healthy(void) {
  const int ranges[6][2] = {{13, 35}, {20, 60}, {13, 35}, {20, 60}, {13, 35}, {20, 60}};
  Tractor tractor = draw_tractor(ranges);
  tractor.harmonics = (double[]){1, 0.5, 0.33, 0.25, 0.2, 0.16};
  tractor.harmonic_count = 6;
  return count_shafts(record(tractor, fmax(15, seconds_for(&tractor, 45))), 0, HEALTHY) < 4;
}

static Trial record_knocks(Tractor tractor, int count) {
  Trial trial = record(tractor, 30);
  for (int i = 0; i < count; i++) tractor_knock(&trial.recording, 30 * draw(), 20);
  return trial;
}

static bool knocks_hide_a_chip(void) {
  Tractor tractor = tractor_with(&(Chip){.gear = 5, .tooth = 20}, 1);
  return count_shafts(record_knocks(tractor, 20), 3, HEALTHY) > 0;
}

static bool knocks_are_accused(void) { return is_accused(record_knocks(sound_tractor(), 20)); }

static bool knocks_leave_a_chip_unnamed(void) {
  Tractor tractor = tractor_with(&(Chip){.gear = 5, .tooth = 20}, 1);
  gearbox_Report report = report_on(record_knocks(tractor, 20));
  bool is_named = false;
  for (size_t i = 0; i < report.findings.size; i++) {
    gearbox_GearTooth tooth = report.findings.data[i].teeth.data[0];
    is_named |= tooth.gear == 5 && tooth.number == 20;
  }

  gearbox_drop_Report(&report);
  return !is_named;
}

typedef struct {
  int accused;
  int healthy;
} Tally;

static Tally tally_knocks(int knocks, int trials) {
  Tally tally = {0};
  for (int trial = 0; trial < trials; trial++) {
    gearbox_Report report = report_on(record_knocks(sound_tractor(), knocks));
    tally.accused += report.findings.size > 0;
    tally.healthy += all_shafts_are(report, HEALTHY);
    gearbox_drop_Report(&report);
  }

  printf("%d knocks: %d of %d accused, and %d healthy\n", knocks, tally.accused, trials,
         tally.healthy);
  return tally;
}

static bool a_stony_field_is_mostly_healthy(void) {
  state = 1;
  Tally twenty = tally_knocks(20, 2000), forty = tally_knocks(40, 1000);
  return twenty.accused + forty.accused <= 2 && twenty.healthy >= 1900;
}

int main(void) {
  bool is_right = true;
  is_right &= is_rare("a sound final drive is accused", final_drive_is_accused, 1, 300);
  is_right &= is_rare("six harmonics aren't healthy", rich_meshing_is_not_healthy, 1, 200);
  is_right &= is_rare("twenty knocks make a chip healthy", knocks_hide_a_chip, 3, 300);
  is_right &= is_rare("twenty knocks are accused", knocks_are_accused, 0, 300);
  is_right &= is_rare("twenty knocks leave a chip unnamed", knocks_leave_a_chip_unnamed, 15, 300);
  is_right &= a_stony_field_is_mostly_healthy();
  return !is_right;
}
