// Counts the errors on full-size recordings of the demo's tractor, varied from a fixed seed.
#include <math.h>
#include <stdio.h>
#include <stdlib.h>

#include "gearbox.h"
#include "tractor.h"

static uint64_t state;

// Uniform from 0 to under 1, and the same on every platform.
static double draw(void) {
  state = state * 6364136223846793005u + 1442695040888963407u;
  return ldexp((double)(state >> 11), -53);
}

// Draws each gear's tooth count from its range.
static Tractor draw_tractor(const int ranges[6][2]) {
  Tractor tractor = tractor_with(NULL, 0);
  for (int i = 0; i < 6; i++) {
    tractor.gears[i].teeth = ranges[i][0] + (int)(draw() * (ranges[i][1] - ranges[i][0] + 1));
  }

  return tractor;
}

// About how many seconds shaft 3 takes to make `turns`.
static double seconds_for(const Tractor *tractor, double turns) {
  for (int i = 0; i < 6; i += 2) {
    turns *= (double)tractor->gears[i + 1].teeth / (double)tractor->gears[i].teeth;
  }

  return turns / 30;
}

// This frees the recording.
static gearbox_Report report_on(const Tractor *tractor, gearbox_Recording recording) {
  gearbox_GearSlice gears = {tractor->gears, tractor_gears.size};
  gearbox_Options options = gearbox_default_options();
  gearbox_ReportOrProblem result = gearbox_analyze(&recording, gears, tractor_meshes, &options);
  tractor_free(&recording);
  if (result.kind != gearbox_ReportOrProblem_ok) {
    fputs("a recording was refused\n", stderr);
    exit(1);
  }

  return result.ok;
}

// Counts the shafts that get `verdict`, from number `first` on.
static int count_shafts(const Tractor *tractor, gearbox_Recording recording, int first,
                        int verdict) {
  gearbox_Report report = report_on(tractor, recording);
  int count = 0;
  for (int i = first; i < 4; i++) count += report.shafts.data[i].verdict.kind == verdict;
  gearbox_drop_Report(&report);
  return count;
}

static bool is_accused(const Tractor *tractor, gearbox_Recording recording) {
  return count_shafts(tractor, recording, 0, gearbox_Verdict_suspect) > 0;
}

static bool is_rare(const char *name, bool (*goes_wrong)(void), int allowed, int trials) {
  state = 1;
  int errors = 0;
  for (int i = 0; i < trials; i++) errors += goes_wrong();
  printf("%s: %d of %d, with %d allowed\n", name, errors, trials, allowed);
  return errors <= allowed;
}

static bool final_drive_is_accused(void) {
  const int ranges[6][2] = {{20, 30}, {25, 50}, {13, 22}, {45, 60}, {13, 17}, {50, 60}};
  Tractor tractor = draw_tractor(ranges);
  Conditions conditions = usual_conditions;
  conditions.noise = 0.2;
  return is_accused(&tractor, tractor_record_of(&tractor, conditions, seconds_for(&tractor, 48)));
}

static bool rich_meshing_is_doubted(void) {
  const int ranges[6][2] = {{13, 35}, {20, 60}, {13, 35}, {20, 60}, {13, 35}, {20, 60}};
  Tractor tractor = draw_tractor(ranges);
  tractor.harmonics = (double[]){1, 0.5, 0.33, 0.25, 0.2, 0.16};
  tractor.harmonic_count = 6;
  gearbox_Recording recording =
      tractor_record_of(&tractor, usual_conditions, fmax(15, seconds_for(&tractor, 45)));
  return count_shafts(&tractor, recording, 0, gearbox_Verdict_healthy) < 4;
}

static gearbox_Recording record_knocks(const Tractor *tractor, int count) {
  gearbox_Recording recording = tractor_record_of(tractor, usual_conditions, 30);
  for (int i = 0; i < count; i++) tractor_knock(&recording, 30 * draw(), 20);
  return recording;
}

static bool knocks_hide_a_chip(void) {
  Tractor tractor = tractor_with(&(Chip){.gear = 5, .tooth = 20}, 1);
  return count_shafts(&tractor, record_knocks(&tractor, 20), 3, gearbox_Verdict_healthy) > 0;
}

static bool knocks_are_accused(void) {
  Tractor tractor = tractor_with(NULL, 0);
  return is_accused(&tractor, record_knocks(&tractor, 20));
}

static bool knocks_leave_a_chip_unnamed(void) {
  Tractor tractor = tractor_with(&(Chip){.gear = 5, .tooth = 20}, 1);
  gearbox_Report report = report_on(&tractor, record_knocks(&tractor, 20));
  bool is_named = false;
  for (size_t i = 0; i < report.findings.size; i++) {
    gearbox_GearTooth tooth = report.findings.data[i].teeth.data[0];
    is_named |= tooth.gear == 5 && tooth.number == 20;
  }

  gearbox_drop_Report(&report);
  return !is_named;
}

typedef struct {
  int accused;
  int healthy;
} Tally;

static Tally tally_knocks(int knocks, int trials) {
  Tractor tractor = tractor_with(NULL, 0);
  Tally tally = {0};
  for (int trial = 0; trial < trials; trial++) {
    gearbox_Report report = report_on(&tractor, record_knocks(&tractor, knocks));
    bool is_healthy = true;
    for (int i = 0; i < 4; i++) {
      is_healthy &= report.shafts.data[i].verdict.kind == gearbox_Verdict_healthy;
    }

    tally.accused += report.findings.size > 0;
    tally.healthy += is_healthy;
    gearbox_drop_Report(&report);
  }

  printf("%d knocks: %d of %d accused, and %d healthy\n", knocks, tally.accused, trials,
         tally.healthy);
  return tally;
}

static bool a_stony_field_seldom_casts_doubt(void) {
  state = 1;
  Tally twenty = tally_knocks(20, 2000), forty = tally_knocks(40, 1000);
  return twenty.accused + forty.accused <= 2 && twenty.healthy >= 1900;
}

int main(void) {
  bool is_right = true;
  is_right &= is_rare("a sound final drive is accused", final_drive_is_accused, 1, 300);
  is_right &= is_rare("six harmonics aren't healthy", rich_meshing_is_doubted, 1, 200);
  is_right &= is_rare("twenty knocks make a chip healthy", knocks_hide_a_chip, 3, 300);
  is_right &= is_rare("twenty knocks are accused", knocks_are_accused, 0, 300);
  is_right &= is_rare("twenty knocks leave a chip unnamed", knocks_leave_a_chip_unnamed, 15, 300);
  is_right &= a_stony_field_seldom_casts_doubt();
  return !is_right;
}
