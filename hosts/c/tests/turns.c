// Tests shafts that have too few turns, or too few samples for each tooth.
#include <math.h>

#include "trial.h"

static bool is_short(gearbox_Shaft shaft, size_t turns) {
  return verdict_of(shaft) == TOO_FEW_TURNS && shaft.turns.size == turns;
}

// Whether the shaft has both traces, that many teeth, and `limit` to within 0.02.
static bool is_measured(gearbox_Shaft shaft, size_t teeth, double limit) {
  return shaft.average.size > 0 && shaft.residual.size == shaft.average.size &&
         shaft.teeth.size == teeth && has_limit(shaft, limit, 0.02);
}

static bool is_unmeasured(gearbox_Shaft shaft) {
  return shaft.average.size == 0 && shaft.residual.size == 0 && shaft.teeth.size == 0 &&
         !shaft.detection_limit.is_some;
}

static void a_shaft_with_too_few_turns_is_measured(void) {
  gearbox_Report report = report_on(record(demo_tractor(), 15));
  gearbox_Shaft shaft = report.shafts.data[3];
  CHECK(is_short(shaft, 12) && is_measured(shaft, 71, 1.10));
  CHECK(is_near(shaft.teeth.data[0].score, 3.6, 0.1));
  gearbox_drop_Report(&report);
}

static void a_higher_minimum_changes_no_measurement(void) {
  Trial trial = record(sound_tractor(), 60);
  gearbox_Report usual = report_on(copy_of(trial));
  trial.options.min_turns = 100;
  gearbox_Report strict = report_on(trial);

  gearbox_Shaft shaft = strict.shafts.data[3];
  CHECK(is_short(shaft, 52) && is_measured(shaft, 71, 0.51));
  CHECK(have_same_measurements(shaft, usual.shafts.data[3]));
  gearbox_drop_Report(&strict);
  gearbox_drop_Report(&usual);
}

static void two_turns_are_measured(void) {
  gearbox_Report report = report_on(record(sound_tractor(), 2.5));
  const gearbox_Shaft *shafts = report.shafts.data;
  CHECK(is_short(shafts[2], 12) && is_measured(shafts[2], 70, 0.93));
  for (int number = 0; number < 53; number++) CHECK(tooth_of(report, 3, number).score > 0);
  for (int number = 0; number < 17; number++) CHECK(tooth_of(report, 4, number).score > 0);
  CHECK(is_short(shafts[3], 2) && is_measured(shafts[3], 71, 2.31));
  gearbox_drop_Report(&report);
}

static void one_turn_is_not_measured(void) {
  gearbox_Report report = report_on(record(sound_tractor(), 2));
  const gearbox_Shaft *shafts = report.shafts.data;
  CHECK(is_short(shafts[2], 10) && is_measured(shafts[2], 70, 0.99));
  CHECK(is_short(shafts[3], 1) && is_unmeasured(shafts[3]));
  gearbox_drop_Report(&report);
}

static void nothing_is_measured_with_no_pulses(void) {
  Trial trial = record(sound_tractor(), 15);
  trial.recording.pulse_times.size = 0;
  gearbox_Report report = report_on(trial);
  for (int i = 0; i < 4; i++) CHECK(is_unmeasured(report.shafts.data[i]));
  gearbox_drop_Report(&report);
}

static void a_dead_sensor_measures_0_over_a_few_turns(void) {
  Trial trial = record(sound_tractor(), 15);
  tractor_drop_out(&trial.recording, 0, INFINITY, 0);
  gearbox_Report report = report_on(trial);
  gearbox_Shaft shaft = report.shafts.data[3];
  CHECK(is_short(shaft, 12) && is_measured(shaft, 71, 0));
  CHECK(is_all_0(shaft.average) && measures_0(shaft));
  gearbox_drop_Report(&report);
}

static Tractor sampled_at(double sample_rate, Tractor tractor) {
  tractor.sample_rate = sample_rate;
  return tractor;
}

static void a_shaft_that_is_sampled_too_slowly_is_not_measured(void) {
  gearbox_Report report = report_on(record(sampled_at(1000, sound_tractor()), 15));
  const gearbox_Shaft *shafts = report.shafts.data;
  CHECK(has_verdicts(report, SAMPLED_TOO_SLOWLY, SAMPLED_TOO_SLOWLY, ANY, ANY));
  for (int i = 0; i < 2; i++) CHECK(shafts[i].turns.size == 0 && is_unmeasured(shafts[i]));
  CHECK(is_short(shafts[3], 12) && is_measured(shafts[3], 71, 1.54));
  gearbox_drop_Report(&report);
}

static void a_chip_that_is_sampled_too_coarsely_is_untested(void) {
  gearbox_Report report = report_on(record(sampled_at(1500, demo_tractor()), 15));
  CHECK(has_verdicts(report, NEEDS_FASTER_SAMPLING, NEEDS_FASTER_SAMPLING, ANY, ANY));
  CHECK(report.shafts.data[0].turns.size == 426 && report.shafts.data[1].turns.size == 204);
  gearbox_drop_Report(&report);
}

static void a_chip_that_shows_despite_coarse_sampling_is_blamed(void) {
  gearbox_Report report = report_on(record(sampled_at(1500, demo_tractor()), 60));
  gearbox_Shaft shaft = report.shafts.data[1];
  CHECK(verdict_of(shaft) == SUSPECT && ranks_first(shaft, 1, 30));
  CHECK(is_near(shaft.teeth.data[0].score, 9.3, 0.05));
  gearbox_drop_Report(&report);
}

// The first mesh gets 4.94 samples for each tooth at 3,400 a second, and 5.09 at 3,500.
static void healthy_takes_five_samples_for_each_tooth(void) {
  gearbox_Report report = report_on(record(sampled_at(3400, sound_tractor()), 60));
  CHECK(has_verdicts(report, NEEDS_FASTER_SAMPLING, NEEDS_FASTER_SAMPLING, HEALTHY, HEALTHY));
  gearbox_drop_Report(&report);

  report = report_on(record(sampled_at(3500, sound_tractor()), 60));
  CHECK(all_shafts_are(report, HEALTHY));
  gearbox_drop_Report(&report);
}

int main(void) {
  a_shaft_with_too_few_turns_is_measured();
  a_higher_minimum_changes_no_measurement();
  two_turns_are_measured();
  one_turn_is_not_measured();
  nothing_is_measured_with_no_pulses();
  a_dead_sensor_measures_0_over_a_few_turns();
  a_shaft_that_is_sampled_too_slowly_is_not_measured();
  a_chip_that_is_sampled_too_coarsely_is_untested();
  a_chip_that_shows_despite_coarse_sampling_is_blamed();
  healthy_takes_five_samples_for_each_tooth();
}
