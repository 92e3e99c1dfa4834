// Tests the detection limit, and the allowance that it's held to.
#include "trial.h"

static Trial allowing(double allowance, Trial trial) {
  trial.options.allowance = allowance;
  return trial;
}

static bool has_rough_limit(gearbox_Shaft shaft, double limit) {
  return has_limit(shaft, limit, limit / 5);
}

static void each_limit_is_reported_and_held_to_the_allowance(void) {
  Trial trial = record(sound_tractor(), 60);
  gearbox_Report report = report_on(copy_of(trial));
  CHECK(all_shafts_are(report, HEALTHY));
  const double limits[] = {0.08, 0.11, 0.18, 0.50};
  for (int i = 0; i < 4; i++) CHECK(has_rough_limit(report.shafts.data[i], limits[i]));
  gearbox_drop_Report(&report);

  report = report_on(allowing(0.3, trial));
  CHECK(has_verdicts(report, HEALTHY, HEALTHY, HEALTHY, TOO_NOISY));
  gearbox_drop_Report(&report);
}

static void a_small_allowance_changes_only_healthy_shafts(double allowance, Verdict sound) {
  gearbox_Report report = report_on(allowing(allowance, record(demo_tractor(), 15)));
  const gearbox_Shaft *shafts = report.shafts.data;
  CHECK(has_verdicts(report, sound, SUSPECT, sound, TOO_FEW_TURNS));
  CHECK(ranks_first(shafts[1], 1, 30) && is_near(shafts[1].teeth.data[0].score, 37.7, 0.05));
  CHECK(shafts[1].detection_limit.is_some && shafts[3].detection_limit.is_some);
  gearbox_drop_Report(&report);
}

static void a_chip_that_a_pump_drowns_out_is_untested(void) {
  Tractor tractor = tractor_with(&(Chip){.gear = 0, .tooth = 7}, 1);
  tractor.pump = 1;
  gearbox_Report report = report_on(record(tractor, 60));
  gearbox_Shaft shaft = report.shafts.data[0];
  CHECK(has_verdicts(report, TOO_NOISY, HEALTHY, HEALTHY, ANY) && has_rough_limit(shaft, 6));
  CHECK(shaft.average.size > 0 && shaft.residual.size > 0 && shaft.teeth.size == 23);
  gearbox_drop_Report(&report);
}

static void a_chip_that_noise_drowns_out_is_untested_unless_allowed(void) {
  Tractor tractor = tractor_with(&(Chip){.gear = 5, .tooth = 30}, 1);
  tractor.noise = 8;
  Trial trial = record(tractor, 60);
  gearbox_Report report = report_on(copy_of(trial));
  CHECK(has_verdicts(report, HEALTHY, ANY, TOO_NOISY, TOO_NOISY));
  CHECK(has_rough_limit(report.shafts.data[2], 1.4) && has_rough_limit(report.shafts.data[3], 3.4));
  gearbox_drop_Report(&report);

  report = report_on(allowing(5, trial));
  CHECK(all_shafts_are(report, HEALTHY));
  gearbox_drop_Report(&report);
}

int main(void) {
  each_limit_is_reported_and_held_to_the_allowance();
  a_small_allowance_changes_only_healthy_shafts(1, HEALTHY);
  a_small_allowance_changes_only_healthy_shafts(0.01, TOO_NOISY);
  a_chip_that_a_pump_drowns_out_is_untested();
  a_chip_that_noise_drowns_out_is_untested_unless_allowed();
}
