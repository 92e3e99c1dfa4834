// Tests that knocks, such as stones', neither hide a chip nor pass for one.
#include "trial.h"

// Records half a minute, with a knock of that height at each of `count` times.
static Trial record_knocks(Tractor tractor, double height, const double *times, size_t count) {
  Trial trial = record(tractor, 30);
  for (size_t i = 0; i < count; i++) tractor_knock(&trial.recording, times[i], height);
  return trial;
}

static void a_knock_neither_hides_a_chip_nor_makes_one(double height) {
  const double time = 4.152;
  Tractor chipped = tractor_with(&(Chip){.gear = 5, .tooth = 20}, 1);
  gearbox_Report report = report_on(record_knocks(chipped, height, &time, 1));
  CHECK(has_one_finding(report, "3 at 5:20"));
  gearbox_drop_Report(&report);

  report = report_on(record_knocks(sound_tractor(), height, &time, 1));
  CHECK(all_shafts_are(report, HEALTHY));
  gearbox_drop_Report(&report);
}

static void knocks_give_no_finding(const double *times, size_t count) {
  gearbox_Report report = report_on(record_knocks(sound_tractor(), 20, times, count));
  CHECK(report.findings.size == 0 && has_verdicts(report, HEALTHY, HEALTHY, TOO_NOISY, HEALTHY));
  gearbox_drop_Report(&report);
}

static void knocks_that_meet_at_one_angle_are_not_a_chip(void) {
  knocks_give_no_finding((double[]){0.307, 1.532, 8.769, 13.058, 13.273, 13.950, 17.217}, 7);
}

static void knocks_that_ring_like_the_meshing_are_not_a_run_of_chips(void) {
  const double times[] = {
    0.0595, 2.5987, 5.2197, 5.5259, 7.1147, 8.1018, 8.9613, 13.6465, 14.1441, 14.2841,
    16.0416, 18.9607, 24.1325, 24.9693, 25.6540, 26.0722, 27.8049, 27.8387, 28.1878, 28.5496,
  };
  knocks_give_no_finding(times, 20);
}

static void a_peak_that_knocks_obscure_is_too_noisy_under_a_low_limit(void) {
  const double times[] = {10.572, 14.893, 23.601};
  gearbox_Report report = report_on(record_knocks(sound_tractor(), 20, times, 3));
  CHECK(report.findings.size == 0 && has_verdicts(report, HEALTHY, HEALTHY, HEALTHY, TOO_NOISY));
  CHECK(has_limit(report.shafts.data[3], 0.73, 0.01));
  gearbox_drop_Report(&report);
}

int main(void) {
  a_knock_neither_hides_a_chip_nor_makes_one(15);
  a_knock_neither_hides_a_chip_nor_makes_one(30);
  knocks_that_meet_at_one_angle_are_not_a_chip();
  knocks_that_ring_like_the_meshing_are_not_a_run_of_chips();
  a_peak_that_knocks_obscure_is_too_noisy_under_a_low_limit();
}
