// Tests a vibration sensor that works for only part of the test.
#include <math.h>

#include "trial.h"

// Records a minute, in which the sensor is silent from `start` until `end`.
static Trial record_dropout(Tractor tractor, double start, double end) {
  Trial trial = record(tractor, 60);
  tractor_drop_out(&trial.recording, start, end, 0);
  return trial;
}

static void a_sensor_that_falls_off_leaves_slow_shafts_unheard(double time, Verdict shaft_2) {
  gearbox_Report report = report_on(record_dropout(sound_tractor(), time, INFINITY));
  CHECK(report.findings.size == 0 && has_verdicts(report, HEALTHY, HEALTHY, shaft_2, NOT_HEARD));
  gearbox_drop_Report(&report);
}

static void a_chip_is_found_before_the_sensor_falls_off(double time, Verdict shaft_2) {
  gearbox_Report report = report_on(record_dropout(demo_tractor(), time, INFINITY));
  CHECK(has_one_finding(report, "1 at 1:30 2:12"));
  CHECK(has_verdicts(report, HEALTHY, SUSPECT, shaft_2, NOT_HEARD));
  gearbox_drop_Report(&report);
}

static void half_a_second_clears_no_shaft_and_blames_none(Tractor tractor) {
  gearbox_Report report = report_on(record_dropout(tractor, 0.5, INFINITY));
  CHECK(report.findings.size == 0 && all_shafts_are(report, NOT_HEARD));
  gearbox_drop_Report(&report);
}

static void dead_turns_do_not_hide_a_chip(void) {
  Tractor tractor = tractor_with(&(Chip){.gear = 3, .tooth = 10}, 1);
  gearbox_Report report = report_on(record_dropout(tractor, 4.7, INFINITY));
  CHECK(has_one_finding(report, "2 at 3:10 4:3"));
  gearbox_drop_Report(&report);
}

static void heights_and_limits_shrink_with_the_live_turns(void) {
  gearbox_Report report = report_on(record(demo_tractor(), 60));
  CHECK(has_one_finding(report, "1 at 1:30 2:12") && has_size(report.findings.data[0], 1.42, 75.9));
  gearbox_drop_Report(&report);

  report = report_on(record_dropout(demo_tractor(), 10, INFINITY));
  CHECK(has_one_finding(report, "1 at 1:30 2:12") && has_size(report.findings.data[0], 0.23, 32.8));
  CHECK(has_verdicts(report, HEALTHY, SUSPECT, HEALTHY, NOT_HEARD));
  const double limits[] = {0.03, 0.04, 0.07, 0.21};
  const size_t turns[] = {1720, 824, 277, 52};
  for (int i = 0; i < 4; i++) {
    gearbox_Shaft shaft = report.shafts.data[i];
    CHECK(has_limit(shaft, limits[i], 0.01) && shaft.turns.size == turns[i]);
  }

  gearbox_drop_Report(&report);
}

static void turns_count_again_once_the_sensor_comes_back(void) {
  gearbox_Report report = report_on(record_dropout(demo_tractor(), 20, 40));
  CHECK(has_one_finding(report, "1 at 1:30 2:12") && has_size(report.findings.data[0], 0.93, 63.8));
  CHECK(has_verdicts(report, HEALTHY, SUSPECT, HEALTHY, HEALTHY));
  gearbox_drop_Report(&report);
}

static void under_2_live_turns_only_the_average_is_not_0(void) {
  gearbox_Report report = report_on(record_dropout(sound_tractor(), 1.5, INFINITY));
  CHECK(report.findings.size == 0 && has_verdicts(report, HEALTHY, HEALTHY, NOT_HEARD, NOT_HEARD));
  gearbox_Shaft shaft = report.shafts.data[3];
  CHECK(shaft.turns.size == 52 && shaft.teeth.size == 71);
  CHECK(shaft.residual.size > 0 && measures_0(shaft) && !is_all_0(shaft.average));
  gearbox_drop_Report(&report);
}

static void two_chips_are_found_despite_a_knock_and_a_dropout(void) {
  const Chip chips[] = {{.gear = 1, .tooth = 30}, {.gear = 5, .tooth = 20}};
  Trial trial = record_dropout(tractor_with(chips, 2), 45, INFINITY);
  tractor_knock(&trial.recording, 4.152, 20);
  gearbox_Report report = report_on(trial);
  CHECK(report.findings.size == 2 && has_verdicts(report, HEALTHY, SUSPECT, HEALTHY, SUSPECT));
  const gearbox_Finding *found = report.findings.data;
  CHECK(names(found[0], "3 at 5:20") && has_size(found[0], 1.14, 11.1));
  CHECK(names(found[1], "1 at 1:30 2:12") && has_size(found[1], 1.06, 65.3));
  gearbox_drop_Report(&report);
}

int main(void) {
  a_sensor_that_falls_off_leaves_slow_shafts_unheard(3, NOT_HEARD);
  a_sensor_that_falls_off_leaves_slow_shafts_unheard(5.5, HEALTHY);
  a_chip_is_found_before_the_sensor_falls_off(3, NOT_HEARD);
  a_chip_is_found_before_the_sensor_falls_off(5.5, HEALTHY);
  half_a_second_clears_no_shaft_and_blames_none(sound_tractor());
  half_a_second_clears_no_shaft_and_blames_none(demo_tractor());
  dead_turns_do_not_hide_a_chip();
  heights_and_limits_shrink_with_the_live_turns();
  turns_count_again_once_the_sensor_comes_back();
  under_2_live_turns_only_the_average_is_not_0();
  two_chips_are_found_despite_a_knock_and_a_dropout();
}
