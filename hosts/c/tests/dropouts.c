// Tests a vibration sensor that works for only part of the test.
#include <math.h>

#include "trial.h"

// Records a minute, in which the sensor is silent from `start` until `end`.
static Trial record_dropout(Tractor tractor, double start, double end) {
  Trial trial = record(tractor, 60);
  tractor_drop_out(&trial.recording, start, end, 0);
  return trial;
}

static void a_sensor_that_falls_off_leaves_slow_shafts_unheard(double time, Verdict shaft_2) {
  gearbox_Report report = report_on(record_dropout(sound_tractor(), time, INFINITY));
  CHECK(report.findings.size == 0 && has_verdicts(report, HEALTHY, HEALTHY, shaft_2, NOT_HEARD));
  gearbox_drop_Report(&report);
}

static void a_chip_is_found_before_the_sensor_falls_off(double time, Verdict shaft_2) {
  gearbox_Report report = report_on(record_dropout(demo_tractor(), time, INFINITY));
  CHECK(has_one_finding(report, "1 at 1:30 2:12"));
  CHECK(has_verdicts(report, HEALTHY, SUSPECT, shaft_2, NOT_HEARD));
  gearbox_drop_Report(&report);
}

static void half_a_second_clears_no_shaft_and_blames_none(Tractor tractor) {
  gearbox_Report report = report_on(record_dropout(tractor, 0.5, INFINITY));
  CHECK(report.findings.size == 0 && all_shafts_are(report, NOT_HEARD));
  gearbox_drop_Report(&report);
}

static void dead_turns_do_not_hide_a_chip(void) {
  Tractor tractor = tractor_with(&(Chip){.gear = 3, .tooth = 10}, 1);
  gearbox_Report report = report_on(record_dropout(tractor, 4.7, INFINITY));
  CHECK(has_one_finding(report, "2 at 3:10 4:3"));
  gearbox_drop_Report(&report);
}

int main(void) {
  a_sensor_that_falls_off_leaves_slow_shafts_unheard(3, NOT_HEARD);
  a_sensor_that_falls_off_leaves_slow_shafts_unheard(5.5, HEALTHY);
  a_chip_is_found_before_the_sensor_falls_off(3, NOT_HEARD);
  a_chip_is_found_before_the_sensor_falls_off(5.5, HEALTHY);
  half_a_second_clears_no_shaft_and_blames_none(sound_tractor());
  half_a_second_clears_no_shaft_and_blames_none(demo_tractor());
  dead_turns_do_not_hide_a_chip();
}
