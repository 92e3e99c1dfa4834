// Tests the library as C sees it, and at the size of a long field test.
#include <math.h>
#include <stdio.h>
#include <stdlib.h>
#include <string.h>
#include <time.h>

#include "gearbox.h"
#include "tractor.h"

#define CHECK(condition) check(condition, #condition, __LINE__)

static void check(bool holds, const char *condition, int line) {
  if (holds) return;
  fprintf(stderr, "tests.c:%d: failed: %s\n", line, condition);
  exit(1);
}

static gearbox_ReportOrProblem analyze_allowing(const gearbox_Recording *recording,
                                                double allowance) {
  gearbox_Options options = gearbox_default_options();
  options.allowance = allowance;
  return gearbox_analyze(recording, tractor_gears, tractor_meshes, &options);
}

static gearbox_ReportOrProblem analyze(const gearbox_Recording *recording) {
  return analyze_allowing(recording, gearbox_default_options().allowance);
}

static gearbox_Report accepted(gearbox_ReportOrProblem result) {
  CHECK(result.kind == gearbox_ReportOrProblem_ok);
  CHECK(result.ok.shafts.size == 4);
  return result.ok;
}

static gearbox_Report report_on(const gearbox_Recording *recording) {
  return accepted(analyze(recording));
}

static bool is_healthy(gearbox_Shaft shaft) {
  return shaft.verdict.kind == gearbox_Verdict_healthy;
}

static bool is_untested(gearbox_Shaft shaft, gearbox_Untested reason) {
  return shaft.verdict.kind == gearbox_Verdict_untested && shaft.verdict.untested == reason;
}

static const Chip demo_chip = {.gear = 1, .tooth = 30};

// `expected` has a letter for each shaft: healthy, suspect, masked, not heard or otherwise
// untested.
static bool has_verdicts(gearbox_Report report, const char *expected) {
  for (size_t i = 0; i < report.shafts.size; i++) {
    gearbox_Shaft shaft = report.shafts.data[i];
    char letter = is_healthy(shaft) ? 'h' : 'u';
    if (shaft.verdict.kind == gearbox_Verdict_suspect) letter = 's';
    if (is_untested(shaft, gearbox_Untested_masked)) letter = 'm';
    if (is_untested(shaft, gearbox_Untested_meshing_not_heard)) letter = 'n';
    if (letter != expected[i]) return false;
  }

  return true;
}

// `expected` has the finding's shafts, and then each of its teeth as GEAR:TOOTH.
static bool names(gearbox_Finding finding, const char *expected) {
  char text[512] = "", *end = text;
  for (size_t i = 0; i < finding.shafts.size; i++) {
    end += sprintf(end, "%d ", (int)finding.shafts.data[i]);
  }

  end += sprintf(end, "at");
  for (size_t i = 0; i < finding.teeth.size; i++) {
    gearbox_GearTooth tooth = finding.teeth.data[i];
    end += sprintf(end, " %d:%d", (int)tooth.gear, (int)tooth.number);
  }

  return strcmp(text, expected) == 0;
}

static gearbox_Report report_after_knock(const Chip *chip, double height) {
  gearbox_Recording recording = tractor_record(30, chip);
  tractor_knock(&recording, 4.152, height);
  gearbox_Report report = report_on(&recording);
  tractor_free(&recording);
  return report;
}

static void a_knock_neither_hides_a_chip_nor_makes_one(double height) {
  gearbox_Report report = report_after_knock(&(Chip){.gear = 5, .tooth = 20}, height);
  CHECK(report.findings.size == 1 && names(report.findings.data[0], "3 at 5:20"));
  gearbox_drop_Report(&report);

  report = report_after_knock(NULL, height);
  CHECK(has_verdicts(report, "hhhh"));
  gearbox_drop_Report(&report);
}

static void knocks_give_no_finding(const double *times, size_t count) {
  gearbox_Recording recording = tractor_record(30, NULL);
  for (size_t i = 0; i < count; i++) tractor_knock(&recording, times[i], 20);
  gearbox_Report report = report_on(&recording);
  CHECK(report.findings.size == 0 && has_verdicts(report, "hhuh"));
  CHECK(is_untested(report.shafts.data[2], gearbox_Untested_too_noisy));
  gearbox_drop_Report(&report);
  tractor_free(&recording);
}

static void knocks_that_meet_at_one_angle_are_not_a_chip(void) {
  knocks_give_no_finding((double[]){0.307, 1.532, 8.769, 13.058, 13.273, 13.950, 17.217}, 7);
}

static void knocks_that_ring_like_the_meshing_are_not_a_run_of_chips(void) {
  const double times[] = {
    0.0595, 2.5987, 5.2197, 5.5259, 7.1147, 8.1018, 8.9613, 13.6465, 14.1441, 14.2841,
    16.0416, 18.9607, 24.1325, 24.9693, 25.6540, 26.0722, 27.8049, 27.8387, 28.1878, 28.5496,
  };
  knocks_give_no_finding(times, 20);
}

static double to_millisecond(double time) { return round(time * 1000) / 1000; }
static double to_tenth_millisecond(double time) { return round(time * 10000) / 10000; }
static double to_sample(double time) { return round(time * 25600) / 25600; }
static double late_by_5_ms(double time) { return time + 0.005; }
static double fast_by_20_ppm(double time) { return time * 1.00002; }
static double fast_by_10_ppm(double time) { return time * 1.00001; }

static gearbox_Report report_timed_by(double (*timer)(double), double seconds, const Chip *chip) {
  gearbox_Recording recording = tractor_record(seconds, chip);
  double *times = (double *)recording.pulse_times.data;
  for (size_t i = 0; i < recording.pulse_times.size; i++) times[i] = timer(times[i]);
  gearbox_Report report = report_on(&recording);
  tractor_free(&recording);
  return report;
}

static void a_badly_timed_chip_is_untested(double (*timer)(double), double seconds, Chip chip) {
  gearbox_Report report = report_timed_by(timer, seconds, &chip);
  gearbox_Shaft shaft = report.shafts.data[tractor_gears.data[chip.gear].shaft];
  CHECK(is_untested(shaft, gearbox_Untested_bad_timing) && report.findings.size == 0);
  gearbox_drop_Report(&report);
}

static void good_enough_timing_changes_no_verdict(double (*timer)(double)) {
  gearbox_Report report = report_timed_by(timer, 60, NULL);
  CHECK(has_verdicts(report, "hhhh"));
  gearbox_drop_Report(&report);

  report = report_timed_by(timer, 60, &demo_chip);
  CHECK(report.findings.size == 1 && names(report.findings.data[0], "1 at 1:30 2:12"));
  gearbox_drop_Report(&report);
}

// Tests for a minute, in which the sensor doesn't work from `start` until `end`.
static gearbox_Report report_with_dropout(const Chip *chip, double start, double end, double hiss) {
  gearbox_Recording recording = tractor_record(60, chip);
  tractor_drop_out(&recording, start, end, hiss);
  gearbox_Report report = report_on(&recording);
  tractor_free(&recording);
  return report;
}

static void a_sensor_that_falls_off_leaves_slow_shafts_unheard(double time, const char *expected) {
  gearbox_Report report = report_with_dropout(NULL, time, INFINITY, 0);
  CHECK(report.findings.size == 0 && has_verdicts(report, expected));
  gearbox_drop_Report(&report);
}

static void a_chip_is_found_before_the_sensor_falls_off(double time, const char *expected) {
  gearbox_Report report = report_with_dropout(&demo_chip, time, INFINITY, 0);
  CHECK(report.findings.size == 1 && names(report.findings.data[0], "1 at 1:30 2:12"));
  CHECK(has_verdicts(report, expected));
  gearbox_drop_Report(&report);
}

static void half_a_second_of_a_chip_clears_no_shaft_and_blames_no_other(void) {
  gearbox_Report report = report_with_dropout(&demo_chip, 0.5, INFINITY, 0);
  CHECK(report.findings.size == 0 && has_verdicts(report, "nnnn"));
  gearbox_drop_Report(&report);
}

static void dead_turns_do_not_hide_a_chip(void) {
  gearbox_Report report = report_with_dropout(&(Chip){.gear = 3, .tooth = 10}, 4.7, INFINITY, 0);
  CHECK(report.findings.size == 1 && names(report.findings.data[0], "2 at 3:10 4:3"));
  gearbox_drop_Report(&report);
}

int main(void) {
  a_knock_neither_hides_a_chip_nor_makes_one(15);
  a_knock_neither_hides_a_chip_nor_makes_one(30);
  knocks_that_meet_at_one_angle_are_not_a_chip();
  knocks_that_ring_like_the_meshing_are_not_a_run_of_chips();
  a_badly_timed_chip_is_untested(to_millisecond, 15, (Chip){.gear = 0, .tooth = 10});
  a_badly_timed_chip_is_untested(to_millisecond, 120, (Chip){.gear = 0, .tooth = 10});
  a_badly_timed_chip_is_untested(late_by_5_ms, 60, demo_chip);
  a_badly_timed_chip_is_untested(fast_by_20_ppm, 120, demo_chip);
  a_badly_timed_chip_is_untested(fast_by_10_ppm, 600, demo_chip);
  good_enough_timing_changes_no_verdict(to_tenth_millisecond);
  good_enough_timing_changes_no_verdict(to_sample);
  a_sensor_that_falls_off_leaves_slow_shafts_unheard(3, "hhnn");
  a_sensor_that_falls_off_leaves_slow_shafts_unheard(5.5, "hhhn");
  a_sensor_that_falls_off_leaves_slow_shafts_unheard(0.5, "nnnn");
  a_chip_is_found_before_the_sensor_falls_off(3, "hsnn");
  a_chip_is_found_before_the_sensor_falls_off(5.5, "hshn");
  half_a_second_of_a_chip_clears_no_shaft_and_blames_no_other();
  dead_turns_do_not_hide_a_chip();
}
