// Tests the library as C sees it, and at the size of a long field test.
#include <math.h>
#include <stdio.h>
#include <stdlib.h>
#include <string.h>
#include <time.h>

#include "gearbox.h"
#include "tractor.h"

#define CHECK(condition) check(condition, #condition, __LINE__)

static void check(bool holds, const char *condition, int line) {
  if (holds) return;
  fprintf(stderr, "tests.c:%d: failed: %s\n", line, condition);
  exit(1);
}

static gearbox_ReportOrProblem analyze_allowing(const gearbox_Recording *recording,
                                                double allowance) {
  gearbox_Options options = gearbox_default_options();
  options.allowance = allowance;
  return gearbox_analyze(recording, tractor_gears, tractor_meshes, &options);
}

static gearbox_ReportOrProblem analyze(const gearbox_Recording *recording) {
  return analyze_allowing(recording, gearbox_default_options().allowance);
}

static gearbox_Report accepted(gearbox_ReportOrProblem result) {
  CHECK(result.kind == gearbox_ReportOrProblem_ok);
  CHECK(result.ok.shafts.size == 4);
  return result.ok;
}

static gearbox_Report report_on(const gearbox_Recording *recording) {
  return accepted(analyze(recording));
}

static bool is_healthy(gearbox_Shaft shaft) {
  return shaft.verdict.kind == gearbox_Verdict_healthy;
}

static bool is_untested(gearbox_Shaft shaft, gearbox_Untested reason) {
  return shaft.verdict.kind == gearbox_Verdict_untested && shaft.verdict.untested == reason;
}

static const Chip demo_chip = {.gear = 1, .tooth = 30};

static void a_sound_gearbox_is_healthy(void) {
  gearbox_Recording recording = tractor_record(40, NULL);
  gearbox_Report report = report_on(&recording);
  for (int i = 0; i < 4; i++) CHECK(report.shafts.data[i].verdict.kind == gearbox_Verdict_healthy);
  gearbox_drop_Report(&report);
  tractor_free(&recording);
}

static void a_chip_stays_on_its_tooth_for_ten_minutes(void) {
  gearbox_Recording recording = tractor_record(600, &(Chip){.gear = 5, .tooth = 64});
  clock_t start = clock();
  gearbox_Report report = report_on(&recording);
  printf("analyzed %zu samples in %.2f s\n", recording.samples.size,
         (double)(clock() - start) / CLOCKS_PER_SEC);

  for (int i = 0; i < 3; i++) CHECK(report.shafts.data[i].verdict.kind == gearbox_Verdict_healthy);
  CHECK(report.shafts.data[3].verdict.kind == gearbox_Verdict_suspect);

  gearbox_ToothList teeth = report.shafts.data[3].teeth;
  CHECK(teeth.size == 71);
  CHECK(teeth.data[0].gear == 5 && teeth.data[0].number == 64);
  CHECK(teeth.data[0].is_suspicious && !teeth.data[1].is_suspicious);
  CHECK(report.findings.size == 1 && report.findings.data[0].teeth.data[0].number == 64);
  gearbox_drop_Report(&report);
  tractor_free(&recording);
}

static gearbox_Report report_at(double sample_rate, double seconds, const Chip *chip) {
  Conditions conditions = usual_conditions;
  conditions.sample_rate = sample_rate;
  gearbox_Recording recording = tractor_record_in(conditions, seconds, chip);
  gearbox_Report report = report_on(&recording);
  tractor_free(&recording);
  return report;
}

static gearbox_Report report_of(const Tractor *tractor, double noise, double seconds) {
  Conditions conditions = usual_conditions;
  conditions.noise = noise;
  gearbox_GearSlice gears = {tractor->gears, tractor_gears.size};
  gearbox_Recording recording = tractor_record_of(tractor, conditions, seconds);
  gearbox_Options options = gearbox_default_options();
  gearbox_Report report = accepted(gearbox_analyze(&recording, gears, tractor_meshes, &options));
  tractor_free(&recording);
  return report;
}

// Tests for a minute, with `driver` teeth on gear 0 and `driven` on gear 1.
static gearbox_Report report_with(int driver, int driven, const Chip *chips, size_t chip_count) {
  Tractor tractor = tractor_with(chips, chip_count);
  tractor.gears[0].teeth = driver;
  tractor.gears[1].teeth = driven;
  return report_of(&tractor, usual_conditions.noise, 60);
}

// `expected` has a letter for each shaft: healthy, suspect, masked, not heard or otherwise
// untested.
static bool has_verdicts(gearbox_Report report, const char *expected) {
  for (size_t i = 0; i < report.shafts.size; i++) {
    gearbox_Shaft shaft = report.shafts.data[i];
    char letter = is_healthy(shaft) ? 'h' : 'u';
    if (shaft.verdict.kind == gearbox_Verdict_suspect) letter = 's';
    if (is_untested(shaft, gearbox_Untested_masked)) letter = 'm';
    if (is_untested(shaft, gearbox_Untested_meshing_not_heard)) letter = 'n';
    if (letter != expected[i]) return false;
  }

  return true;
}

// `expected` has the finding's shafts, and then each of its teeth as GEAR:TOOTH.
static bool names(gearbox_Finding finding, const char *expected) {
  char text[512] = "", *end = text;
  for (size_t i = 0; i < finding.shafts.size; i++) {
    end += sprintf(end, "%d ", (int)finding.shafts.data[i]);
  }

  end += sprintf(end, "at");
  for (size_t i = 0; i < finding.teeth.size; i++) {
    gearbox_GearTooth tooth = finding.teeth.data[i];
    end += sprintf(end, " %d:%d", (int)tooth.gear, (int)tooth.number);
  }

  return strcmp(text, expected) == 0;
}

static bool is_at(gearbox_Finding found, double angle) { return fabs(found.angle - angle) <= 1; }

static bool has_height(gearbox_Finding found, double height) {
  return fabs(found.height - height) <= 0.1;
}

static bool has_score(gearbox_Finding found, double score) {
  return fabs(found.score - score) <= 0.05;
}

static gearbox_Tooth tooth_of(gearbox_Report report, int gear, int number) {
  gearbox_ToothList teeth = report.shafts.data[tractor_gears.data[gear].shaft].teeth;
  for (size_t rank = 0;; rank++) {
    CHECK(rank < teeth.size);
    if (teeth.data[rank].gear == gear && teeth.data[rank].number == number) return teeth.data[rank];
  }
}

static bool belongs(gearbox_Report report, int gear, int number, int finding) {
  gearbox_Tooth tooth = tooth_of(report, gear, number);
  return tooth.is_suspicious && tooth.finding.is_some && tooth.finding.value == finding;
}

static void a_longer_test_raises_the_score_and_not_the_height(double seconds, double score) {
  gearbox_Report report = report_at(usual_conditions.sample_rate, seconds, &demo_chip);
  CHECK(report.findings.size == 1 && has_verdicts(report, seconds == 15 ? "hshu" : "hshh"));
  gearbox_Finding found = report.findings.data[0];
  CHECK(names(found, "1 at 1:30 2:12") && is_at(found, 232));
  CHECK(has_height(found, 1.4) && has_score(found, score));
  gearbox_drop_Report(&report);

  report = report_at(usual_conditions.sample_rate, seconds, NULL);
  CHECK(report.findings.size == 0);
  gearbox_drop_Report(&report);
}

static void echoes_belong_to_their_fault(void) {
  gearbox_Report report = report_with(24, 36, &(Chip){.gear = 0, .tooth = 7}, 1);
  CHECK(report.findings.size == 1 && has_verdicts(report, "smhh"));
  gearbox_Finding found = report.findings.data[0];
  CHECK(names(found, "0 at 0:7") && is_at(found, 109.5) && has_height(found, 1.4));
  CHECK(belongs(report, 1, 7, 0) && belongs(report, 1, 19, 0) && belongs(report, 1, 31, 0));
  CHECK(belongs(report, 2, 3, 0) && belongs(report, 2, 10, 0) && belongs(report, 2, 16, 0));

  gearbox_Shaft masked = report.shafts.data[1];
  CHECK(masked.average.size > 0 && masked.residual.size > 0 && masked.detection_limit.is_some);
  CHECK(masked.teeth.size == 36 + 19);
  gearbox_drop_Report(&report);
}

static void a_chip_that_is_fainter_than_the_echoes_gets_its_own_finding(void) {
  const Chip chips[] = {{.gear = 0, .tooth = 7}, {.gear = 1, .tooth = 25, .is_small = true}};
  gearbox_Report report = report_with(24, 36, chips, 2);
  CHECK(report.findings.size == 2 && has_verdicts(report, "sshh"));
  const gearbox_Finding *found = report.findings.data;
  CHECK(names(found[0], "0 at 0:7") && is_at(found[0], 109.5) && has_height(found[0], 1.4));
  CHECK(names(found[1], "1 at 1:25 2:13") && is_at(found[1], 253) && has_height(found[1], 0.65));
  CHECK(has_score(found[1], 39.85) && found[1].score < tooth_of(report, 1, 31).score);
  CHECK(belongs(report, 0, 1, 1) && belongs(report, 0, 13, 1) && belongs(report, 1, 31, 0));
  gearbox_drop_Report(&report);
}

static void one_fault_on_the_faster_shaft_explains_evenly_spaced_marks(void) {
  gearbox_Report report = report_with(20, 40, &(Chip){.gear = 0, .tooth = 7}, 1);
  CHECK(report.findings.size == 1 && has_verdicts(report, "smhh"));
  CHECK(names(report.findings.data[0], "0 at 0:7") && is_at(report.findings.data[0], 131.5));
  CHECK(belongs(report, 1, 7, 0) && belongs(report, 1, 27, 0));
  gearbox_drop_Report(&report);
}

static void a_chip_on_the_slower_shaft_masks_the_faster(void) {
  gearbox_Report report = report_with(20, 40, &(Chip){.gear = 1, .tooth = 30}, 1);
  CHECK(report.findings.size == 1 && has_verdicts(report, "mshh"));
  CHECK(names(report.findings.data[0], "1 at 1:30 2:14") && is_at(report.findings.data[0], 273));
  CHECK(belongs(report, 0, 10, 0));
  gearbox_drop_Report(&report);
}

static void shafts_of_one_speed_share_a_finding(void) {
  gearbox_Report report = report_with(30, 30, &(Chip){.gear = 1, .tooth = 7}, 1);
  CHECK(report.findings.size == 1 && has_verdicts(report, "sshh"));
  gearbox_Finding found = report.findings.data[0];
  CHECK(names(found, "0 1 at 0:7 1:7 2:4") && is_at(found, 88) && has_score(found, 112.6));
  gearbox_drop_Report(&report);
}

static void neighbors_are_one_fault_across_the_end_of_the_turn(void) {
  const Chip chips[] = {{.gear = 1, .tooth = 46}, {.gear = 1, .tooth = 0, .is_small = true}};
  gearbox_Report report = report_with(23, 47, chips, 2);
  CHECK(report.findings.size == 1 && has_verdicts(report, "hshh"));
  CHECK(names(report.findings.data[0], "1 at 1:46 2:18") && is_at(report.findings.data[0], 354.5));
  CHECK(belongs(report, 1, 0, 0) && belongs(report, 2, 0, 0));
  gearbox_drop_Report(&report);
}

static void a_sound_tooth_separates_two_faults(void) {
  const Chip chips[] = {{.gear = 1, .tooth = 10}, {.gear = 1, .tooth = 12, .is_small = true}};
  gearbox_Report report = report_with(23, 47, chips, 2);
  CHECK(report.findings.size == 2 && has_verdicts(report, "hshh"));
  const gearbox_Finding *found = report.findings.data;
  CHECK(names(found[0], "1 at 1:10 2:4") && is_at(found[0], 79) && has_height(found[0], 1.4));
  CHECK(names(found[1], "1 at 1:12 2:4") && is_at(found[1], 94) && has_height(found[1], 0.7));
  CHECK(belongs(report, 2, 4, 0) && belongs(report, 2, 5, 1));
  gearbox_drop_Report(&report);
}

static void the_greatest_height_comes_first_whatever_its_score(void) {
  const Chip chips[] = {{.gear = 5, .tooth = 30}, {.gear = 0, .tooth = 7, .is_small = true}};
  gearbox_Report report = report_with(23, 47, chips, 2);
  CHECK(report.findings.size == 2 && has_verdicts(report, "shhs"));
  const gearbox_Finding *found = report.findings.data;
  CHECK(names(found[0], "3 at 5:30") && has_height(found[0], 1.6) && has_score(found[0], 18.55));
  CHECK(names(found[1], "0 at 0:7") && has_height(found[1], 0.7) && has_score(found[1], 49.2));
  gearbox_drop_Report(&report);
}

static gearbox_Report final_drive_report(const Chip *chip, double noise, double seconds) {
  Tractor tractor = tractor_with(chip, chip ? 1 : 0);
  tractor_fit_gears(&tractor, (int[]){24, 50, 15, 56, 14, 59});
  return report_of(&tractor, noise, seconds);
}

static void a_sound_final_drive_is_healthy(double noise, double seconds) {
  gearbox_Report report = final_drive_report(NULL, noise, seconds);
  CHECK(has_verdicts(report, "hhhh"));
  gearbox_drop_Report(&report);
}

static void a_chip_on_the_final_drive_gives_one_finding(int tooth, const char *expected) {
  gearbox_Report report = final_drive_report(&(Chip){.gear = 5, .tooth = tooth}, 0.2, 60);
  CHECK(report.findings.size == 1 && names(report.findings.data[0], expected));
  gearbox_drop_Report(&report);
}

static void six_harmonics_are_normal_meshing(const Chip *chip, double seconds) {
  Tractor tractor = tractor_with(chip, chip ? 1 : 0);
  tractor_fit_gears(&tractor, (int[]){29, 48, 30, 48, 21, 28});
  tractor.harmonics = (double[]){1, 0.5, 0.33, 0.25, 0.2, 0.16};
  tractor.harmonic_count = 6;
  gearbox_Report report = report_of(&tractor, usual_conditions.noise, seconds);
  if (chip) {
    CHECK(report.findings.size == 1 && names(report.findings.data[0], "1 at 1:30 2:18"));
  } else {
    CHECK(report.findings.size == 0 && has_verdicts(report, "hhhh"));
  }

  gearbox_drop_Report(&report);
}

static void eight_harmonics_are_normal_meshing(void) {
  Tractor tractor = tractor_with(NULL, 0);
  tractor_fit_gears(&tractor, (int[]){20, 40, 25, 50, 18, 36});
  tractor.harmonics = (double[]){1, 0.7, 0.5, 0.4, 0.3, 0.2, 0.1, 0.1};
  tractor.harmonic_count = 8;
  gearbox_Report report = report_of(&tractor, usual_conditions.noise, 60);
  CHECK(report.findings.size == 0 && has_verdicts(report, "hhhh"));
  gearbox_drop_Report(&report);
}

static bool is_chipped(const Tractor *tractor, int64_t gear, int64_t tooth) {
  for (size_t i = 0; i < tractor->chip_count; i++) {
    if (tractor->chips[i].gear == gear && tractor->chips[i].tooth == tooth) return true;
  }

  return false;
}

static bool names_a_chip(gearbox_Finding finding, const Tractor *tractor) {
  for (size_t i = 0; i < finding.teeth.size; i++) {
    if (is_chipped(tractor, finding.teeth.data[i].gear, finding.teeth.data[i].number)) return true;
  }

  return false;
}

static void a_run_of_chips_is_blamed_wherever_it_begins(int gear, int length, bool is_small) {
  gearbox_Gear damaged = tractor_gears.data[gear];
  for (int first = 0; first < damaged.teeth; first++) {
    Chip chips[5];
    for (int i = 0; i < length; i++) {
      chips[i] = (Chip){.gear = gear, .tooth = (first + i) % damaged.teeth, .is_small = is_small};
    }

    Tractor tractor = tractor_with(chips, length);
    gearbox_Report report = report_of(&tractor, usual_conditions.noise, 15);
    for (int i = 0; i < 4; i++) {
      bool is_suspect = report.shafts.data[i].verdict.kind == gearbox_Verdict_suspect;
      CHECK(is_suspect == (i == damaged.shaft));
    }

    const gearbox_Tooth *highest = report.shafts.data[damaged.shaft].teeth.data;
    while (highest->gear != gear) highest++;
    CHECK(is_chipped(&tractor, gear, highest->number));
    for (size_t i = 0; i < report.findings.size; i++) {
      CHECK(names_a_chip(report.findings.data[i], &tractor));
    }

    gearbox_drop_Report(&report);
  }
}

static gearbox_Report report_after_knock(const Chip *chip, double height) {
  gearbox_Recording recording = tractor_record(30, chip);
  tractor_knock(&recording, 4.152, height);
  gearbox_Report report = report_on(&recording);
  tractor_free(&recording);
  return report;
}

static void a_knock_neither_hides_a_chip_nor_makes_one(double height) {
  gearbox_Report report = report_after_knock(&(Chip){.gear = 5, .tooth = 20}, height);
  CHECK(report.findings.size == 1 && names(report.findings.data[0], "3 at 5:20"));
  gearbox_drop_Report(&report);

  report = report_after_knock(NULL, height);
  CHECK(has_verdicts(report, "hhhh"));
  gearbox_drop_Report(&report);
}

static void knocks_give_no_finding(const double *times, size_t count) {
  gearbox_Recording recording = tractor_record(30, NULL);
  for (size_t i = 0; i < count; i++) tractor_knock(&recording, times[i], 20);
  gearbox_Report report = report_on(&recording);
  CHECK(report.findings.size == 0 && has_verdicts(report, "hhuh"));
  CHECK(is_untested(report.shafts.data[2], gearbox_Untested_too_noisy));
  gearbox_drop_Report(&report);
  tractor_free(&recording);
}

static void knocks_that_meet_at_one_angle_are_not_a_chip(void) {
  knocks_give_no_finding((double[]){0.307, 1.532, 8.769, 13.058, 13.273, 13.950, 17.217}, 7);
}

static void knocks_that_ring_like_the_meshing_are_not_a_run_of_chips(void) {
  const double times[] = {
    0.0595, 2.5987, 5.2197, 5.5259, 7.1147, 8.1018, 8.9613, 13.6465, 14.1441, 14.2841,
    16.0416, 18.9607, 24.1325, 24.9693, 25.6540, 26.0722, 27.8049, 27.8387, 28.1878, 28.5496,
  };
  knocks_give_no_finding(times, 20);
}

static double to_millisecond(double time) { return round(time * 1000) / 1000; }
static double to_tenth_millisecond(double time) { return round(time * 10000) / 10000; }
static double to_sample(double time) { return round(time * 25600) / 25600; }
static double late_by_5_ms(double time) { return time + 0.005; }
static double fast_by_20_ppm(double time) { return time * 1.00002; }
static double fast_by_10_ppm(double time) { return time * 1.00001; }

static gearbox_Report report_timed_by(double (*timer)(double), double seconds, const Chip *chip) {
  gearbox_Recording recording = tractor_record(seconds, chip);
  double *times = (double *)recording.pulse_times.data;
  for (size_t i = 0; i < recording.pulse_times.size; i++) times[i] = timer(times[i]);
  gearbox_Report report = report_on(&recording);
  tractor_free(&recording);
  return report;
}

static void a_badly_timed_chip_is_untested(double (*timer)(double), double seconds, Chip chip) {
  gearbox_Report report = report_timed_by(timer, seconds, &chip);
  gearbox_Shaft shaft = report.shafts.data[tractor_gears.data[chip.gear].shaft];
  CHECK(is_untested(shaft, gearbox_Untested_bad_timing) && report.findings.size == 0);
  gearbox_drop_Report(&report);
}

static void good_enough_timing_changes_no_verdict(double (*timer)(double)) {
  gearbox_Report report = report_timed_by(timer, 60, NULL);
  CHECK(has_verdicts(report, "hhhh"));
  gearbox_drop_Report(&report);

  report = report_timed_by(timer, 60, &demo_chip);
  CHECK(report.findings.size == 1 && names(report.findings.data[0], "1 at 1:30 2:12"));
  gearbox_drop_Report(&report);
}

// Tests for a minute, in which the sensor doesn't work from `start` until `end`.
static gearbox_Report report_with_dropout(const Chip *chip, double start, double end, double hiss) {
  gearbox_Recording recording = tractor_record(60, chip);
  tractor_drop_out(&recording, start, end, hiss);
  gearbox_Report report = report_on(&recording);
  tractor_free(&recording);
  return report;
}

static void a_sensor_that_falls_off_leaves_slow_shafts_unheard(double time, const char *expected) {
  gearbox_Report report = report_with_dropout(NULL, time, INFINITY, 0);
  CHECK(report.findings.size == 0 && has_verdicts(report, expected));
  gearbox_drop_Report(&report);
}

static void a_chip_is_found_before_the_sensor_falls_off(double time, const char *expected) {
  gearbox_Report report = report_with_dropout(&demo_chip, time, INFINITY, 0);
  CHECK(report.findings.size == 1 && names(report.findings.data[0], "1 at 1:30 2:12"));
  CHECK(has_verdicts(report, expected));
  gearbox_drop_Report(&report);
}

static void half_a_second_of_a_chip_clears_no_shaft_and_blames_no_other(void) {
  gearbox_Report report = report_with_dropout(&demo_chip, 0.5, INFINITY, 0);
  CHECK(report.findings.size == 0 && has_verdicts(report, "nnnn"));
  gearbox_drop_Report(&report);
}

static void dead_turns_do_not_hide_a_chip(void) {
  gearbox_Report report = report_with_dropout(&(Chip){.gear = 3, .tooth = 10}, 4.7, INFINITY, 0);
  CHECK(report.findings.size == 1 && names(report.findings.data[0], "2 at 3:10 4:3"));
  gearbox_drop_Report(&report);
}

int main(void) {
  a_sound_gearbox_is_healthy();
  a_chip_stays_on_its_tooth_for_ten_minutes();
  a_longer_test_raises_the_score_and_not_the_height(15, 37.7);
  a_longer_test_raises_the_score_and_not_the_height(60, 75.9);
  echoes_belong_to_their_fault();
  a_chip_that_is_fainter_than_the_echoes_gets_its_own_finding();
  one_fault_on_the_faster_shaft_explains_evenly_spaced_marks();
  a_chip_on_the_slower_shaft_masks_the_faster();
  shafts_of_one_speed_share_a_finding();
  neighbors_are_one_fault_across_the_end_of_the_turn();
  a_sound_tooth_separates_two_faults();
  the_greatest_height_comes_first_whatever_its_score();
  a_sound_final_drive_is_healthy(1, 60);
  a_sound_final_drive_is_healthy(1, 120);
  a_sound_final_drive_is_healthy(0.2, 60);
  a_sound_final_drive_is_healthy(0.2, 300);
  a_chip_on_the_final_drive_gives_one_finding(0, "3 at 5:0");
  a_chip_on_the_final_drive_gives_one_finding(20, "3 at 5:20");
  a_chip_on_the_final_drive_gives_one_finding(58, "3 at 5:58");
  six_harmonics_are_normal_meshing(NULL, 15);
  six_harmonics_are_normal_meshing(NULL, 60);
  six_harmonics_are_normal_meshing(&demo_chip, 15);
  eight_harmonics_are_normal_meshing();
  a_run_of_chips_is_blamed_wherever_it_begins(4, 5, true);
  a_run_of_chips_is_blamed_wherever_it_begins(4, 3, false);
  a_run_of_chips_is_blamed_wherever_it_begins(4, 4, false);
  a_run_of_chips_is_blamed_wherever_it_begins(0, 5, false);
  a_knock_neither_hides_a_chip_nor_makes_one(15);
  a_knock_neither_hides_a_chip_nor_makes_one(30);
  knocks_that_meet_at_one_angle_are_not_a_chip();
  knocks_that_ring_like_the_meshing_are_not_a_run_of_chips();
  a_badly_timed_chip_is_untested(to_millisecond, 15, (Chip){.gear = 0, .tooth = 10});
  a_badly_timed_chip_is_untested(to_millisecond, 120, (Chip){.gear = 0, .tooth = 10});
  a_badly_timed_chip_is_untested(late_by_5_ms, 60, demo_chip);
  a_badly_timed_chip_is_untested(fast_by_20_ppm, 120, demo_chip);
  a_badly_timed_chip_is_untested(fast_by_10_ppm, 600, demo_chip);
  good_enough_timing_changes_no_verdict(to_tenth_millisecond);
  good_enough_timing_changes_no_verdict(to_sample);
  a_sensor_that_falls_off_leaves_slow_shafts_unheard(3, "hhnn");
  a_sensor_that_falls_off_leaves_slow_shafts_unheard(5.5, "hhhn");
  a_sensor_that_falls_off_leaves_slow_shafts_unheard(0.5, "nnnn");
  a_chip_is_found_before_the_sensor_falls_off(3, "hsnn");
  a_chip_is_found_before_the_sensor_falls_off(5.5, "hshn");
  half_a_second_of_a_chip_clears_no_shaft_and_blames_no_other();
  dead_turns_do_not_hide_a_chip();
}
