// Tests that each fault gets one finding, and that its echoes belong to it.
#include "trial.h"

static bool is_at(gearbox_Finding found, double angle) { return is_near(found.angle, angle, 1); }

static bool has_height(gearbox_Finding found, double height) {
  return is_near(found.height, height, 0.1);
}

static bool has_score(gearbox_Finding found, double score) {
  return is_near(found.score, score, 0.05);
}

static bool belongs(gearbox_Report report, int gear, int number, int finding) {
  gearbox_Tooth tooth = tooth_of(report, gear, number);
  return tooth.is_suspicious && tooth.finding.is_some && tooth.finding.value == finding;
}

static void a_longer_test_raises_the_score_and_not_the_height(double seconds, double score,
                                                              Verdict slowest) {
  gearbox_Report report = report_on(record(demo_tractor(), seconds));
  CHECK(report.findings.size == 1 && has_verdicts(report, HEALTHY, SUSPECT, HEALTHY, slowest));
  gearbox_Finding found = report.findings.data[0];
  CHECK(names(found, "1 at 1:30 2:12") && is_at(found, 232));
  CHECK(has_height(found, 1.4) && has_score(found, score));
  gearbox_drop_Report(&report);

  report = report_on(record(sound_tractor(), seconds));
  CHECK(report.findings.size == 0);
  gearbox_drop_Report(&report);
}

// Puts `driver` teeth on gear 0, and `driven` on gear 1.
static Tractor with_first_mesh(int driver, int driven, Tractor tractor) {
  tractor.gears[0].teeth = driver;
  tractor.gears[1].teeth = driven;
  return tractor;
}

static void echoes_belong_to_their_fault(void) {
  Tractor tractor = tractor_with(&(Chip){.gear = 0, .tooth = 7}, 1);
  gearbox_Report report = report_on(record(with_first_mesh(24, 36, tractor), 60));
  CHECK(report.findings.size == 1 && has_verdicts(report, SUSPECT, MASKED, HEALTHY, HEALTHY));
  gearbox_Finding found = report.findings.data[0];
  CHECK(names(found, "0 at 0:7") && is_at(found, 109.5) && has_height(found, 1.4));
  CHECK(belongs(report, 1, 7, 0) && belongs(report, 1, 19, 0) && belongs(report, 1, 31, 0));
  CHECK(belongs(report, 2, 3, 0) && belongs(report, 2, 10, 0) && belongs(report, 2, 16, 0));

  gearbox_Shaft masked = report.shafts.data[1];
  CHECK(masked.average.size > 0 && masked.residual.size > 0 && masked.detection_limit.is_some);
  CHECK(masked.teeth.size == 36 + 19);
  gearbox_drop_Report(&report);
}

static void a_chip_that_is_fainter_than_the_echoes_gets_its_own_finding(void) {
  const Chip chips[] = {{.gear = 0, .tooth = 7}, {.gear = 1, .tooth = 25, .is_small = true}};
  Tractor tractor = tractor_with(chips, 2);
  gearbox_Report report = report_on(record(with_first_mesh(24, 36, tractor), 60));
  CHECK(report.findings.size == 2 && has_verdicts(report, SUSPECT, SUSPECT, HEALTHY, HEALTHY));
  const gearbox_Finding *found = report.findings.data;
  CHECK(names(found[0], "0 at 0:7") && is_at(found[0], 109.5) && has_height(found[0], 1.4));
  CHECK(names(found[1], "1 at 1:25 2:13") && is_at(found[1], 253) && has_height(found[1], 0.65));
  CHECK(has_score(found[1], 39.85) && found[1].score < tooth_of(report, 1, 31).score);
  CHECK(belongs(report, 0, 1, 1) && belongs(report, 0, 13, 1) && belongs(report, 1, 31, 0));
  gearbox_drop_Report(&report);
}

static void one_fault_on_the_faster_shaft_explains_evenly_spaced_marks(void) {
  Tractor tractor = tractor_with(&(Chip){.gear = 0, .tooth = 7}, 1);
  gearbox_Report report = report_on(record(with_first_mesh(20, 40, tractor), 60));
  CHECK(report.findings.size == 1 && has_verdicts(report, SUSPECT, MASKED, HEALTHY, HEALTHY));
  CHECK(names(report.findings.data[0], "0 at 0:7") && is_at(report.findings.data[0], 131.5));
  CHECK(belongs(report, 1, 7, 0) && belongs(report, 1, 27, 0));
  gearbox_drop_Report(&report);
}

static void a_chip_on_the_slower_shaft_masks_the_faster(void) {
  Tractor tractor = tractor_with(&(Chip){.gear = 1, .tooth = 30}, 1);
  gearbox_Report report = report_on(record(with_first_mesh(20, 40, tractor), 60));
  CHECK(report.findings.size == 1 && has_verdicts(report, MASKED, SUSPECT, HEALTHY, HEALTHY));
  CHECK(names(report.findings.data[0], "1 at 1:30 2:14") && is_at(report.findings.data[0], 273));
  CHECK(belongs(report, 0, 10, 0));
  gearbox_drop_Report(&report);
}

static void shafts_of_one_speed_share_a_finding(void) {
  Tractor tractor = tractor_with(&(Chip){.gear = 1, .tooth = 7}, 1);
  gearbox_Report report = report_on(record(with_first_mesh(30, 30, tractor), 60));
  CHECK(report.findings.size == 1 && has_verdicts(report, SUSPECT, SUSPECT, HEALTHY, HEALTHY));
  gearbox_Finding found = report.findings.data[0];
  CHECK(names(found, "0 1 at 0:7 1:7 2:4") && is_at(found, 88) && has_score(found, 112.6));
  gearbox_drop_Report(&report);
}

static void neighbors_are_one_fault_across_the_end_of_the_turn(void) {
  const Chip chips[] = {{.gear = 1, .tooth = 46}, {.gear = 1, .tooth = 0, .is_small = true}};
  gearbox_Report report = report_on(record(tractor_with(chips, 2), 60));
  CHECK(report.findings.size == 1 && has_verdicts(report, HEALTHY, SUSPECT, HEALTHY, HEALTHY));
  CHECK(names(report.findings.data[0], "1 at 1:46 2:18") && is_at(report.findings.data[0], 354.5));
  CHECK(belongs(report, 1, 0, 0) && belongs(report, 2, 0, 0));
  gearbox_drop_Report(&report);
}

static void a_sound_tooth_separates_two_faults(void) {
  const Chip chips[] = {{.gear = 1, .tooth = 10}, {.gear = 1, .tooth = 12, .is_small = true}};
  gearbox_Report report = report_on(record(tractor_with(chips, 2), 60));
  CHECK(report.findings.size == 2 && has_verdicts(report, HEALTHY, SUSPECT, HEALTHY, HEALTHY));
  const gearbox_Finding *found = report.findings.data;
  CHECK(names(found[0], "1 at 1:10 2:4") && is_at(found[0], 79) && has_height(found[0], 1.4));
  CHECK(names(found[1], "1 at 1:12 2:4") && is_at(found[1], 94) && has_height(found[1], 0.7));
  CHECK(belongs(report, 2, 4, 0) && belongs(report, 2, 5, 1));
  gearbox_drop_Report(&report);
}

static void the_greatest_height_comes_first_whatever_its_score(void) {
  const Chip chips[] = {{.gear = 5, .tooth = 30}, {.gear = 0, .tooth = 7, .is_small = true}};
  gearbox_Report report = report_on(record(tractor_with(chips, 2), 60));
  CHECK(report.findings.size == 2 && has_verdicts(report, SUSPECT, HEALTHY, HEALTHY, SUSPECT));
  const gearbox_Finding *found = report.findings.data;
  CHECK(names(found[0], "3 at 5:30") && has_height(found[0], 1.6) && has_score(found[0], 18.55));
  CHECK(names(found[1], "0 at 0:7") && has_height(found[1], 0.7) && has_score(found[1], 49.2));
  gearbox_drop_Report(&report);
}

int main(void) {
  a_longer_test_raises_the_score_and_not_the_height(15, 37.7, TOO_FEW_TURNS);
  a_longer_test_raises_the_score_and_not_the_height(60, 75.9, HEALTHY);
  echoes_belong_to_their_fault();
  a_chip_that_is_fainter_than_the_echoes_gets_its_own_finding();
  one_fault_on_the_faster_shaft_explains_evenly_spaced_marks();
  a_chip_on_the_slower_shaft_masks_the_faster();
  shafts_of_one_speed_share_a_finding();
  neighbors_are_one_fault_across_the_end_of_the_turn();
  a_sound_tooth_separates_two_faults();
  the_greatest_height_comes_first_whatever_its_score();
}
