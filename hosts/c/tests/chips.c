// Tests that chips get the blame, alone or in a run, and that normal meshing doesn't.
#include <stdio.h>
#include <time.h>

#include "trial.h"

static void a_sound_gearbox_is_healthy(Tractor tractor, double seconds) {
  gearbox_Report report = report_on(record(tractor, seconds));
  CHECK(report.findings.size == 0 && all_shafts_are(report, HEALTHY));
  gearbox_drop_Report(&report);
}

static void a_chip_gives_one_finding(Tractor tractor, double seconds, const char *expected) {
  gearbox_Report report = report_on(record(tractor, seconds));
  CHECK(has_one_finding(report, expected));
  gearbox_drop_Report(&report);
}

static void a_chip_stays_on_its_tooth_for_ten_minutes(void) {
  Trial trial = record(tractor_with(&(Chip){.gear = 5, .tooth = 64}, 1), 600);
  clock_t start = clock();
  gearbox_Report report = report_on(trial);
  printf("analyzed ten minutes in %.2f s\n", (double)(clock() - start) / CLOCKS_PER_SEC);

  CHECK(has_verdicts(report, HEALTHY, HEALTHY, HEALTHY, SUSPECT));
  CHECK(has_one_finding(report, "3 at 5:64"));
  gearbox_Shaft shaft = report.shafts.data[3];
  CHECK(shaft.teeth.size == 71 && ranks_first(shaft, 5, 64));
  CHECK(shaft.teeth.data[0].is_suspicious && !shaft.teeth.data[1].is_suspicious);
  gearbox_drop_Report(&report);
}

static Tractor with_final_drive(Tractor tractor, double noise) {
  tractor_fit_gears(&tractor, (int[]){24, 50, 15, 56, 14, 59});
  tractor.noise = noise;
  return tractor;
}

static void a_sound_final_drive_is_healthy(double noise, double seconds) {
  a_sound_gearbox_is_healthy(with_final_drive(sound_tractor(), noise), seconds);
}

static void a_chip_on_the_final_drive_gives_one_finding(int tooth, const char *expected) {
  Tractor tractor = tractor_with(&(Chip){.gear = 5, .tooth = tooth}, 1);
  a_chip_gives_one_finding(with_final_drive(tractor, 0.2), 60, expected);
}

static Tractor with_six_harmonics(Tractor tractor) {
  static const double harmonics[] = {1, 0.5, 0.33, 0.25, 0.2, 0.16};
  tractor_fit_gears(&tractor, (int[]){29, 48, 30, 48, 21, 28});
  tractor.harmonics = harmonics;
  tractor.harmonic_count = 6;
  return tractor;
}

static void six_harmonics_are_normal_meshing(void) {
  a_sound_gearbox_is_healthy(with_six_harmonics(sound_tractor()), 15);
  a_sound_gearbox_is_healthy(with_six_harmonics(sound_tractor()), 60);
  a_chip_gives_one_finding(with_six_harmonics(demo_tractor()), 15, "1 at 1:30 2:18");
}

static void eight_harmonics_are_normal_meshing(void) {
  Tractor tractor = sound_tractor();
  tractor_fit_gears(&tractor, (int[]){20, 40, 25, 50, 18, 36});
  tractor.harmonics = (double[]){1, 0.7, 0.5, 0.4, 0.3, 0.2, 0.1, 0.1};
  tractor.harmonic_count = 8;
  a_sound_gearbox_is_healthy(tractor, 60);
}

static bool is_chipped(const Tractor *tractor, int64_t gear, int64_t tooth) {
  for (size_t i = 0; i < tractor->chip_count; i++) {
    if (tractor->chips[i].gear == gear && tractor->chips[i].tooth == tooth) return true;
  }

  return false;
}

static bool names_a_chip(gearbox_Finding finding, const Tractor *tractor) {
  for (size_t i = 0; i < finding.teeth.size; i++) {
    if (is_chipped(tractor, finding.teeth.data[i].gear, finding.teeth.data[i].number)) return true;
  }

  return false;
}

static void a_run_of_chips_is_blamed_wherever_it_begins(int gear, int length, bool is_small) {
  gearbox_Gear damaged = tractor_gears.data[gear];
  for (int first = 0; first < damaged.teeth; first++) {
    Chip chips[5];
    for (int i = 0; i < length; i++) {
      chips[i] = (Chip){.gear = gear, .tooth = (first + i) % damaged.teeth, .is_small = is_small};
    }

    Tractor tractor = tractor_with(chips, length);
    gearbox_Report report = report_on(record(tractor, 15));
    for (int i = 0; i < 4; i++) {
      CHECK((verdict_of(report.shafts.data[i]) == SUSPECT) == (i == damaged.shaft));
    }

    const gearbox_Tooth *highest = report.shafts.data[damaged.shaft].teeth.data;
    while (highest->gear != gear) highest++;
    CHECK(is_chipped(&tractor, gear, highest->number));
    for (size_t i = 0; i < report.findings.size; i++) {
      CHECK(names_a_chip(report.findings.data[i], &tractor));
    }

    gearbox_drop_Report(&report);
  }
}

int main(void) {
  a_sound_gearbox_is_healthy(sound_tractor(), 40);
  a_chip_stays_on_its_tooth_for_ten_minutes();
  a_sound_final_drive_is_healthy(1, 60);
  a_sound_final_drive_is_healthy(1, 120);
  a_sound_final_drive_is_healthy(0.2, 60);
  a_sound_final_drive_is_healthy(0.2, 300);
  a_chip_on_the_final_drive_gives_one_finding(0, "3 at 5:0");
  a_chip_on_the_final_drive_gives_one_finding(20, "3 at 5:20");
  a_chip_on_the_final_drive_gives_one_finding(58, "3 at 5:58");
  six_harmonics_are_normal_meshing();
  eight_harmonics_are_normal_meshing();
  a_run_of_chips_is_blamed_wherever_it_begins(4, 5, true);
  a_run_of_chips_is_blamed_wherever_it_begins(4, 3, false);
  a_run_of_chips_is_blamed_wherever_it_begins(4, 4, false);
  a_run_of_chips_is_blamed_wherever_it_begins(0, 5, false);
}
