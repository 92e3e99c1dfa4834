// Tests the library as C sees it, and at the size of a long field test.
#include <math.h>
#include <stdio.h>
#include <stdlib.h>
#include <string.h>
#include <time.h>

#include "gearbox.h"
#include "tractor.h"

#define CHECK(condition) check(condition, #condition, __LINE__)

static void check(bool holds, const char *condition, int line) {
  if (holds) return;
  fprintf(stderr, "tests.c:%d: failed: %s\n", line, condition);
  exit(1);
}

static gearbox_ReportOrProblem analyze(const gearbox_Recording *recording) {
  gearbox_Options options = gearbox_default_options();
  return gearbox_analyze(recording, tractor_gears, tractor_meshes, &options);
}

static gearbox_Report report_on(const gearbox_Recording *recording) {
  gearbox_ReportOrProblem result = analyze(recording);
  CHECK(result.kind == gearbox_ReportOrProblem_ok);
  CHECK(result.ok.shafts.size == 4);
  return result.ok;
}

static void a_sound_gearbox_is_healthy(void) {
  gearbox_Recording recording = tractor_record(40, NULL);
  gearbox_Report report = report_on(&recording);
  for (int i = 0; i < 4; i++) CHECK(report.shafts.data[i].verdict.kind == gearbox_Verdict_healthy);
  gearbox_drop_Report(&report);
  tractor_free(&recording);
}

static void a_chip_stays_on_its_tooth_for_ten_minutes(void) {
  gearbox_Recording recording = tractor_record(600, &(Chip){.gear = 5, .tooth = 64});
  clock_t start = clock();
  gearbox_Report report = report_on(&recording);
  printf("analyzed %zu samples in %.2f s\n", recording.samples.size,
         (double)(clock() - start) / CLOCKS_PER_SEC);

  for (int i = 0; i < 3; i++) CHECK(report.shafts.data[i].verdict.kind == gearbox_Verdict_healthy);
  CHECK(report.shafts.data[3].verdict.kind == gearbox_Verdict_suspect);

  gearbox_ToothList teeth = report.shafts.data[3].teeth;
  CHECK(teeth.size == 71);
  CHECK(teeth.data[0].gear == 5 && teeth.data[0].number == 64);
  CHECK(teeth.data[0].is_suspicious && !teeth.data[1].is_suspicious);
  gearbox_drop_Report(&report);
  tractor_free(&recording);
}

static void a_chip_that_a_pump_drowns_out_is_untested(void) {
  Conditions conditions = usual_conditions;
  conditions.pump = 1;
  gearbox_Recording recording = tractor_record_in(conditions, 60, &(Chip){.gear = 0, .tooth = 7});
  gearbox_Report report = report_on(&recording);
  CHECK(report.shafts.data[0].verdict.kind == gearbox_Verdict_untested);
  gearbox_drop_Report(&report);
  tractor_free(&recording);
}

static void an_empty_recording_is_untested(void) {
  gearbox_Report report = report_on(&(gearbox_Recording){.sample_rate = 1000});
  for (int i = 0; i < 4; i++) {
    gearbox_Shaft shaft = report.shafts.data[i];
    CHECK(shaft.verdict.kind == gearbox_Verdict_untested);
    CHECK(shaft.verdict.untested == gearbox_Untested_too_few_turns);
    CHECK(shaft.average.size == 0 && shaft.residual.size == 0 && shaft.teeth.size == 0);
  }

  gearbox_drop_Report(&report);
}

static void zeroed_structs_pass_nothing_as_healthy(void) {
  CHECK((gearbox_Verdict){0}.kind == gearbox_Verdict_untested);

  gearbox_Recording recording = {.sample_rate = 1000};
  gearbox_ReportOrProblem result =
      gearbox_analyze(&recording, tractor_gears, tractor_meshes, &(gearbox_Options){0});
  CHECK(result.kind == gearbox_ReportOrProblem_failed);
  CHECK(result.failed.kind == gearbox_Problem_bad_min_turns);
}

static void a_bad_sample_is_refused_with_a_message(void) {
  const float samples[] = {0, 1, NAN};
  gearbox_Recording recording = {.samples = {samples, 3}, .sample_rate = 1000};
  gearbox_ReportOrProblem result = analyze(&recording);
  CHECK(result.kind == gearbox_ReportOrProblem_failed);
  CHECK(result.failed.kind == gearbox_Problem_bad_sample && result.failed.bad_sample == 2);

  const char *expected = "sample 2 isn't finite";
  gearbox_Text message = gearbox_Problem_message(&result.failed);
  CHECK(message.size == strlen(expected) && memcmp(message.data, expected, message.size) == 0);
  gearbox_drop_Text(&message);
}

int main(void) {
  a_sound_gearbox_is_healthy();
  a_chip_stays_on_its_tooth_for_ten_minutes();
  a_chip_that_a_pump_drowns_out_is_untested();
  an_empty_recording_is_untested();
  zeroed_structs_pass_nothing_as_healthy();
  a_bad_sample_is_refused_with_a_message();
}
