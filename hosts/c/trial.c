#include "trial.h"

#include <math.h>
#include <stdio.h>
#include <stdlib.h>
#include <string.h>

void check(bool holds, const char *condition, const char *file, int line) {
  if (holds) return;
  fprintf(stderr, "%s:%d: failed: %s\n", file, line, condition);
  exit(1);
}

Trial record(Tractor tractor, double seconds) {
  return (Trial){
    .tractor = tractor,
    .recording = tractor_record(&tractor, seconds),
    .meshes = tractor_meshes,
    .options = gearbox_default_options(),
  };
}

static void *duplicate(const void *data, size_t bytes) {
  if (bytes == 0) return NULL;

  void *memory = malloc(bytes);
  CHECK(memory);
  return memcpy(memory, data, bytes);
}

Trial copy_of(Trial trial) {
  gearbox_F32Slice *samples = &trial.recording.samples;
  gearbox_F64Slice *times = &trial.recording.pulse_times;
  samples->data = duplicate(samples->data, samples->size * sizeof *samples->data);
  times->data = duplicate(times->data, times->size * sizeof *times->data);
  return trial;
}

gearbox_ReportOrProblem analyze(Trial trial) {
  gearbox_GearSlice gears = {trial.tractor.gears, tractor_gears.size};
  gearbox_ReportOrProblem result =
      gearbox_analyze(&trial.recording, gears, trial.meshes, &trial.options);
  tractor_free(&trial.recording);
  return result;
}

gearbox_Report report_on(Trial trial) {
  gearbox_ReportOrProblem result = analyze(trial);
  CHECK(result.kind == gearbox_ReportOrProblem_ok);
  CHECK(result.ok.shafts.size == 4);
  return result.ok;
}

Verdict verdict_of(gearbox_Shaft shaft) {
  if (shaft.verdict.kind == gearbox_Verdict_healthy) return HEALTHY;
  if (shaft.verdict.kind == gearbox_Verdict_suspect) return SUSPECT;
  CHECK(shaft.verdict.kind == gearbox_Verdict_untested);
  return (Verdict)shaft.verdict.untested;
}

bool has_verdicts(gearbox_Report report, Verdict first, Verdict second, Verdict third,
                  Verdict fourth) {
  const Verdict expected[] = {first, second, third, fourth};
  for (int i = 0; i < 4; i++) {
    if (expected[i] != ANY && verdict_of(report.shafts.data[i]) != expected[i]) return false;
  }

  return true;
}

bool all_shafts_are(gearbox_Report report, Verdict verdict) {
  return has_verdicts(report, verdict, verdict, verdict, verdict);
}

bool is_near(double value, double expected, double tolerance) {
  return fabs(value - expected) <= tolerance;
}

bool has_limit(gearbox_Shaft shaft, double limit, double tolerance) {
  return shaft.detection_limit.is_some && is_near(shaft.detection_limit.value, limit, tolerance);
}

bool ranks_first(gearbox_Shaft shaft, int gear, int number) {
  if (shaft.teeth.size == 0) return false;
  return shaft.teeth.data[0].gear == gear && shaft.teeth.data[0].number == number;
}

bool is_all_0(gearbox_F64List trace) {
  for (size_t i = 0; i < trace.size; i++) {
    if (trace.data[i] != 0) return false;
  }

  return true;
}

bool measures_0(gearbox_Shaft shaft) {
  for (size_t rank = 0; rank < shaft.teeth.size; rank++) {
    if (shaft.teeth.data[rank].score != 0) return false;
  }

  return is_all_0(shaft.residual) && has_limit(shaft, 0, 0);
}

static bool is_same_tooth(gearbox_Tooth a, gearbox_Tooth b) {
  return a.gear == b.gear && a.number == b.number && a.score == b.score &&
         a.is_suspicious == b.is_suspicious && a.finding.is_some == b.finding.is_some &&
         (!a.finding.is_some || a.finding.value == b.finding.value);
}

bool have_same_measurements(gearbox_Shaft a, gearbox_Shaft b) {
  if (a.teeth.size != b.teeth.size) return false;
  for (size_t rank = 0; rank < a.teeth.size; rank++) {
    if (!is_same_tooth(a.teeth.data[rank], b.teeth.data[rank])) return false;
  }

  return ARE_SAME(a.turns, b.turns) && ARE_SAME(a.average, b.average) &&
         ARE_SAME(a.residual, b.residual) && a.detection_limit.is_some &&
         has_limit(b, a.detection_limit.value, 0);
}

bool names(gearbox_Finding finding, const char *expected) {
  char text[512] = "", *end = text;
  for (size_t i = 0; i < finding.shafts.size; i++) {
    end += sprintf(end, "%d ", (int)finding.shafts.data[i]);
  }

  end += sprintf(end, "at");
  for (size_t i = 0; i < finding.teeth.size; i++) {
    gearbox_GearTooth tooth = finding.teeth.data[i];
    end += sprintf(end, " %d:%d", (int)tooth.gear, (int)tooth.number);
  }

  return strcmp(text, expected) == 0;
}

bool has_one_finding(gearbox_Report report, const char *expected) {
  return report.findings.size == 1 && names(report.findings.data[0], expected);
}

bool has_size(gearbox_Finding finding, double height, double score) {
  return is_near(finding.height, height, 0.01) && is_near(finding.score, score, 0.1);
}

gearbox_Tooth tooth_of(gearbox_Report report, int gear, int number) {
  gearbox_ToothList teeth = report.shafts.data[tractor_gears.data[gear].shaft].teeth;
  for (size_t rank = 0;; rank++) {
    CHECK(rank < teeth.size);
    if (teeth.data[rank].gear == gear && teeth.data[rank].number == number) return teeth.data[rank];
  }
}
