// Tests a simulated tractor that has a chipped tooth. It prints each shaft's verdict and then the
// findings, and saves each shaft's trace as FOLDER/shaft-N.csv.
#include <inttypes.h>
#include <stdio.h>

#include "gearbox.h"
#include "tractor.h"

static const char *describe(gearbox_Verdict verdict) {
  if (verdict.kind == gearbox_Verdict_healthy) return "healthy";
  if (verdict.kind == gearbox_Verdict_suspect) return "SUSPECT";
  switch (verdict.untested) {
    case gearbox_Untested_too_few_turns: return "untested (too few turns)";
    case gearbox_Untested_sampled_too_slowly: return "untested (sampled too slowly)";
    case gearbox_Untested_meshing_not_heard: return "untested (meshing not heard)";
    case gearbox_Untested_too_noisy: return "untested (too noisy)";
    case gearbox_Untested_needs_faster_sampling: return "untested (needs faster sampling)";
    case gearbox_Untested_masked: return "untested (masked)";
    case gearbox_Untested_bad_timing: return "untested (check the timing)";
    default: return "untested";
  }
}

static void print_shaft(size_t number, const gearbox_Shaft *shaft) {
  printf("shaft %zu, ratio %" PRId64 "/%" PRId64 ", %zu turns", number, shaft->ratio.turns,
         shaft->ratio.tach_turns, shaft->turns.size);
  if (shaft->detection_limit.is_some) printf(", limit %.2f", shaft->detection_limit.value);
  printf(": %s\n", describe(shaft->verdict));
}

static void print_finding(const gearbox_Finding *finding) {
  printf("fault on");
  for (size_t i = 0; i < finding->shafts.size; i++) {
    printf("%s shaft %" PRId64, i == 0 ? "" : " or", finding->shafts.data[i]);
  }

  printf(" at %.1f degrees: height %.2f, score %.1f\n", finding->angle, finding->height,
         finding->score);
  for (size_t i = 0; i < finding->teeth.size; i++) {
    gearbox_GearTooth tooth = finding->teeth.data[i];
    printf("  gear %" PRId64 ", tooth %" PRId64 "\n", tooth.gear, tooth.number);
  }
}

// A shaft with no trace gets just the heading, which replaces any trace from an earlier test.
static bool save_trace(const char *folder, size_t number, const gearbox_Shaft *shaft) {
  char path[FILENAME_MAX];
  int length = snprintf(path, sizeof path, "%s/shaft-%zu.csv", folder, number);
  if (length < 0 || (size_t)length >= sizeof path) return false;

  FILE *file = fopen(path, "w");
  if (!file) return false;

  fputs("degrees,average,residual\n", file);
  for (size_t i = 0; i < shaft->average.size; i++) {
    fprintf(file, "%.6f,%.6g,%.6g\n", 360.0 * (double)i / (double)shaft->average.size,
            shaft->average.data[i], shaft->residual.data[i]);
  }

  bool is_written = !ferror(file);
  return fclose(file) == 0 && is_written;
}

int main(int argc, char **argv) {
  if (argc != 2) {
    fputs("usage: demo FOLDER\n", stderr);
    return 2;
  }

  Tractor tractor = demo_tractor();
  gearbox_Recording recording = tractor_record(&tractor, 15);
  gearbox_Options options = gearbox_default_options();
  gearbox_ReportOrProblem result =
      gearbox_analyze(&recording, tractor_gears, tractor_meshes, &options);
  tractor_free(&recording);

  if (result.kind == gearbox_ReportOrProblem_failed) {
    gearbox_Text message = gearbox_Problem_message(&result.failed);
    fprintf(stderr, "%.*s\n", (int)message.size, message.data);
    gearbox_drop_Text(&message);
    return 1;
  }

  int status = 0;
  for (size_t number = 0; number < result.ok.shafts.size; number++) {
    const gearbox_Shaft *shaft = &result.ok.shafts.data[number];
    print_shaft(number, shaft);
    if (!save_trace(argv[1], number, shaft)) {
      fprintf(stderr, "couldn't save shaft %zu's trace in %s\n", number, argv[1]);
      status = 1;
    }
  }

  for (size_t i = 0; i < result.ok.findings.size; i++) print_finding(&result.ok.findings.data[i]);

  gearbox_drop_Report(&result.ok);
  return status;
}
