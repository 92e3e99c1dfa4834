// Tests that a sound tractor gets no finding, whenever in a minute its sensor stops or starts.
#include <math.h>
#include <stdio.h>
#include <stdlib.h>
#include <string.h>

#include "gearbox.h"
#include "tractor.h"

static void check_dropout(gearbox_Recording recording, double start, double end, double hiss) {
  size_t bytes = recording.samples.size * sizeof(float);
  float *samples = malloc(bytes);
  if (!samples) abort();
  recording.samples.data = memcpy(samples, recording.samples.data, bytes);
  tractor_drop_out(&recording, start, end, hiss);

  gearbox_Options options = gearbox_default_options();
  gearbox_ReportOrProblem result =
      gearbox_analyze(&recording, tractor_gears, tractor_meshes, &options);
  if (result.kind != gearbox_ReportOrProblem_ok || result.ok.findings.size > 0) {
    fprintf(stderr, "failed: a dropout from %g s to %g s, with a hiss of %g\n", start, end, hiss);
    exit(1);
  }

  gearbox_drop_Report(&result.ok);
  free(samples);
}

int main(void) {
  gearbox_Recording recording = tractor_record(60, NULL);
  for (double seconds = 0.5; seconds <= 30; seconds += 0.5) {
    check_dropout(recording, seconds, INFINITY, 0);
    check_dropout(recording, 0, 60 - seconds, 0);
    if (seconds <= 12) check_dropout(recording, seconds, INFINITY, 0.01);
  }

  tractor_free(&recording);
}
