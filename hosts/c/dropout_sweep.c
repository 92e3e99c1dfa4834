// Tests that a sound tractor gets no finding, whenever in a minute its sensor stops or starts.
#include <math.h>
#include <stdio.h>

#include "trial.h"

static void check_dropout(Trial whole, double start, double end, double hiss) {
  Trial trial = copy_of(whole);
  tractor_drop_out(&trial.recording, start, end, hiss);
  gearbox_Report report = report_on(trial);

  char what[100];
  snprintf(what, sizeof what, "a dropout from %g s to %g s, with a hiss of %g", start, end, hiss);
  check(report.findings.size == 0, what, __FILE__, __LINE__);
  gearbox_drop_Report(&report);
}

int main(void) {
  Trial whole = record(sound_tractor(), 60);
  for (double seconds = 0.5; seconds <= 30; seconds += 0.5) {
    check_dropout(whole, seconds, INFINITY, 0);
    check_dropout(whole, 0, 60 - seconds, 0);
    if (seconds <= 12) check_dropout(whole, seconds, INFINITY, 0.01);
  }

  tractor_free(&whole.recording);
}
