// Tests pulse times that are rounded, late or drifting.
#include <math.h>

#include "trial.h"

static double to_millisecond(double time) { return round(time * 1000) / 1000; }
static double to_tenth_millisecond(double time) { return round(time * 10000) / 10000; }
static double to_sample(double time) { return round(time * 25600) / 25600; }
static double late_by_5_ms(double time) { return time + 0.005; }
static double fast_by_20_ppm(double time) { return time * 1.00002; }
static double fast_by_10_ppm(double time) { return time * 1.00001; }

static Trial timed_by(double (*timer)(double), Trial trial) {
  double *times = (double *)trial.recording.pulse_times.data;
  for (size_t i = 0; i < trial.recording.pulse_times.size; i++) times[i] = timer(times[i]);
  return trial;
}

static void a_badly_timed_chip_is_untested(double (*timer)(double), double seconds, Chip chip) {
  gearbox_Report report = report_on(timed_by(timer, record(tractor_with(&chip, 1), seconds)));
  gearbox_Shaft shaft = report.shafts.data[tractor_gears.data[chip.gear].shaft];
  CHECK(verdict_of(shaft) == BAD_TIMING && report.findings.size == 0);
  gearbox_drop_Report(&report);
}

static void good_enough_timing_changes_no_verdict(double (*timer)(double)) {
  gearbox_Report report = report_on(timed_by(timer, record(sound_tractor(), 60)));
  CHECK(all_shafts_are(report, HEALTHY));
  gearbox_drop_Report(&report);

  report = report_on(timed_by(timer, record(demo_tractor(), 60)));
  CHECK(has_one_finding(report, "1 at 1:30 2:12"));
  gearbox_drop_Report(&report);
}

int main(void) {
  a_badly_timed_chip_is_untested(to_millisecond, 15, (Chip){.gear = 0, .tooth = 10});
  a_badly_timed_chip_is_untested(to_millisecond, 120, (Chip){.gear = 0, .tooth = 10});
  a_badly_timed_chip_is_untested(late_by_5_ms, 60, (Chip){.gear = 1, .tooth = 30});
  a_badly_timed_chip_is_untested(fast_by_20_ppm, 120, (Chip){.gear = 1, .tooth = 30});
  a_badly_timed_chip_is_untested(fast_by_10_ppm, 600, (Chip){.gear = 1, .tooth = 30});
  good_enough_timing_changes_no_verdict(to_tenth_millisecond);
  good_enough_timing_changes_no_verdict(to_sample);
}
