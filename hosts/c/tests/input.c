// Tests input that's bad, empty or clipped, and differences in it that shouldn't matter.
#include <math.h>
#include <string.h>

#include "trial.h"

static bool is_refused(Trial trial, int problem) {
  gearbox_ReportOrProblem result = analyze(trial);
  return result.kind == gearbox_ReportOrProblem_failed && result.failed.kind == problem;
}

// Its slices are null.
static Trial empty_trial(void) {
  Trial trial = record(sound_tractor(), 0);
  tractor_free(&trial.recording);
  trial.recording = (gearbox_Recording){.sample_rate = 1000};
  return trial;
}

static void an_empty_recording_is_untested(void) {
  gearbox_Report report = report_on(empty_trial());
  CHECK(all_shafts_are(report, TOO_FEW_TURNS));
  for (int i = 0; i < 4; i++) {
    gearbox_Shaft shaft = report.shafts.data[i];
    CHECK(shaft.average.size == 0 && shaft.residual.size == 0 && shaft.teeth.size == 0);
  }

  gearbox_drop_Report(&report);
}

static void zeroed_structs_pass_nothing_as_healthy(void) {
  CHECK((gearbox_Verdict){0}.kind == gearbox_Verdict_untested);

  Trial trial = empty_trial();
  trial.options = (gearbox_Options){0};
  CHECK(is_refused(trial, gearbox_Problem_bad_min_turns));
}

static void a_minimum_of_1_is_refused(void) {
  Trial trial = record(sound_tractor(), 15);
  trial.options.min_turns = 1;
  CHECK(is_refused(trial, gearbox_Problem_bad_min_turns));
}

static void a_bad_allowance_is_refused(double allowance) {
  Trial trial = record(sound_tractor(), 60);
  trial.options.allowance = allowance;
  CHECK(is_refused(trial, gearbox_Problem_bad_allowance));
}

static void a_bad_sample_is_refused_with_a_message(void) {
  Trial trial = empty_trial();
  trial.recording.samples = (gearbox_F32Slice){(float[]){0, 1, NAN}, 3};
  gearbox_ReportOrProblem result = analyze(copy_of(trial));
  CHECK(result.kind == gearbox_ReportOrProblem_failed);
  CHECK(result.failed.kind == gearbox_Problem_bad_sample && result.failed.bad_sample == 2);

  const char *expected = "sample 2 isn't finite";
  gearbox_Text message = gearbox_Problem_message(&result.failed);
  CHECK(message.size == strlen(expected) && memcmp(message.data, expected, message.size) == 0);
  gearbox_drop_Text(&message);
}

static float clip_both_ways(float sample) { return fmaxf(-2, fminf(sample, 2)); }
static float clip_above(float sample) { return fminf(sample, 2); }
static float round_to_steps(float sample) { return roundf(sample / 0.05f) * 0.05f; }
static float stick_at_0(float sample) { return 0 * sample; }
static float stick_at_2(float sample) { return 0 * sample + 2; }

// Returns the trial as that sensor would have recorded it.
static Trial through(float (*sensor)(float), Trial trial) {
  float *samples = (float *)trial.recording.samples.data;
  for (size_t i = 0; i < trial.recording.samples.size; i++) samples[i] = sensor(samples[i]);
  return trial;
}

static void a_clipped_recording_is_refused(float (*sensor)(float)) {
  CHECK(is_refused(through(sensor, record(sound_tractor(), 60)), gearbox_Problem_clipped));
}

static void rounded_samples_are_not_clipped(void) {
  gearbox_Report report = report_on(through(round_to_steps, record(sound_tractor(), 60)));
  CHECK(all_shafts_are(report, HEALTHY));
  gearbox_drop_Report(&report);
}

static void a_dead_sensor_is_not_clipped(float (*sensor)(float)) {
  gearbox_Report report = report_on(through(sensor, record(sound_tractor(), 60)));
  CHECK(all_shafts_are(report, NOT_HEARD));
  gearbox_drop_Report(&report);
}

static float add_gravity(float sample) { return sample + 9.8f; }
static float multiply_by_1000(float sample) { return sample * 1000; }

static bool is_like_the_demo(gearbox_Report report) {
  return has_verdicts(report, HEALTHY, SUSPECT, HEALTHY, TOO_FEW_TURNS) &&
         has_one_finding(report, "1 at 1:30 2:12");
}

static void the_offset_does_not_matter(void) {
  Trial trial = record(demo_tractor(), 15);
  gearbox_Report demo = report_on(copy_of(trial)), report = report_on(through(add_gravity, trial));
  CHECK(is_like_the_demo(report) && has_size(report.findings.data[0], 1.39, 37.7));
  for (int i = 0; i < 4; i++) {
    gearbox_Shaft shaft = report.shafts.data[i], expected = demo.shafts.data[i];
    CHECK(ARE_SAME(shaft.turns, expected.turns));
    CHECK(has_limit(shaft, expected.detection_limit.value, 0.01));
  }

  gearbox_drop_Report(&report);
  gearbox_drop_Report(&demo);
}

static void the_unit_does_not_matter(void) {
  gearbox_Report report = report_on(through(multiply_by_1000, record(demo_tractor(), 15)));
  CHECK(is_like_the_demo(report));
  gearbox_Finding found = report.findings.data[0];
  CHECK(is_near(found.height, 1389, 1) && is_near(found.score, 37.7, 0.1));
  gearbox_drop_Report(&report);
}

static void the_order_of_the_meshes_does_not_matter(void) {
  Trial trial = record(demo_tractor(), 15);
  gearbox_Report demo = report_on(copy_of(trial));
  trial.meshes = (gearbox_MeshSlice){(gearbox_Mesh[]){{5, 4}, {3, 2}, {1, 0}}, 3};
  gearbox_Report report = report_on(trial);

  CHECK(report.pulses.size == demo.pulses.size);
  for (size_t i = 0; i < demo.pulses.size; i++) {
    gearbox_Pulse pulse = report.pulses.data[i], expected = demo.pulses.data[i];
    CHECK(pulse.time == expected.time && pulse.kind == expected.kind);
  }

  for (int i = 0; i < 4; i++) {
    gearbox_Shaft shaft = report.shafts.data[i], expected = demo.shafts.data[i];
    CHECK(shaft.ratio.turns == expected.ratio.turns);
    CHECK(shaft.ratio.tach_turns == expected.ratio.tach_turns);
    CHECK(have_same_measurements(shaft, expected));
  }

  CHECK(is_like_the_demo(report) && is_like_the_demo(demo));
  gearbox_Finding found = report.findings.data[0], expected = demo.findings.data[0];
  CHECK(found.angle == expected.angle && found.score == expected.score);
  CHECK(found.height == expected.height);
  gearbox_drop_Report(&report);
  gearbox_drop_Report(&demo);
}

int main(void) {
  an_empty_recording_is_untested();
  zeroed_structs_pass_nothing_as_healthy();
  a_minimum_of_1_is_refused();
  a_bad_allowance_is_refused(0);
  a_bad_allowance_is_refused(-1);
  a_bad_allowance_is_refused(INFINITY);
  a_bad_allowance_is_refused(NAN);
  a_bad_sample_is_refused_with_a_message();
  a_clipped_recording_is_refused(clip_both_ways);
  a_clipped_recording_is_refused(clip_above);
  rounded_samples_are_not_clipped();
  a_dead_sensor_is_not_clipped(stick_at_0);
  a_dead_sensor_is_not_clipped(stick_at_2);
  the_offset_does_not_matter();
  the_unit_does_not_matter();
  the_order_of_the_meshes_does_not_matter();
}
