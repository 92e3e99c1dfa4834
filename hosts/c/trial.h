// What the tests share: one way to analyze a recording, and the questions to ask of its report.
#ifndef TRIAL_H
#define TRIAL_H

#include <string.h>

#include "gearbox.h"
#include "tractor.h"

#define CHECK(condition) check(condition, #condition, __FILE__, __LINE__)
void check(bool holds, const char *condition, const char *file, int line);

// All that goes into one call of the library. A test may change any of it first.
typedef struct {
  Tractor tractor;
  gearbox_Recording recording;
  gearbox_MeshSlice meshes;
  gearbox_Options options;
} Trial;

// This has the default options.
Trial record(Tractor tractor, double seconds);

// The copy has a recording of its own.
Trial copy_of(Trial trial);

// Calls the library, and frees the recording.
gearbox_ReportOrProblem analyze(Trial trial);

// The same, for a trial that mustn't be refused.
gearbox_Report report_on(Trial trial);

// A shaft's verdict, with its reason if it's untested.
typedef enum {
  TOO_FEW_TURNS = gearbox_Untested_too_few_turns,
  SAMPLED_TOO_SLOWLY = gearbox_Untested_sampled_too_slowly,
  NOT_HEARD = gearbox_Untested_meshing_not_heard,
  TOO_NOISY = gearbox_Untested_too_noisy,
  NEEDS_FASTER_SAMPLING = gearbox_Untested_needs_faster_sampling,
  MASKED = gearbox_Untested_masked,
  BAD_TIMING = gearbox_Untested_bad_timing,
  HEALTHY = -1,
  SUSPECT = -2,
  ANY = -3,  // No shaft has this. It tells `has_verdicts` to pass over one.
} Verdict;

Verdict verdict_of(gearbox_Shaft shaft);
bool has_verdicts(gearbox_Report report, Verdict first, Verdict second, Verdict third,
                  Verdict fourth);
bool all_shafts_are(gearbox_Report report, Verdict verdict);

bool is_near(double value, double expected, double tolerance);
bool has_limit(gearbox_Shaft shaft, double limit, double tolerance);
bool ranks_first(gearbox_Shaft shaft, int gear, int number);
bool is_all_0(gearbox_F64List trace);

// Whether the residual, the scores and the limit are all exactly 0.
bool measures_0(gearbox_Shaft shaft);

// Whether two lists of numbers are exactly the same.
#define ARE_SAME(a, b) \
  ((a).size == (b).size && memcmp((a).data, (b).data, (a).size * sizeof *(a).data) == 0)

// Whether two shafts were measured, and have exactly the same turns, traces, limit and teeth.
bool have_same_measurements(gearbox_Shaft a, gearbox_Shaft b);

// `expected` has the finding's shafts, and then each of its teeth as GEAR:TOOTH.
bool names(gearbox_Finding finding, const char *expected);
bool has_one_finding(gearbox_Report report, const char *expected);

// Whether it has that height to within 0.01, and that score to within 0.1.
bool has_size(gearbox_Finding finding, double height, double score);

gearbox_Tooth tooth_of(gearbox_Report report, int gear, int number);

#endif
