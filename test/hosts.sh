#!/bin/sh
set -e
# Builds the library for C, and runs its callers. It starts in the project's folder.

stet build gearbox.stet --lib c -o dist/c

compile() {
  cc -O2 -Wall -Wextra -Werror -iquote dist/c "hosts/c/$1.c" hosts/c/tractor.c \
    dist/c/libgearbox.a -pthread -lm -o "dist/$1"
}

compile tests
dist/tests

compile demo
rm -rf dist/traces
mkdir dist/traces
dist/demo dist/traces > dist/demo.txt
diff hosts/c/demo.expected dist/demo.txt

# The highest peak of the saved trace is on tooth 30 of 47.
tooth=$(awk -F, 'NR > 1 && $3 * $3 > peak { peak = $3 * $3; degrees = $1 }
  END { print int(degrees / 360 * 47) }' dist/traces/shaft-1.csv)
test "$tooth" = 30

# The shaft with too few turns has a row for each of its points.
test "$(head -n 1 dist/traces/shaft-3.csv)" = degrees,average,residual
test "$(grep -c '^[0-9]' dist/traces/shaft-3.csv)" = 32768

if dist/demo dist/traces/missing > /dev/null 2>&1; then
  echo "the demo didn't report that it couldn't save" >&2
  exit 1
fi
