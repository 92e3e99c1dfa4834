#!/bin/sh
set -e
# Checks what the demo prints and saves. It starts in the project's folder.

sh hosts/c/build.sh dist/demo hosts/c/demo.c
rm -rf dist/demo/traces
mkdir dist/demo/traces
dist/demo/demo dist/demo/traces > dist/demo/printed.txt
diff hosts/c/demo.expected dist/demo/printed.txt

# The highest peak of the saved trace is on tooth 30 of 47.
tooth=$(awk -F, 'NR > 1 && $3 * $3 > peak { peak = $3 * $3; degrees = $1 }
  END { print int(degrees / 360 * 47) }' dist/demo/traces/shaft-1.csv)
test "$tooth" = 30

# The shaft with too few turns has a row for each of its points.
test "$(head -n 1 dist/demo/traces/shaft-3.csv)" = degrees,average,residual
test "$(grep -c '^[0-9]' dist/demo/traces/shaft-3.csv)" = 32768

if dist/demo/demo dist/demo/traces/missing > /dev/null 2>&1; then
  echo "the demo didn't report that it couldn't save" >&2
  exit 1
fi
