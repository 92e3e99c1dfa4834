#!/bin/sh
set -e
# Tests the library from C, with a program for each subject. It starts in the project's folder.

sh hosts/c/build.sh dist/hosts hosts/c/tests/*.c

jobs=
for file in hosts/c/tests/*.c; do
  "dist/hosts/$(basename "$file" .c)" &
  jobs="$jobs $!"
done

status=0
for job in $jobs; do wait "$job" || status=1; done
exit $status
