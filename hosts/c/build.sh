#!/bin/sh
set -e
# Usage: sh hosts/c/build.sh FOLDER FILE.c...
# Builds the library in FOLDER, and a program there for each file, with that file's name. It starts
# in the project's folder.

folder=$1
shift
stet build gearbox.stet --lib c -o "$folder"
for file in "$@"; do
  cc -O2 -Wall -Wextra -Werror -iquote "$folder" -iquote hosts/c "$file" \
    hosts/c/tractor.c hosts/c/trial.c "$folder/libgearbox.a" -pthread -lm \
    -o "$folder/$(basename "$file" .c)"
done
