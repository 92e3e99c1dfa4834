#!/bin/sh
set -e
# Stops and starts the demo's sensor at every half second. It starts in the project's folder.

stet build gearbox.stet --lib c -o dist/dropouts
cc -O2 -Wall -Wextra -Werror -iquote dist/dropouts hosts/c/dropouts.c hosts/c/tractor.c \
  dist/dropouts/libgearbox.a -pthread -lm -o dist/dropouts-test
dist/dropouts-test
