#!/bin/sh
set -e
# Counts the errors on drawn variations of the demo's tractor. It takes several minutes, and starts
# in the project's folder.

stet build gearbox.stet --lib c -o dist/c
cc -O2 -Wall -Wextra -Werror -iquote dist/c hosts/c/drawn.c hosts/c/tractor.c \
  dist/c/libgearbox.a -pthread -lm -o dist/drawn
dist/drawn
