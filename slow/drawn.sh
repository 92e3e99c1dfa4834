#!/bin/sh
set -e
# Counts the errors on drawn variations of the demo's tractor. It takes about twenty minutes, and
# starts in the project's folder.

sh hosts/c/build.sh dist/drawn hosts/c/drawn.c
dist/drawn/drawn
