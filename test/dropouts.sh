#!/bin/sh
set -e
# Stops and starts the demo's sensor at every half second. It starts in the project's folder.

sh hosts/c/build.sh dist/dropouts hosts/c/dropout_sweep.c
dist/dropouts/dropout_sweep
