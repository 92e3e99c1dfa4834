#!/bin/sh
set -e
# Tests the library as C sees it. It starts in the project's folder.

sh hosts/c/build.sh dist/hosts hosts/c/tests.c
dist/hosts/tests
