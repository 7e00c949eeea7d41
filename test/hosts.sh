#!/bin/sh
# Runs the programs in hosts/c, apart from near_misses.c, which is slow enough for its own script.
set -eu

for program in tests awkward_shapes demo; do
  sh hosts/c/run.sh "hosts/c/$program.c"
done
