#!/bin/sh
# Builds the library for C, and times it on the journeys in hosts/c/speed.c.
set -eu

stet build --lib c flyway.stet -o dist/timed
cc -O2 -Wall -Wextra -Werror -iquote dist/timed hosts/c/speed.c dist/timed/libflyway.a \
  -pthread -lm -o dist/speed
dist/speed "$@"
