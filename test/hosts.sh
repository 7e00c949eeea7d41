#!/bin/sh
# Builds the library for C, and runs the programs in hosts/c against it.
set -eu

stet build --lib c flyway.stet -o dist/c
for program in tests load demo; do
  cc -O2 -Wall -Wextra -Werror -iquote dist/c "hosts/c/$program.c" dist/c/libflyway.a \
    -pthread -lm -o "dist/$program"
  "dist/$program"
done
