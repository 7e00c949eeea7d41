#!/bin/sh
# Builds the library and one C program, and runs that with any further arguments. From the top of
# the project: sh hosts/c/run.sh hosts/c/demo.c
set -eu

source=$1
shift

# Each program has its own folder, since the scripts in test/ run side by side.
folder=dist/$(basename "$source" .c)
stet build --lib c flyway.stet -o "$folder" >&2
cc -O2 -Wall -Wextra -Werror -iquote "$folder" "$source" "$folder/libflyway.a" -pthread -lm \
  -o "$folder/program"
"$folder/program" "$@"
