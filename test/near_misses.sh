#!/bin/sh
# Times journeys that only just miss a setting. hosts/c/near_misses.c says what arguments it takes.
exec sh hosts/c/run.sh hosts/c/near_misses.c "$@"
