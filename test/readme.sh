#!/bin/sh
# Checks that the example in README.md compiles, and prints what README.md says that it does.
set -eu

# Prints the block of README.md that's marked with this language.
block() {
  sed -n "/^\`\`\`$1\$/,/^\`\`\`\$/p" README.md | sed '1d;$d'
}

mkdir -p dist
block c > dist/example.c
sh hosts/c/run.sh dist/example.c > dist/example.txt
block text | diff - dist/example.txt
