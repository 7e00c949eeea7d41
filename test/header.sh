#!/bin/sh
# Checks that the released header says what README.md does about what's proved.
set -eu

stet release flyway.stet --lib c --no-tests -o dist/released
header=dist/released/flyway.h

if grep -A 3 'and not proved:' "$header"; then
  echo "flyway.h lists a claim that isn't proved."
  exit 1
fi

# Any call but `add` that can edit a store, including a new one, has to be proved to lose no fix.
awk '
  /^\/\/ - `@has_same_fixes_and_settings\(old self\)`/ { is_claimed = 1 }
  /^static inline .*(\(|, )flyway_Store \*/ && !/ flyway_(Store_add|drop_Store)\(/ {
    calls++
    if (!is_claimed) { print "This call needs the claim \"No fix is lost\": " $0; failed = 1 }
  }
  !/^\/\// { is_claimed = 0 }
  END {
    if (calls == 0) print "Found no call that edits a store. Has the layout of flyway.h changed?"
    exit failed || calls == 0
  }
' "$header"
