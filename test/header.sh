#!/bin/sh
# Checks what a release's oven.h tells a C programmer about the proofs. It runs in the package's
# folder.
set -eu

mkdir -p dist
stet release --no-tests --lib c oven.stet -o dist/release > dist/release.txt

if grep -n -e 'not proved:' -e 'claims are weak' dist/release/oven.h; then
  echo 'oven.h lists a claim as not proved, or as weak.' >&2
  exit 1
fi

# Every function that can change an oven has to claim that browning never reverses, including one
# that's added later.
awk '
  /^$/ { is_claimed = 0 }
  /^\/\/ - `@carries_on_from\(old self\)`/ { is_claimed = 1 }
  /^static inline .*[(,] ?oven_Oven \*.*;$/ && !/oven_drop_Oven/ {
    found++
    if (!is_claimed) { print "No claim of carries_on_from on: " $0; missing++ }
  }
  END { exit missing || !found }
' dist/release/oven.h >&2
