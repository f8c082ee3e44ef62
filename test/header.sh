#!/bin/sh
# Checks what a release's oven.h tells a C programmer about the proofs and the ranges. It runs in
# the package's folder.
set -eu

mkdir -p dist
stet release --no-tests --lib c oven.stet -o dist/release > dist/release.txt

if grep -n -e 'not proved:' -e 'claims are weak' dist/release/oven.h; then
  echo 'oven.h lists a claim as not proved, or as weak.' >&2
  exit 1
fi

# Every function that can change an oven has to claim that browning never reverses, including one
# that's added later.
awk '
  /^$/ { is_claimed = 0 }
  /^\/\/ - `@carries_on_from\(old self\)`/ { is_claimed = 1 }
  /^static inline .*[(,] ?oven_Oven \*.*;$/ && !/oven_drop_Oven/ {
    found++
    if (!is_claimed) { print "No claim of carries_on_from on: " $0; missing++ }
  }
  END { exit missing || !found }
' dist/release/oven.h >&2

# The types that C passes in have no ranges of their own, so oven.h has to give them in comments.
awk '
  /^  \/\/ [0-9]+ (to [0-9]+|or more)/ { range = $2 " " $3 " " ($4 == "more." ? "more" : $4 + 0) }
  /^  [^\/].*;$/ && range { print $2, range; range = "" }
' dist/release/oven.h > dist/ranges.txt

diff dist/ranges.txt - >&2 <<'END'
width; 100 to 5000
depth; 100 to 5000
x; 0 to 5000
y; 0 to 5000
diameter; 100 to 5000
extra_heat; 0 to 100
reach; 100 to 5000
stone_thickness; 10 to 500
door_width; 100 to 5000
thermostat; 100 to 600
spare_watts; 0 or more
room_temperature; 0 to 60
floor_watts; 0 or more
floor_dial; 0 to 600
grams; 0 or more
moisture; 0 to 100
least; 0 to 100
most; 0 to 100
diameter; 100 to 5000
thickness; 1 to 100
toppings; 1 to 32
start_temperature; 0 to 60
ideal_floor; 0 to 1200
END

grep -q 'A round one has a diameter of 100 to 5000 ' dist/release/oven.h
grep -q 'Lets 0 to 3,600,000 milliseconds pass' dist/release/oven.h
grep -q 'Sets the top dial to 100 to 600 ' dist/release/oven.h
grep -q 'Sets the floor dial to 0 to 600 ' dist/release/oven.h
