#!/bin/sh
# Builds the library for C, and runs its callers. It runs in the package's folder.
set -eu

stet build --lib c oven.stet -o dist/c

# The sanitizer also fails a caller that leaks what the library gave it.
compile() {
  cc -O2 -Wall -Wextra -Werror -fsanitize=address -iquote dist/c "$1" \
    dist/c/oven_rt.c dist/c/liboven.a -pthread -o "dist/$(basename "$1" .c)"
}

compile hosts/c/test_oven.c
dist/test_oven

compile hosts/c/rush.c
dist/rush > dist/rush.txt
grep -qx 'The rookie served 0 of 6.' dist/rush.txt
grep -qx 'The veteran served 6 of 6.' dist/rush.txt
grep -q '^With the floor burner off, the veteran served 10 of 40 .* 0.0 kWh' dist/rush.txt
grep -q '^With the floor burner on, the veteran served 40 of 40 .* 1.7 kWh' dist/rush.txt

# README.md's example has to print what README.md says that it does.
readme_block() { sed -n '/^```'"$1"'$/,/^```$/{/^```/!p;}' README.md; }

readme_block c > dist/bake.c
compile dist/bake.c
dist/bake > dist/bake.txt
readme_block text | diff - dist/bake.txt
