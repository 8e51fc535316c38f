#!/bin/sh
# Runs the built program, $PROGRAM, in an empty folder.
set -e

printf 'recipes\n\377\376\nsuggest\n' | "$PROGRAM" --seed 1 > out
grep -q '^saw planks' out
grep -q '^Nobody knows what that means' out
grep -q '^Aboard: axe' out
