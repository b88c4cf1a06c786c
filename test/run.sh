#!/bin/sh
# Plays one year of the built program, $PROGRAM, with a line of bad UTF-8 along the way.
set -eu

printf 'pair Alfie Bess 6\n\377\376\nhatch\nsell Alfie\nshow\nquit\n' | "$PROGRAM" --seed 1 > out
grep -q "There's no command" out
grep -q 'Alfie and Bess raised' out
grep -q 'The autumn show of year 1' out
grep -qF '[year 2, spring | 11 of 12 perches' out
