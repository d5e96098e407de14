#!/bin/sh
# Plays the built program, $PROGRAM. It runs in an empty folder.
set -eu

expect_text() {
  grep -qF -- "$2" "$1" || { echo "expected '$2' in $1, but got: $(head -c 4000 "$1")"; exit 1; }
}

# The README's example prints just what the README shows.
printf 'mend the gate, mEnd the nets\nsend\nsecond\n' | "$PROGRAM" --seed 7 > out
sed -n '/^```text$/,/^```$/p' "$(dirname "$0")/../README.md" | sed '1d; s/^```$//' | diff - out

# A whole year, which its seed repeats.
for _ in 1 2 3 4 5 6 7 8 9 10 11 12; do printf 'milk the gOat\nsend\n'; done > year
"$PROGRAM" --seed 7 < year > first
"$PROGRAM" --seed 7 < year > again
cmp first again
expect_text first 'The farm is lost.'

# Huge lines and bytes that aren't text are refused, and play goes on.
{
  head -c 10000000 /dev/zero | tr '\0' 'b'
  printf ' gt\n'
  yes 'mlk gt,' | head -n 1000000 | tr -d '\n'
  printf '\nmilk \377\000\nmilk the goat\n'
} | "$PROGRAM" > out
[ "$(grep -c '^Not written' out)" = 3 ]
expect_text out '1. mlk th gt'

# A huge line's vowels are all counted, and none is spent.
{
  yes 'mIlk gOAt,' | head -n 1000000 | tr -d '\n'
  printf '\n\n'
} | "$PROGRAM" > out
expect_text out 'that takes 3,000,000 capital vowels, and you have 3 left.'
expect_text out '4 orders and 3 vowels left.'

# A huge list is refused before Hobb tries to read it, and one with 15,000 readings is read.
{
  printf 'sow beets'
  yes ' and beets, beets' | head -n 500000 | tr -d '\n'
  printf '\nsw bt, bll, crn, hrs, ml, shp\nsend\nsecond\n'
} | "$PROGRAM" --seed 7 > out
expect_text out 'Not written: a letter names only 6 things.'
expect_text out 'best:    sew boat, ball, crane, hearse, mole, ship  16 = sense 12 + season 4'

# A huge change is refused, and the order that it named stays.
{
  printf 'sOw corn\nchange 1 '
  yes 'mIlk gOAt,' | head -n 1000000 | tr -d '\n'
  printf '\nchange '
  head -c 10000000 /dev/zero | tr '\0' '1'
  printf '\nmilk the goat\nchange 2 feed the pIg\n'
} | "$PROGRAM" > out
expect_text out 'that takes 3,000,000 capital vowels, and you have 2 left, plus the 1 in order 1.'
expect_text out 'Say which order to change'
[ "$(grep -c '^  1\. sow crn$' out)" = 3 ]
expect_text out '2. fd th pig'

# A huge line after undo or send changes nothing.
{
  printf 'sow corn\nundo '
  yes 'mlk gt,' | head -n 1000000 | tr -d '\n'
  printf '\nsend'
  yes ' blank' | head -n 1000000 | tr -d '\n'
  printf '\n\nquit\n'
} | "$PROGRAM" --seed 7 > out
expect_text out 'Type undo alone to strike out the last order'
expect_text out 'Not written: an order is a verb and a thing'
[ "$(grep -c '^3 orders and 3 vowels left' out)" = 2 ]
expect_text out 'You lay down your pen. That was year 7, which --seed 7 plays again.'
