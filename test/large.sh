#!/bin/sh
# Runs the built program on skies that are far busier than anyone could search.
set -e

"$PROGRAM" -o dense --seed 1 --stars 8 --tolerance 1 --field 1000
test "$(sed -n '/id="stars"/,/<\/g>/p' dense/sky.svg | grep -c 'class="star"')" = 1072

"$PROGRAM" -o many --seed 1 --invent 40 --stars 7 --tolerance 1 --decoys 0
test "$(grep -c 'class="answer"' many/key.svg)" = 40

"$PROGRAM" -o flipped --seed 1 --stars 8 --tolerance 1 --field 1000 --mirror
test "$(sed -n '/id="stars"/,/<\/g>/p' flipped/sky.svg | grep -c 'class="star"')" = 1072

atlas="$(dirname "$0")/../patterns/atlas.txt"
"$PROGRAM" -o real --seed 1 --pick Leo --pick Orion --tolerance 1 --decoys 10 --field 1000 "$atlas"
test "$(sed -n '/id="stars"/,/<\/g>/p' real/sky.svg | grep -c 'class="star".* r="[2-5]"')" = 1176

# An endless order has to stop once the sky is full.
for option in --field --decoys --invent; do
  code=0
  "$PROGRAM" -o full --seed 1 --stars 4 "$option" 99999999999 || code=$?
  test "$code" = 1
  test ! -e full
done
