#!/bin/sh
# Writes a profile far larger than any shelter's: 2,000 animals and 100,000 notes.
set -eu

awk 'BEGIN { for (a = 0; a < 2000; a++) printf "[Cat %d]\npronoun: she\n", a }' > animals
awk 'BEGIN {
  for (toy = 0; toy < 50; toy++)
    for (a = 0; a < 2000; a++) printf "Cat %d: {They} {verb love} toy %d.\n", a, toy
}' > notes

"$PROGRAM" animals notes > out
grep -q '^Cat 0, Cat 1, .* and Cat 1999 love toy 0\. They love toy 1\. .* They love toy 49\.$' out

# One chain of 50 notes, each with a value to look for among all the animals.
awk 'BEGIN {
  for (day = 0; day < 50; day++) printf "each (if pronoun != he): {They} {verb get} it on day %d.\n", day
}' > notes

"$PROGRAM" animals notes > out 2> err
grep -q '^Cat 0 gets it on day 0\. She gets it on day 1\. .* day 49\. Cat 1999 gets it on day 0\. ' out
[ "$(grep -c warning err)" = 50 ]
