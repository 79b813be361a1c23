#!/bin/sh
# Writes a profile far larger than any shelter's: 2,000 animals and 100,000 notes.
set -eu

awk 'BEGIN { for (a = 0; a < 2000; a++) printf "[Cat %d]\npronoun: she\n", a }' > animals
awk 'BEGIN {
  for (toy = 0; toy < 50; toy++)
    for (a = 0; a < 2000; a++) printf "Cat %d: {They} {verb love} toy %d.\n", a, toy
}' > notes

"$PROGRAM" animals notes > out
grep -q '^Cat 0, Cat 1, .* and Cat 1999 love toy 0\. They love toy 1\. .* They love toy 49\.$' out

# The same notes, all optional, cut down to a post.
sed 's/:/ (optional):/' notes > optional
"$PROGRAM" animals optional --max 280 > out 2> err
grep -q '^Cat 0, Cat 1, .* and Cat 33 love toy 0\.$' out
[ "$(grep -c 'left out to make room' err)" = 99966 ]

# One chain of 50 notes, each with a value to look for among all the animals.
awk 'BEGIN {
  for (day = 0; day < 50; day++) printf "each (if pronoun != he): {They} {verb get} it on day %d.\n", day
}' > notes

"$PROGRAM" animals notes > out 2> err
grep -q '^Cat 0 gets it on day 0\. She gets it on day 1\. .* day 49\. Cat 1999 gets it on day 0\. ' out
[ "$(grep -c warning err)" = 50 ]

# One set of 2,000 notes, each for one weight, and a note that leans on it.
awk 'BEGIN {
  for (a = 0; a < 2000; a++) printf "[Cat %d]\npronoun: she\nborn: 2026-11-12\nweight: %d.5 g\n", a, 1999 - a
}' > animals
awk 'BEGIN {
  for (g = 1; g <= 2000; g++) printf "each (%sif weight < %d g): {They} {verb eat} mix %d.\n", (g > 1 ? "otherwise, " : ""), g, g
  print "each (if age < 6 months): {They} {verb need} it at {$aged}."
}' > notes

"$PROGRAM" animals notes --on 2027-01-07 > out
grep -q '^Cat 0 eats mix 2000\. She needs it at 8 weeks old\. .* Cat 1999 eats mix 1\. She needs it at 8 weeks old\.$' out

# 100,000 conditions that would lack a comma, but for the last animal's value.
awk 'BEGIN { for (a = 0; a < 2000; a++) printf "[Cat %d]\npronoun: she\n", a }' > animals
printf 'mood: sweet and fussy\nfussy: yes\nstory: The mother is here.\n' >> animals
awk 'BEGIN {
  for (toy = 0; toy < 100000; toy++)
    printf "Cat 1999 (if mood = sweet and fussy): {$story} {They} {verb love} toy %d.\n", toy
}' > notes

"$PROGRAM" animals notes > out
grep -q 'The mother is here\. Cat 1999 loves toy 99999\.$' out
