# Sentences that go in every profile.
all: Meet {name}!
each: {They} {verb are} {a $age-year-old $species}.
together: {They} must be adopted together.
each (if vaccinated): {They} {verb have} had {their} shots.
each (if not vaccinated): {They} still {verb need} {their} shots.
