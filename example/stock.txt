# Sentences that go in every profile.
all: Meet {name}!
each (if has age): {They} {verb are} {a $aged $species}.
each (otherwise): {They} {verb are} {a $species of unknown age}.
each (if age < 6 months): {They} {verb need} someone at home by day.
together: {They} must be adopted together.
each (if vaccinated): {They} {verb have} had {their} shots.
each (if not vaccinated): {They} still {verb need} {their} shots.
