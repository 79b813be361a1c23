# These ages are typed, so that the example is the same on any day. A "born:" date keeps up.
[Luna]
pronoun: she
species: cat
age: 3
vaccinated: yes
groups: sisters

[Mia]
pronoun: she
species: cat
age: 3
vaccinated: no
groups: sisters

[Pip]
pronoun: they
species: mouse
age: 1

[Otis]
pronoun: he
species: puppy
age: 11 weeks
vaccinated: yes
groups: litter

[Bean]
pronoun: she
species: puppy
age: 11 weeks
vaccinated: yes
groups: litter

[Moss]
pronoun: he
species: puppy
age: 11 weeks
vaccinated: no
groups: litter
