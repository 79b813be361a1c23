[Luna]
pronoun: she
age: 3

[Mia]
pronoun: she
age: 3

[Gus]
pronoun: he
age: 8
