# Notes

## Open questions

- **How far back is "just mentioned"?** SPEC.md doesn't say. Here it's the sentence so far, and the
  sentence before it as well until this one has mentioned the animal. So after "Mia is bold." comes
  "Luna loves her bed.", where a stricter reading would print "Luna loves Luna's bed."

## Rules that must always hold

1. A pronoun never leaves me guessing which of the animals just mentioned it means.
2. The profile never says something of an animal that no note says of that animal. Sentences are
   joined only when they're true of everyone named.
3. Nothing that a note says of an animal in the profile is lost.
4. A verb agrees with its subject as that's printed: "Pip is", but "they are".
5. A form that I put in the table is the form that's printed.
6. A mistake in my files is pointed out by its line, and no half-right profile is printed.
