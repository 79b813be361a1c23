# Notes

## Open questions

- **Should `{verb do} {they} have toys?` be refused?** Today it is, like any unmarked "have" or "do"
  straight after a `{they}`, though this one is right for every animal. `{verb have}` would give "Does
  she has toys?", so the message offers `{have|have}` too. The other way is to allow those two words
  where a verb such as "do" or "can" comes just before the `{they}`.
- **Does "Both Luna and Mia" open with a list?** Today it doesn't, as a word comes first. So
  `Both {name} and Mia {verb play}` gives "Both Luna and Mia plays", and "Sometimes" does likewise. The
  other way is to pass over the same words before the list as after it.

## Rules that must always hold

1. A pronoun never leaves me guessing between animals of its own sentence and the one before.
2. The profile never says something of an animal that no note says of that animal. Sentences are
   joined only when they're true of everyone named.
3. Nothing that a note says of an animal in the profile is lost.
4. A verb agrees with its subject as that's printed: "Pip is", but "they are".
5. A form that I put in the table is the form that's printed.
6. A mistake in my files is pointed out by its line, and no half-right profile is printed.
7. A note that's kept apart is never joined, and stays in its place, except as rule 9 moves it.
8. A profile never prints a detail that isn't known.
9. Nothing about another animal is put between an animal's `each` note and the `each` note that leans
   on it.
10. Saying notes animal by animal loses nothing, makes nothing up, and keeps each animal's own notes
    in their order.

## Other rules

- Names are listed in the order of the animals file, and printed as they're spelled there.
- Names, details' names and the values in conditions match in any case.
- No animal or group can be called each, all, together or solo, or have `, : ( ) [ ] { } @ | #` in
  its name. A detail's name is one word that begins with a letter, so `$50` is a price.
- An animal whose `groups` is blank or `unknown` is in no group.
- A paragraph names an animal before it uses a pronoun, and is printed as one line.
- Even once a sentence has mentioned its animal, a pronoun becomes a name if the sentence before
  mentioned somebody else whom it fits: an animal on its own that goes by it, or for "they", another
  group. Two groups that share an animal don't count against each other in this.
- "They" is clear straight after a group, even if a member goes by "they". But it becomes names
  if its sentence, or the one that it refers back to, has singled out two or more of the group and
  not the rest.
- A name without a mark, a name in a detail, and a noun that's tied to an animal can rule out a
  pronoun, but never allow one. So can a list such as "Gus and Otis" or `{name} & Otis`, which counts
  as a group too.
- A pronoun that could point ahead to another animal becomes a name: "When Luna naps, Mia purrs."
  Any later mention counts, except that a `{they}` can't point to a `{them}`, `{their}`, `{theirs}` or
  `{themselves}` before the next comma. A pronoun that opens its sentence doesn't point ahead.
- A singular "they" becomes a name if a verb could go with either it or the animal's noun mark or
  name, marked or not: "Pip is a cat who purrs.", "What kind of cat is Pip?" It also becomes one if
  a later verb could have an unmarked subject. A verb can't if it's beside a marked one. Nor can it
  if no stop has come since the "they", and only common adverbs part it from that word, "and", "but",
  "or", "yet" or the comma in a list of verbs.
- Every note begins a sentence, and so does a capital pronoun mark after `.`, `!` or `?`. At any
  other stop, a pronoun has to be clear whether or not a sentence ends there. A stop is passed over
  after Dr, Mr, Mrs or Ms, and before a word in lower case.
- A note that prints nothing, as `{|Adopt both!}` does for one animal, is left out.
- A note for `each` or for named animals is refused unless it has their name or pronoun as a mark.
- An indented line under a note is refused if it begins like a note itself, as `Mia:` does. So
  is one that begins with `#` and a letter or digit, as `#1 cat` does, which may not be a comment.
- A detail in a choice, as in `{$age|$age each}`, is refused, and so is `{$ age}`.
- A contraction such as `{they}'re` is refused, and so is a verb mark such as `{verb loves}`.
- A note that seems to have an unmarked singular verb just after its name or `{they}`, as in
  `{name} really loves string`, isn't joined.
- A list that opens a sentence needs an "and" or `&` before its last name, unless that's a mark for
  several animals, as `{name@sisters}` is. A `{them}` counts as a name there, and so does a name in a
  detail or a choice. Punctuation before its verb is passed over, unless it ends the sentence.
- A word is straight before or after a mark if only spaces, `*` and `_` come between them. Single
  quotes count as part of the word.
- "It", "her" and the other words that lean match in any case. They keep the note above apart, and
  link a chain, even if this profile leaves out the note that has them.
- Notes for `all`, `together` and `solo` are never joined. A note that could be joined, and is said
  twice of one animal, is printed once.
- A condition on a group has to hold for every member. A detail that's missing, blank or `unknown`
  meets no condition, and `no` and `none` don't meet `if has`.
- `if` and `if not` refuse any value but yes, no or unknown.
- A comparison is refused if it has a second sign, as in `==`, if its value is in quotes, or if
  another option follows it without a comma. So is a choice of values, by "or", "nor", `|` or `;`.
  But "black and white" and "black/white" are each one value.
- A condition on a detail that no animal lists gets a warning. A blank `detail:` line quiets it.
- A condition gets its warning even if this profile leaves its note out.
- A note that applies is refused if a detail that it prints differs within its group.
- In a noun mark, "of" and "with" match in any case, and a comma or a dash before them is passed
  over: "cats, with three legs". So is punctuation around the main noun: `{a "mouse"}` gives "mice".
- A noun in capitals gives "HUSKIES" and "MIXES", but a plain s stays small, as in "APBTs". One with
  no vowel is taken for an abbreviation: "DSHs".
- A gendered noun goes by the animals' pronouns, and stays neutral unless they're all she or all he.
- Files are UTF-8. Runs of spaces count as one, and control characters are refused. So is a line
  break other than LF or CR LF, even in a comment.
