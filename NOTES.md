# Notes

## Rules that must always hold

README.md's known limits say where the program falls short of these.

**Wording**

1. A pronoun never leaves me guessing between animals of its own sentence and the one before. Nor does
   it reach back over a whole sentence, even one from a detail or a choice.
2. A verb agrees with its subject as that's printed: "Pip is", but "they are".
3. A form that I put in the table is the form that's printed.

**Facts**

4. The profile never says something of an animal that no note says of that animal. Sentences are
   joined only when they're true of everyone named.
5. Nothing that a note says of an animal in the profile is lost, except for optional notes that are left
   out to make room. None goes if the whole profile fits, or if a printed note leans on it, however long
   the chain.
6. A profile never prints a detail that isn't known.
7. A printed age is the animal's true age on the day, rounded down, and no condition disagrees with
   it. An animal always meets `if aged =` with what `{$aged}` prints for it.
8. Nobody gets two notes of one set, and everyone under its heading gets one if its last note has no
   condition, except as rule 5 allows.

**The whole profile**

9. A note that's kept apart is never joined, and stays in its place, except that a chain of `each` notes
   is said animal by animal. That keeps each animal's own notes in their order, and puts nothing about
   another animal between its note and the one that leans on it. A set counts as one note in this.
10. A printed profile is never longer than `--max`.
11. A mistake in my files is pointed out by its line, and no half-right profile is printed.

## Other rules

### Files and names

- Files are UTF-8. Runs of spaces count as one, and control characters are refused. So is a line
  break other than LF or CR LF, even in a comment.
- Names are listed in the order of the animals file, and printed as they're spelled there.
- Names, details' names and the values in conditions match in any case.
- No animal or group can be called each, all, together or solo, or have `, : ( ) [ ] { } @ | #` in
  its name. A detail's name is one word that begins with a letter, so `$50` is a price.
- An animal whose `groups` is blank or `unknown` is in no group.

### Notes and marks

- A note for `each` or for named animals is refused unless it has their name or pronoun as a mark.
- An indented line under a note is refused if it begins like a note itself, as `Mia:` does. So
  is one that begins with `#` and a letter or digit, as `#1 cat` does, which may not be a comment.
- A detail in a choice, as in `{$age|$age each}`, is refused, and so is `{$ age}`.
- A contraction such as `{they}'re` is refused, and so is a verb mark such as `{verb loves}`.
- A note that prints nothing, as `{|Adopt both!}` does for one animal, is left out.
- A paragraph is printed as one line.

### Nouns

- In a noun mark, "of" and "with" match in any case, and a comma or a dash before them is passed
  over: "cats, with three legs". So is punctuation around the main noun: `{a "mouse"}` gives "mice".
- A noun in capitals gives "HUSKIES" and "MIXES", but a plain s stays small, as in "APBTs". One with
  no vowel is taken for an abbreviation: "DSHs".
- A gendered noun goes by the animals' pronouns, and stays neutral unless they're all she or all he.

### Pronouns and the ends of sentences

- A paragraph names an animal before it uses a pronoun.
- "They" is clear straight after a group, even if a member goes by "they".
- A name without a mark, a name in a detail, and a noun that's tied to an animal can rule out a
  pronoun, but never allow one. So can a list such as "Gus and Otis" or `{name} & Otis`, which counts
  as a group too.
- A pronoun that could point ahead to another animal becomes a name: "When Luna naps, Mia purrs."
  Any later mention counts, except that a `{they}` can't point to a `{them}`, `{their}`, `{theirs}` or
  `{themselves}` before the next comma. A pronoun that opens its sentence doesn't point ahead.
- Every note begins a sentence, and so does a capital pronoun mark after `.`, `!` or `?`. At any
  other stop, a pronoun has to be clear whether or not a sentence ends there.
- A stop just before a detail or a choice counts even if the next word is in lower case.

### Verbs

- A singular "they" becomes a name if a verb could go with either it or the animal's noun mark or
  name, marked or not: "Pip is a cat who purrs.", "What kind of cat is Pip?" It also becomes one if
  a later verb could have an unmarked subject. A verb can't if it's beside a marked one. Nor can it
  if none of `. ; : ! ?` has come since the "they", and only common adverbs part it from that word,
  "and", "but", "or", "yet" or the comma in a list of verbs.
- A note that seems to have an unmarked singular verb just after its name or `{they}`, as in
  `{name} really loves string`, isn't joined.
- A list that opens a sentence needs an "and" or `&` before its last name, unless that's a mark for
  several animals, as `{name@sisters}` is. A `{them}` counts as a name there, and so does a name in a
  detail or a choice. Punctuation before its verb is passed over, unless it ends the sentence. So
  is punctuation after a word that's passed over before it, as in "Sadly, Luna and Mia".
- A word is straight before or after a mark if only spaces, `*` and `_` come between them. Single
  quotes count as part of the word.

### Conditions

- A condition on a group has to hold for every member. It's tried on them in the file's order, up to
  the first who fails it.
- `if` and `if not` refuse any value but yes, no or unknown. `no` and `none` don't meet `if has`.
- A comparison is refused if it has a second sign, as in `==`, if its value is in quotes, or if
  another option follows it without a comma. So is a choice of values, by "or", "nor", `|` or `;`.
  But "black and white" and "black/white" are each one value.
- A decimal has digits, at most one point with a digit after it, and maybe a minus sign. The words
  after it begin with a letter, `%` or `°`, so a date, `4-5 kg` and `$50` aren't numbers. The space
  before those words, or before an age's unit, can be left out.
- A condition on a detail that no animal lists gets a warning. A blank `detail:` line quiets it.
- A condition gets its warning even if this profile leaves its note out.

### Ages

- A typed age is counted back from the day to compare it in another unit. Months go back to the same
  day of the month, or to the last day of a month too short for that. Its number has to fit in 63 bits.
- A `born` that comes with a known `age` is refused by the `born` line. An `aged:` line is refused even
  if it's blank.
- If the machine's time zone is unknown and there's no `--on`, a file with a birth date is exit 2.
  Typed ages are then counted back from the date in UTC.

### Joining, leaning and sets

- Notes for `all`, `together` and `solo` are never joined. A note that could be joined, and is said
  twice of one animal, is printed once.
- "It", "her" and the other words that lean match in any case. They keep the note above apart, and
  link a chain, even if this profile leaves out the note that has them.
- For `otherwise`, two headings that name the same animals are the same. `apart` is only about its own
  note, and not the rest of its set. A set that's in no chain is said note by note.

### The length limit

- `--max` is written in digits alone, and can be of any size.
- Once a note is left out to make room, the rest are joined and worded afresh, and then measured.
  Which notes apply, their order and which are kept apart stay as they are in the whole profile.
- An optional note that prints nothing gets no warning. One that only repeats another note goes in its
  turn, and gets one.
- A profile that can't be made to fit gets no warnings of notes left out, but one for each optional
  note that had to stay. If no note applies at all, the message says that, whatever the limit.
