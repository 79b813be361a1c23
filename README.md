# profile

Prints the adoption profile of one pet or a bonded group, from stock sentences and volunteers'
notes. It makes the marked words agree, joins matching sentences about companions, and uses a name
wherever a pronoun would confuse.

Build it with `stet build`, and then:

    $ tmp/main example/animals.txt example/stock.txt example/notes.txt --for sisters
    Meet Luna and Mia! They are 3-year-old cats. They must be adopted together. Luna has had her shots. Mia still needs Mia's shots.

    Luna and Mia are sisters from one farm. They love string. Luna grooms Mia every night. Luna is shy at first, but Luna warms up.

The first file has the animals, and the rest have notes. Try `--for Pip`, `--for litter` or
`--for Otis,Bean` too. Without `--for`, the profile is of every animal in the file.

Ages are counted on today's local date, or on the day that you give, as in `--on 2027-01-07`.

It exits with 1 for a mistake in a file, if no note applies or if the profile can't fit in `--max`, 2
for a wrong option or a file that can't be read, and 3 if output was lost. In every file, a line that
begins with `#` is a comment.

## The animals

    [Luna]
    pronoun: she
    species: cat
    age: 3
    vaccinated: yes
    groups: sisters

Each animal needs a `pronoun`: she, he, they or it. `groups` lists names that can stand for all
their members. The other details are yours to choose. One that's missing, blank or `unknown` (in any
case) is never printed: a note that would print it is refused, unless a condition such as
`if has age` leaves the note out.

## Ages

In place of `age`, give `born: 2026-11-12`, and the age keeps up. A month or a year is complete on the
same day of the month, or on the last day of a month too short for that. In any profile, a known `born`
is refused if it isn't a real date in that form, is after the day, or comes with a known `age`.

A typed age is a whole number and a unit: day, week, month or year, singular or plural, in any case. No
unit means years. It's taken as reached on the day itself.

| Detail | `{$aged}` on 2027-01-07 | `{a $aged cat}` | `{$age}` |
|-|-|-|-|
| `born: 2026-11-12` | 8 weeks old | an 8-week-old cat | refused, as it would be 0 |
| `born: 2025-03-01` | 1 year old | a 1-year-old cat | 1 |
| `age: 18 months` | 18 months old | an 18-month-old cat | 18 months |
| `age: adult` | refused | refused | adult |

From a birth date, `$aged` rounds down: to days under a week, weeks under four months, months under a
year, and then years. An `aged:` line is refused, and in a condition `aged` means `age`.

## The notes

A note says who it's about, and then has a colon and its wording. A blank line or a new file begins
a paragraph, and an indented line continues the note above.

    each (if vaccinated): {They} {verb have} had {their} shots.
    Luna: {They} {verb groom} {them@Mia} every night.

| Before the colon | It's said of |
|-|-|
| `Luna` | that animal, if it's in the profile |
| `Luna, Mia` or `sisters` | those animals as a group, if any of them is in the profile |
| `each` | every animal in the profile, one by one |
| `all` | the profile's animals as a whole |
| `together`, `solo` | the same, but only if there are several, or only if there's one |

Conditions go in brackets, with commas between them: `if vaccinated` and `if not vaccinated` for a
yes or no, `if has medication`, `if species = cat` and `if species != cat`.

A comparison is with one value, so `!= cat and dog` is true of a cat. If no animal in the file has the
value after a `!=`, you get a warning with the note's line, and the profile is still printed. There's
none for `!= unknown`, or if the detail isn't known of any animal. `= unknown` is refused, since a
detail that isn't known meets no condition.

`<`, `<=`, `>` and `>=` compare numbers, and are refused without one.

- `if age < 6 months` compares completed units, so `age > 1` first holds on the second birthday. With a
  unit, `age =` and `age !=` go likewise, and get no warning about the value. With none, they go by
  whole years, or by the text of an age such as `adult`.
- Other details compare as exact decimals, as in `if weight >= 4.5 kg`. Any words after the two numbers
  have to match, in any case.
- A known detail that doesn't fit, such as `age: adult` or `weight: 9 lb`, refuses a note that needs its
  number. Conditions are tried from the left, up to the first that fails.

`otherwise` goes in the brackets too, alone or with other options:

    each (if age < 1): {They} {verb eat} kitten food.
    each (otherwise, if age >= 10): {They} {verb eat} senior food.
    each (otherwise): {They} {verb eat} dry food.

The note just above it in its paragraph needs the same heading and a condition. A note and the
`otherwise` notes under it form a set. Each animal, or each group as a whole, gets only the first whose
conditions it meets, and later ones aren't tried. An animal of unknown age gets dry food here.

| Mark | One animal | Several |
|-|-|-|
| `{name}` | Luna | Luna and Mia |
| `{they}` `{them}` | she, her, or Luna | they, them, or Luna and Mia |
| `{their}` `{theirs}` | her, hers, or Luna's | their, theirs, or Luna and Mia's |
| `{themselves}` | herself | themselves |
| `{verb love}` `{verb are}` | loves, is | love, are |
| `{noun puppy}` `{noun sibling}` | puppy, sister | puppies, sisters |
| `{a eager $species}` | an eager cat | eager cats |
| `{a ball of energy}` | a ball of energy | balls of energy |
| `{$age}` | 3 | 3, if they all are |
| `{this\|these}` | this | these |

Write a verb as it would follow "they". A mark is about the note's own animals, unless it's tied to
others, as in `{them@Mia}` or `{verb love@sisters}`. `{They}` gives a capital, and `{{` a brace.

A group's name without a mark isn't a mention. In "Gus and Otis met the sisters. They hiss.", "they"
is meant of Gus and Otis, so write `{name@sisters}` where that could confuse.

One word of a noun mark takes the number and the gender. Once the details are filled in, it's the
word before the first "of" or "with" that has a space on both sides, or else the last word. No other
phrasing is understood, so write `{a cat} in a hat`, and not `{a cat in a hat}`.

Notes about single animals are joined if they're the same once the details are filled in. The joined
sentence stands where the first one did, so keep sentences that depend on each other in one note.
If joining would change the meaning, write `4 kg{| each}`, or keep the note apart:

    each (apart): {They} {verb need} a room of {their} own.

A note that's kept apart is never joined, and stays in its place. A note leans on the one written just
above it in its paragraph if it has any of these words outside its marks: it, its, itself, them, she,
her, hers, herself, he, him, his or himself ("it's" counts). Both notes are then kept apart without
your asking. Other ways of leaning on an earlier note, such as "the pills" or an "it" from two notes
up, aren't noticed.

Where an `each` note leans on an `each` note just above it, both are said of one animal before the
next, and so is a longer chain:

    each: {They} {verb take} {$medication}.
    each: {They} {verb get} it twice a day.

That gives "Luna takes insulin. She gets it twice a day. Mia takes fish oil. She gets it twice a
day." An animal gets just the notes that apply to it, so it's up to you to match their conditions. For
leaning and chains, a set counts as one note, with the words of them all.

## Fitting a length limit

`--max 280` limits the profile to 280 characters. That counts Unicode code points, with the spaces and
the line breaks between paragraphs, but not the last line break. Mark the notes that you can do without
by `optional`, alone or with other options. Without `--max`, it changes nothing.

    Luna (optional): {They} {verb love} string.
    each (if age >= 8, optional): {They} {verb enjoy} a quiet lap.

If the profile is too long, optional notes are left out one at a time, the last written first, until it
fits. None is put back. A note goes whole, for all of its animals, and gets a warning with its file and
line. Its animals don't get an `otherwise` note in its place. If the profile can't be made to fit, or
nothing would be left, it's refused. So is a mistake in an optional note, whatever the limit.

Two kinds of optional note stay all the same, and a refusal names them:

- A note of a set that ends in an `otherwise` with no condition, since everyone has to get one.
- A note, or a set, just above a note that's still printed and leans on it by a word such as "it" or
  "her". Make that one optional too, or put a blank line between them if it doesn't really lean.

## Verbs that are checked

- A note isn't joined if an unmarked is, was, has or does comes straight before its own `{name}` or
  `{they}`. So `each: Is {name} shy?` gives "Is Luna shy? Is Mia shy?"
- Any note is refused if an unmarked is, are, was, were, has, have, does or do comes straight after a
  `{they}`. Write `{They} {verb are} shy.`, or for a verb that mustn't change,
  `Can {they} {have|have} treats?`
- A note that applies is refused if a sentence opens with a list of names, and the next word is a verb
  mark that's about one animal, as in `Luna: {They} and Mia {verb play}.` Write `{verb play@Luna, Mia}`,
  or just `play`. "Both", "all" and common adverbs before the list or the verb are passed over. A list
  elsewhere in a sentence is left alone, and only names from the animals file count.

The words of the first two match in any case, with or without "n't". Other unmarked verbs aren't
checked, so `{They} often is shy` can give "They often is shy".

Only forms of be, do and have look ahead for their subject, so `Here {verb come} {they}` can give
"Here comes they" for an animal that goes by "they".

## Irregular forms

The table is [src/forms.txt](src/forms.txt). To add or replace rows without building again, put them
in a file of your own and name it with `--forms`:

    verb      has     have
    noun      fish    fishes
    gendered  rabbit  doe  buck
    an        herb

A word with a hyphen can have a row of its own, as in `noun sister-in-law sisters-in-law`. Without
one, a noun goes by its last part, and an article by its first.

The table has common past forms, such as hid, sat and kept, and these never change. Any other
irregular past form needs a row, as in `verb swam swam`, or no mark. Otherwise `{verb swam}` is taken
for a present form, and gives "swams".

## What's proved, and what's tested

The proofs begin once the files are read into animals, notes and marks, and end at the text of each
sentence. They hold for every input, but don't rule out a crash.

- **Which notes apply.** A note is said of just the animals that its heading and conditions pick,
  and no more often than it applies. Each kind of condition means what NOTES.md and this page say, a
  missing detail meets none, and no animal meets both a condition and its opposite. Only tested are
  finding the animals that a name or `--for` stands for, and reading and ordering two decimals.
- **Sets.** Nobody gets two notes of one set, and everyone under its heading gets one if its last note
  has no condition. It's the first that fits. Neither a later note of the set nor a condition after one
  that fails can have the note refused over that animal or group. Refusing a misplaced `otherwise` is
  only tested.
- **Ages.** From a birth date, the days, weeks, months and years are those completed on the day, and
  `$aged` begins with the number and the unit that this page gives. A typed age keeps its own. A
  comparison with a known age goes by those same numbers. Only tested are choosing the day, reading a
  typed age, turning it into other units, the ending of "weeks old", and that a birth date makes `age`
  known.
- **Their order.** Before any are joined, the notes are in the order that they were written, except
  that a chain of `each` notes goes animal by animal. Each animal's own notes keep their order, and
  nothing said of another animal comes between two of its notes in a chain.
- **Details.** A detail that's blank or `unknown` counts as missing. A mark is filled in with the
  value that every one of its animals has, and nothing else in the note changes. If there's no such
  value, or it's a birth date's 0 years, the note is refused by its line. Where a detail's name ends in
  a mark is only tested.
- **Joining** gives no animal a sentence that no note says of it, and takes none away. A joined
  sentence names only animals that it was said of one by one, in notes that aren't kept apart, and all
  such matches are joined. A note that's kept apart is left as it was, in its place. One that's found
  to have a word such as "it" or "her" is kept apart, with its set and the note or set above.
  Spotting those words, `(apart)` and unmarked verbs is only tested.
- **Pronouns.** Every name, pronoun and noun mark counts as a mention, and so does every name that's
  found without a mark. A pronoun is printed only if its animals were mentioned by a name or pronoun
  mark, earlier in its sentence or in the one before, and nobody else mentioned there goes by that
  pronoun or could be taken in by a "they". Otherwise the names are printed. Once the sentence has
  mentioned its animals, less counts from the one before: another animal on its own that goes by the
  pronoun, or for "they" another group, unless both are groups and share an animal. Once a sentence
  has mentioned two of a group, "they" stands for nobody whom it hasn't. Nor does it stand for a
  group if its sentence, or the one that it refers back to, mentions two members singly and leaves
  out a third. A list of names never allows a pronoun. `{themselves}` is outside these rules. Only
  tested are finding unmarked names, lists of names and the ends of sentences, that a pronoun doesn't
  point ahead, and that a pronoun is printed at all where it may be.
- **Verbs.** The plural is printed for several animals, and the singular for one that goes by she, he
  or it. For one that goes by "they", the verb agrees with every word that could be its subject.
  That's a `{they}`, name or noun mark just before it, or a question's `{they}` just after it, or else
  each such mark or unmarked name earlier in the sentence. With none of those it's singular, and so
  it is after words that are found to be a possible subject, as in "a cat who purrs". Finding those
  words, and which verbs can open a question, are only tested. That no sentence opens with a list
  and one animal's verb is checked on every note that applies. Finding such a list, and refusing an
  unmarked verb after a `{they}`, are only tested.
- **The table.** Every row of a file is kept, unless a later one for the same word replaces it. A
  verb, a main noun or an article's first word that has a row gets that row's form, apart from a
  capital, and its mark prints the form that it got. Only tested are reading a verb out of its mark,
  finding the main noun, matching words in any case or by a part, and the regular spelling rules.
- **The limit.** That the whole text fits in `--max` is checked on every run, before it's printed.
  Only optional notes are left out, and none if the whole profile fits. All that the others say of
  each animal is still said, and nothing else is. Those that may go do so last first, and never
  include the two kinds that stay. Of the shorter drafts that are tried, it takes the first that fits.
  Only tested are that the drafts it skips are too long, that every other optional note may go, and
  reading `optional` and `--max`.
- **Mistakes.** If one is found, none of the profile is printed, and the exit code isn't 0. Nor
  is it 0 if printing the profile fails. Finding the mistakes in a file, numbering its lines,
  wording the messages and giving the warnings are only tested.

Spelling the pronouns and the lists of names, leaving out a note that prints nothing, and putting the
sentences together in paragraphs are only tested too. The tests in src/prose.tests write profiles
from generated notes and read them back, to see that a reader learns just what the notes say. They
draw on all four pronouns, every heading, the conditions that need no number, sets, details, `(apart)`,
unmarked names, tied nouns and second clauses. Ages are tested against a calendar that's turned a day at
a time, and `--max` against editing the notes and starting over. The program doesn't know English beyond
its marks, so it prints unmarked words as they were written.
