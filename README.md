# profile

This command writes the adoption profile of one pet or a bonded group. It's for foster coordinators who
put profiles together from stock sentences and volunteers' notes. You write a sentence once, with marks
in braces, and it serves for one cat, two sisters or a whole litter. The command makes the marked words
agree, joins matching sentences about companions, and uses a name wherever a pronoun would confuse.

Its main rules are proved, such as that joining gives no animal a sentence that no note says of it.
Reading the files and understanding unmarked English are only tested. The last two sections give the
[known limits](#known-limits) and [just what's proved](#whats-proved-and-whats-tested).

## A first profile

The file example/cats.txt lists three animals:

    [Luna]
    pronoun: she
    age: 3

    [Mia]
    pronoun: she
    age: 3

    [Gus]
    pronoun: he
    age: 8

The file example/cat-notes.txt has four notes about them:

    all: Meet {name}!
    each: {They} {verb are} {a $aged cat}.
    Gus: {They} {verb love} string.
    Luna: {They} {verb groom} {them@Mia}. {They} {verb purr} all night.

Build the command with `stet build`, and give it the animals and then one or more files of notes:

    $ tmp/main example/cats.txt example/cat-notes.txt
    Meet Luna, Mia and Gus! Luna and Mia are 3-year-old cats. Gus is an 8-year-old cat. He loves string. Luna grooms Mia. Luna purrs all night.

Luna and Mia share a sentence, since their ages match. The last sentence names Luna, since "she" could
mean Mia. To describe only some of the animals, list them or their groups after `--for`, with commas:

    $ tmp/main example/cats.txt example/cat-notes.txt --for Gus
    Meet Gus! He is an 8-year-old cat. He loves string.

For a larger example, run `tmp/main example/animals.txt example/stock.txt example/notes.txt` with
`--for sisters`, `--for Pip` or `--for Otis,Bean`.

The command exits with 1 if a file has a mistake, no note applies or the profile can't fit in `--max`.
It exits with 2 for a wrong option or a file that can't be read, and with 3 if output was lost. In every
file, a line that begins with `#` is a comment.

## The animals

Each animal has its name in square brackets, and then a line for each detail.

    [Luna]
    pronoun: she
    species: cat
    age: 3
    vaccinated: yes
    groups: sisters

Each animal needs a `pronoun`: she, he, they or it. `groups` lists names that can stand for all
their members. The other details are yours to choose. One that's missing, blank or `unknown` (in any
case) is never printed: a note that would print it is refused, unless a condition such as
`if has age` leaves the note out.

## The notes

A note says who it's about, and then has a colon and its wording. A blank line or a new file begins
a paragraph, and an indented line continues the note above. In any profile, a line is refused if it
continues a note across a comment that isn't indented. So comment out every line of a note, and indent
a comment that's inside one.

    each (if vaccinated): {They} {verb have} had {their} shots.
    Luna: {They} {verb groom} {them@Mia} every night.

| Before the colon | It's said of |
|-|-|
| `Luna` | that animal, if it's in the profile |
| `Luna, Mia` or `sisters` | those animals as a group, if any of them is in the profile |
| `each` | every animal in the profile, one by one |
| `all` | the profile's animals as a whole |
| `together`, `solo` | the same, but only if there are several, or only if there's one |

## The marks

A mark is a word in braces that changes to fit the animals. Everything else is printed as you wrote it.

| Mark | One animal | Several |
|-|-|-|
| `{name}` | Luna | Luna and Mia |
| `{they}` `{them}` | she, her, or Luna | they, them, or Luna and Mia |
| `{their}` `{theirs}` | her, hers, or Luna's | their, theirs, or Luna and Mia's |
| `{themselves}` | herself | themselves |
| `{verb love}` `{verb are}` | loves, is | love, are |
| `{noun puppy}` `{noun sibling}` | puppy, sister | puppies, sisters |
| `{a eager $species}` | an eager cat | eager cats |
| `{a ball of energy}` | a ball of energy | balls of energy |
| `{$age}` | 3 | 3, if they all are |
| `{this\|these}` | this | these |

Write a verb as it would follow "they". A mark is about the note's own animals, unless it's tied to
others, as in `{them@Mia}` or `{verb love@sisters}`. `{They}` gives a capital, and `{{` a brace.

One word of a noun mark takes the number and the gender. Once the details are filled in, it's the
word before the first "of" or "with" that has a space on both sides, or else the last word.

## Names and pronouns

A pronoun mark prints a pronoun only if all of these hold, and otherwise it prints the names. Name,
pronoun and noun marks count as mentions, and so do unmarked names. `{themselves}` is exempt.

- A name or pronoun mark has mentioned its animals, earlier in its sentence or in the one before.
- Nobody else mentioned there goes by that pronoun, or could be taken in by a "they". If its own
  sentence has mentioned its animals, the one before counts against it only for another single animal
  with that pronoun, or for "they", another group. Two groups that share an animal don't count.
- For a group's "they", its sentence hasn't singled out two members and left out a third. Nor has the
  sentence that it refers back to.

The names are also printed where a pronoun could point ahead to another animal, or leave a verb in doubt.
NOTES.md has those rules.

The sentences that a detail, a choice or a noun mark prints count as if they were typed into the note.
So if the story is a sentence or more, `Meet {name}! {$story} {They} {verb have} FIV.` ends "Luna has FIV."

## Conditions

A condition limits a note to the animals that it's true of. Conditions go in brackets before the colon,
with commas between them. For a yes or no, write `if vaccinated` or `if not vaccinated`. For other
details, write `if has medication`, `if species = cat` or `if species != cat`.

A comparison is with one value, so `!= cat and dog` is true of a cat. If no animal in the file has the
value after a `!=`, you get a warning with the note's line, and the profile is still printed. There's
none for `!= unknown`, or if the detail isn't known of any animal. `= unknown` is refused, since a
detail that isn't known meets no condition.

"And" doesn't join conditions, so write `(if species = cat, if age < 1)`. In any profile, an `=` or `!=`
is refused if its value:

- has `<` or `>` anywhere, or
- ends in "and" or `&`, maybe `not` or `has`, and the name of a detail that some animal lists, as in
  `= cat and not fussy`. That's allowed if an animal has that very value for the detail that's compared,
  as in `temperament: sweet and fussy`.

`<`, `<=`, `>` and `>=` compare numbers, and are refused without one.

- `if age < 6 months` compares completed units, so `age > 1` first holds on the second birthday. With a
  unit, `age =` and `age !=` go likewise, and get no warning about the value. With none, they go by
  whole years, or by the text of an age such as `adult`.
- In any profile, an `age =` or `age !=` is refused if its value begins with a digit and isn't an age,
  such as `8 wks` or `8-week-old`. An animal always meets `if aged =` with what `{$aged}` prints for it.
- Other details compare as exact decimals, as in `if weight >= 4.5 kg`. Any words after the two numbers
  have to match, in any case.
- A known detail that doesn't fit, such as `age: adult` or `weight: 9 lb`, refuses a note that needs its
  number. Conditions are tried from the left, up to the first that fails.

`otherwise` goes in the brackets too, alone or with other options:

    each (if age < 1): {They} {verb eat} kitten food.
    each (otherwise, if age >= 10): {They} {verb eat} senior food.
    each (otherwise): {They} {verb eat} dry food.

The note just above it in its paragraph needs the same heading and a condition. A note and the
`otherwise` notes under it form a set. Each animal, or each group as a whole, gets only the first whose
conditions it meets, and later ones aren't tried. An animal of unknown age gets dry food here.

## Ages

In place of `age`, give `born: 2026-11-12`, and the age keeps up. A month or a year is complete on the
same day of the month, or on the last day of a month too short for that. In any profile, a known `born`
is refused if it isn't a real date in that form, is after the day, or comes with a known `age`.

A typed age is a whole number and a unit: day, week, month or year, singular or plural, in any case. No
unit means years. An age with a unit may end in "old", in any case, and means the same, both here and in
conditions with any sign. It's taken as reached on the day itself. `{$age}` prints it as it was written.

| Detail | `{$aged}` on 2027-01-07 | `{a $aged cat}` | `{$age}` |
|-|-|-|-|
| `born: 2026-11-12` | 8 weeks old | an 8-week-old cat | refused, as it would be 0 |
| `born: 2025-03-01` | 1 year old | a 1-year-old cat | 1 |
| `age: 18 months` | 18 months old | an 18-month-old cat | 18 months |
| `age: adult` | refused | refused | adult |

From a birth date, `$aged` rounds down: to days under a week, weeks under four months, months under a
year, and then years. An `aged:` line is refused, and in a condition `aged` means `age`.

## Joining and leaning

Notes about single animals are joined if they're the same once the details are filled in. The joined
sentence stands where the first one did, so keep sentences that depend on each other in one note.
If joining would change the meaning, write `4 kg{| each}`, or keep the note apart:

    each (apart): {They} {verb need} a room of {their} own.

A note that's kept apart is never joined, and stays in its place. A note leans on the one written just
above it in its paragraph if it has any of these words outside its marks: it, its, itself, them, she,
her, hers, herself, he, him, his or himself ("it's" counts). Both notes are then kept apart without
your asking.

Where an `each` note leans on an `each` note just above it, both are said of one animal before the
next, and so is a longer chain:

    each: {They} {verb take} {$medication}.
    each: {They} {verb get} it twice a day.

That gives "Luna takes insulin. She gets it twice a day. Mia takes fish oil. She gets it twice a
day." An animal gets just the notes that apply to it, so it's up to you to match their conditions. For
leaning and chains, a set counts as one note, with the words of them all.

## Fitting a length limit

`--max 280` limits the profile to 280 characters. That counts Unicode code points, with the spaces and
the line breaks between paragraphs, but not the last line break. Mark the notes that you can do without
by `optional`, alone or with other options. Without `--max`, it changes nothing.

    Luna (optional): {They} {verb love} string.
    each (if age >= 8, optional): {They} {verb enjoy} a quiet lap.

If the profile is too long, optional notes are left out one at a time, the last written first, until it
fits. None is put back. A note goes whole, for all of its animals, and gets a warning with its file and
line. Its animals don't get an `otherwise` note in its place, so `--max` is an exception to everyone
getting a note of a set that ends in a plain `otherwise`. If the profile can't be made to fit, or
nothing would be left, it's refused. So is a mistake in an optional note, whatever the limit.

An optional note stays while a printed note leans on it or on its set, by a word such as "it" or "her".
That may be directly or through other notes that lean, whatever their headings, and whether or not those
apply. A refusal names the notes that had to stay. Make the printed one optional too, or put a blank
line between them if it doesn't really lean.

## Verbs that are checked

- A note isn't joined if an unmarked is, was, has or does comes straight before its own `{name}` or
  `{they}`. So `each: Is {name} shy?` gives "Is Luna shy? Is Mia shy?"
- Any note is refused if an unmarked is, are, was, were, has, have, does or do comes straight after a
  `{they}`. Write `{They} {verb are} shy.`, or for a verb that mustn't change,
  `Can {they} {have|have} treats?`
- A note that applies is refused if a sentence opens with a list of names, and the next word is a verb
  mark that's about one animal, as in `Luna: {They} and Mia {verb play}.` Write `{verb play@Luna, Mia}`,
  or just `play`. "Both", "all" and common adverbs before the list or the verb are passed over. A list
  elsewhere in a sentence is left alone, and only names from the animals file count.

The words of the first two match in any case, with or without "n't".

## Irregular forms

The table is [src/forms.txt](src/forms.txt). To add or replace rows without building again, put them
in a file of your own and name it with `--forms`:

    verb      has     have
    noun      fish    fishes
    gendered  rabbit  doe  buck
    an        herb

A word with a hyphen can have a row of its own, as in `noun sister-in-law sisters-in-law`. Without
one, a noun goes by its last part, and an article by its first.

The table has common past forms, such as hid, sat and kept, and these never change.

## Known limits

The program doesn't know English beyond its marks, and doesn't notice the cases below. So read a profile
before you post it.

**These can print a false fact.**

- `all (otherwise)` is said of a whole group when just one member fails the condition. It can give "Luna
  and Mia still need their shots" when Luna has had hers. Use `each` for such a set.
- "This", "does too", "the pills", an unmarked "they" and an "it" from two notes up aren't seen as
  leaning. Joining can move such a note, and `--max` can drop the one above it, so that it seems to be
  about something else. Keep sentences that depend on each other in one note.
- A named note that leans on an `each` note follows the last animal: "Luna takes insulin. Mia takes fish
  oil. Luna gets it twice a day." Make it an `each` note, with a condition that picks the animal.
- `if groups = sisters` is false for `groups: sisters, seniors`. Head the note with `sisters`, or give
  them a detail such as `sister: yes`.
- `=` compares text, so it doesn't match `4.5 kg` with `4.50 kg`. Spell them alike, or write
  `if weight >= 4.5 kg, if weight <= 4.5 kg`.
- `N/A` and `None.` meet `if has`. Write `none`, or leave the detail blank.

**These can give a wrong verb.**

- An untied verb goes with the note's own animals, even after another's mark. So
  `each: {name@Gus} {verb groom} {them}.` gives "Gus groom Luna and Mia." Write `{verb groom@Gus}`.
- Joining misses an unmarked verb that's in capitals, or has emphasis, a bracket or "…" beside it or its
  subject: "Luna and Mia LOVES string." Mark the verb, or keep the note `apart`.
- An unmarked name that has `&` in it or ends in `!` isn't seen in a list of names. That lets "Luna and
  M&M plays" through, and can leave a later "their" unclear. Write `{name@M&M}`.
- For an animal that goes by "they", a verb can agree with the next clause: "Whatever toys Pip still have
  they share." Put a comma between the clauses. And only forms of be, do and have look ahead for their
  subject, so `Here {verb come} {they}` can give "Here comes they". Write `{name}` there.
- Most unmarked verbs aren't checked, so `{They} often is shy` can give "They often is shy". Mark the verb.
- A past form that the table lacks is taken for a present one, so `{verb swam}` gives "swams". Leave it
  unmarked, or add the row `verb swam swam`.

**These can give an unclear pronoun.**

- The end of a marked name such as "P.J." isn't a stop, and a typed sentence that begins in lower case
  isn't seen. A pronoun can then reach back over a whole sentence. Don't let such a name end a sentence,
  and begin each sentence with a capital.
- A group's name without a mark isn't a mention. In "Gus and Otis met the sisters. They hiss.", "they" is
  meant of Gus and Otis. Write `{name@sisters}`.
- Two animals that aren't in a list don't count as a group. "Luna shares a bed with Gus. Pip sleeps in
  their bed." is meant of Pip's own. Write `{name}'s`.

**These are only awkward.**

- A noun mark can change the wrong word. With `color: black with white paws`, `{a $color $species}` gives
  two cats as "blacks with white paws cat". Write `{a $species}, {$color}`. Likewise write
  `{a cat} in a hat`, and not `{a cat in a hat}`.
- A choice can put capitals in the wrong places. `{I|we}` gives "We" in the middle of a sentence, and
  `{|Together, }{they}` opens one animal's sentence with "she". Write a `solo` and a `together` note.
- A mark takes a capital only from its own first letter, so `{verb Do}` and `{$Breed}` get none in the
  middle of a note. For a verb, write `{Verb do}`.
- Only Dr, Mr, Mrs and Ms are known as abbreviations. "St. Bernard" counts as two sentences, so the next
  pronoun becomes a name. In a noun mark such as `{a $breed}`, it counts as one.
- A file of one paragraph that's given twice in a row runs together. Name it a second way, as in
  `notes ./notes`.
- The space beside an empty choice is printed, and counts for `--max`. Put it inside the choice.
- A `#` after the start of a line is ordinary text. Give a comment its own line.
- With hundreds of animals and long details, a `--max` in the tens of thousands can take minutes.

## What's proved, and what's tested

The proofs begin once the files are read into animals, notes and marks, and end at the text of each
sentence. They hold for every input, but don't rule out a crash. They rely on the following, which is
only tested:

- The program reads the files and the options, and finds the mistakes in them. A mistyped condition may
  be read as something that you didn't mean.
- In unmarked words, it spots names, lists of names, verbs and their subjects, the ends of sentences, and
  words that lean, such as "it".
- It turns the sentences that a detail, a choice or a noun mark prints into unmarked words.
- It spells the pronouns and the lists of names, leaves out a note that prints nothing, and puts the
  sentences together in paragraphs.

This is what's proved:

- **Which notes apply.** A note is said of just the animals that its heading and conditions pick, and
  no more often than it applies. Once it's read, each kind of condition means what NOTES.md and this
  page say. A missing detail meets none, and no animal meets both a condition and its opposite. Finding
  the animals that a name stands for, and ordering two decimals, are only tested.
- **Sets.** Each animal or group gets only the first note of a set that fits, and gets one for sure if
  the last has no condition, unless `--max` then leaves it out. A note or a condition that isn't reached
  can't have the profile refused over that animal's details.
- **Ages.** From a birth date, the days, weeks, months and years are those completed on the day, and
  `$aged` has the number and the unit that this page gives. A typed age keeps its own. A condition with
  an age goes by those same numbers, once it's read. Only tested are reading an age such as
  `8 weeks old`, choosing the day, turning a typed age into other units, the ending of "weeks old", and
  that a birth date makes `age` known.
- **Order.** Before any are joined, the notes are in the order that they were written, except that a
  chain of `each` notes goes animal by animal. Each animal's own notes keep their order, and nothing
  said of another animal comes between two of its notes in a chain.
- **Details.** A detail that's blank or `unknown` counts as missing. A mark is filled in with the value
  that every one of its animals has, and nothing else in the note changes. If there's no such value, or
  it's a birth date's 0 years, the note is refused by its line. Where a detail's name ends in a mark is
  only tested.
- **Joining** gives no animal a sentence that no note says of it, and takes none away. A joined sentence
  names only animals that it was said of one by one, and all such matches are joined. A note that's kept
  apart is left as it was, in its place. A note that leans is kept apart, with its set and the note or
  set above.
- **Pronouns.** A pronoun is printed only if the three conditions under "Names and pronouns" hold, and
  otherwise the names are. That a pronoun doesn't point ahead, and that one is printed at all where it
  may be, are only tested. So is counting a sentence that begins inside a note with anything but a
  capital pronoun mark, as one from a detail does.
- **Verbs.** The plural is printed for several animals, and the singular for one that goes by she, he
  or it. For one that goes by "they", the verb agrees with its subject as that's printed: "they are",
  but "Pip is". The subject is the mark just before the verb, or a question's `{they}` just after it.
  With neither, the verb agrees with every earlier mark or name that could be its subject. It's singular
  if there's none, or after words such as "a cat who". That no sentence opens with a list of names and
  one animal's verb is checked on every note that applies.
- **The table.** Every row of a file is kept, unless a later one for the same word replaces it. A verb,
  a main noun or an article's first word that has a row is printed in that row's form, apart from a
  capital. Only tested are finding the main noun, matching words in any case or by a part, and the
  regular spelling rules.
- **The limit.** That the whole text fits in `--max` is checked on every run, before it's printed. Only
  optional notes are left out, the last first, and none if the whole profile fits. The other notes are
  all still said of their animals. No printed note with a word such as "it" loses the note or set above
  it, or any that those lean on in turn. Other ways of leaning aren't noticed, so a sentence that's left
  can still come to mean something else. It's only tested that no more notes go than have to, and that a
  profile isn't refused when it could fit.
- **Mistakes.** If one is found, none of the profile is printed, and the exit code isn't 0. Nor is it 0
  if printing the profile fails. The line numbers, the messages and the warnings are only tested.

The tests in src/prose.tests write profiles from generated notes and read them back, to see that a
reader learns just what the notes say. They draw on all four pronouns, every heading, the conditions
that need no number, sets, details, `(apart)`, unmarked names, tied nouns and second clauses. Ages are
tested against a calendar that's turned a day at a time, and `--max` against editing the notes and
starting over. Sentences in details and choices are tested against typing them into the note.
