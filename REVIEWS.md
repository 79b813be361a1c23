# Reviews

## 2027-01-08, of 565867c

Tried by hand: mistyped conditions, sets and chains under `--max`, odd values of `--max` and `--on`,
time zones, and files that are cut short, linked, piped or given twice. These found nothing: 2,342
limits against deleting the notes and starting over, 12,000 birth dates and 64 decimal comparisons
against Python, and 8,000 damaged files, none of which caused a panic.

The cases below run with `--on 2027-01-07` and this animals file:

    [Luna]
    pronoun: she
    species: cat
    born: 2026-11-12
    medication: insulin
    fussy: no

### Bugs, worst first

**1. A condition with `<` or `>` as its second sign is silently false.**

    each (if species = cat and age < 1): {They} {verb eat} kitten food.
    each (otherwise): {They} {verb eat} adult food.

- Right: exit 1, with line 1. NOTES.md says that a comparison with a second sign is refused, and the
  same note with `<=` is.
- Got: "Luna eats adult food.", of an 8-week-old kitten, with exit 0 and no warning. It's the same with
  `&` for "and", or with just the comma missing. `if species != dog and age > 8` is true of her, though
  that gets a warning.

**2. `--max` takes away the start of a chain whose middle note doesn't apply.** With `--max 45`:

    each: {They} {verb eat} tuna.
    each (optional): {They} {verb take} {$medication}.
    each (if fussy): {They} {verb need} it hidden in a treat.
    each: {They} {verb get} it twice a day.

- Right: line 2 stays, and the profile is refused, as it is without line 3. The whole profile is "Luna
  eats tuna. She takes insulin. She gets it twice a day." NOTES.md says that leaving out that middle
  sentence breaks rule 2, and that an "it" links a chain even if this profile leaves out its note.
- Got: "Luna eats tuna. She gets it twice a day.", with exit 0 and the usual warning for line 2. It's
  the same if line 3 is `Mia: {They} {verb hate} her carrier.`, and Mia isn't in the profile.

**3. A condition disagrees with the age that's printed.**

    each: {They} {verb are} {$aged}.
    each (if aged = 8 weeks old): {They} {verb are} due for shots.

- Right: both sentences, by rule 11. Or exit 1 with line 2, as `>= 8 weeks old` gets.
- Got: "Luna is 8 weeks old.", with exit 0 and no warning. `age = 8 wks` loses its note too, and
  `age != 8 weeks old` is true of her, with a warning that no animal is that age.

**4. A file of one paragraph that's given twice in a row runs together.** It has `all: Meet {name}!`

- Right: two paragraphs, since README.md says that a new file begins one. `notes ./notes` gives two.
- Got: "Meet Luna! Meet Luna!" on one line, for `notes notes`.

### For the owner to decide

These follow README.md or NOTES.md, but could hurt. Mia is a second cat, who takes fish oil.

- **Should `--max` notice other ways of leaning?** After tuna and an optional note on insulin,
  `{They} {verb get} this twice a day.` gives "Luna eats tuna. She gets this twice a day." An unmarked
  "they" does the same: "She has two kittens. They squeak.", once her toy mice are left out.
- **Should a named note that leans on an `each` note follow its own animal?** `each: {They} {verb take}
  {$medication}.` and `Luna: {They} {verb get} it twice a day.` give "Luna takes insulin. Mia takes
  fish oil. Luna gets it twice a day."
- **Should a group's `otherwise` be said when only some members fail the condition?** If just Luna is
  vaccinated, `all (if vaccinated)` and `all (otherwise)` give "Luna and Mia still need their shots."
- **Should `=` warn of a value that no animal has?** `if species = cat and fussy` loses its note for a
  fussy cat without a word. So does `if weight = 4.5 kg` for `weight: 4.50 kg`, though `<=` and `>=`
  both hold, and `if age = 3` for `age: 3 yrs`.
- **Should the spaces around an empty choice be dropped?** `all: Meet {name}! {|Adopt both!}` prints a
  space after "Meet Luna!", and so is refused at `--max 10`.
- **Is a very large `--max` needed?** Take 500 animals with five optional notes each, one of which
  prints a 500-character `{$story}`. `--max 63206` takes 14 s, against 0.1 s with the stories typed
  into the notes. With ten notes each that all print a 200-character detail, it took 4 min 44 s,
  against 0.2 s for the whole profile. `--max 2200` took under a second in both.

The two open questions in NOTES.md behave as it says, and so do README.md's "swams", "Here comes they"
and "They often is shy".

## 2027-01-08, a second look, of b318a43

The code is the same as above, so this review went to the wording instead. Tried by hand: odd names,
capitals and emphasis, sentences in details, singular "they", comments and wrapped notes, `--forms` and
`--for`. These found nothing: 4,000 profiles with their pronouns and verbs checked in Python, 6,000
jumbles of marks and punctuation, none of which caused a panic, and 5,000 animals with 25,000 notes,
which took under a second.

In the cases below, Luna and Mia go by she, Gus and M&M by he, and Pip by they. Every wrong profile came
with exit 0 and no warning.

### Bugs, worst first

**5. A pronoun reaches back over the sentences in a detail.** Luna has `story: A farmer found the litter
in a barn. The mother cat is still there.`

    Luna: Meet {name}! {$story} {They} {verb have} FIV.

- Right: "Luna has FIV.", which it prints if the story is typed into the note. README.md allows a pronoun
  only if its animal was mentioned in its sentence or the one before, and NOTES.md says that it has to be
  clear at any stop.
- Got: "Meet Luna! A farmer found the litter in a barn. The mother cat is still there. She has FIV.",
  which reads as the mother's illness. It's the same if the `{They}` begins the next note, after
  `About {name}: {$story}`, or if the sentence between is in a choice.

**6. A name with `&` in it isn't seen in a list of names.**

    all: Gus and M&M have a heated bed.
    Luna, Mia: {They} {verb sleep} in {their} bed.

    Luna: {They} and M&M {verb play} all day.

- Right: exit 1 with line 4, by "Verbs that are checked". Without that line, "in Luna and Mia's bed", by
  rule 1. It does both if he's called "Mac and Cheese".
- Got: "Gus and M&M have a heated bed. Luna and Mia sleep in their bed.", and "Luna and M&M plays all
  day." It's the same for "PB & J". A name that ends in `!`, such as "Yahoo!", gets the wrong verb too.

**7. Joining breaks a correct sentence that has capitals or emphasis.** With `--for Luna,Mia`:

    each: {name} LOVES string.

- Right: "Luna LOVES string. Mia LOVES string." NOTES.md says that a note with an unmarked singular verb
  just after its name isn't joined, and with "loves" it isn't.
- Got: "Luna and Mia LOVES string." These are joined too: `{name} IS shy.`, `{name} *loves* string.`,
  `**{name}** really loves string.`, `{name} purrs… a lot.` and `({name} purrs.)`

**8. A verb agrees with the next clause's "they", and not with its own subject.**

    Pip: Whatever toys {they} still {verb have} {they} {verb share}.

- Right: "Pip still has", by rule 4. Luna gets "Whatever toys Luna still has she shares."
- Got: "Whatever toys Pip still have they share." Likewise `Pip: Meet {name}! Whatever Pip {verb do}
  {they} {verb do} with gusto.` gives "Whatever Pip do they do with gusto."

**9. A choice puts capitals in the wrong places.**

    all: Hi, {I'm|we're} {name}, and {I|we} love string!
    all: {|Together, }{they} {verb keep} us laughing.

- Right: "we're" and "we" for two animals, as they were written. For one, "She keeps", since every note
  begins a sentence.
- Got: "Hi, We're Luna and Mia, and We love string!" for the pair. For Luna, "Hi, I'm Luna, and I love
  string! she keeps us laughing." Writing `{They}` gives the pair "Together, They keep".

### For the owner to decide

README.md and NOTES.md allow these, or don't say, but they could hurt.

- **Should the rest of a note be refused if its first line is commented out?** This gives "Luna loves
  string. She needs insulin.":

      Luna: {They} {verb love} string.
      # Mia: {They} {verb have} diabetes.
        {They} {verb need} insulin.

- **Should joining notice "too" and other ways of leaning?** Take "Mia loves children. Luna does too."
  and, in the next paragraph, "Gus bites. Pip does too.", as four marked notes. They give "Mia loves
  children. Luna and Pip do too." and "Gus bites." So Pip now loves children, and no longer bites.
- **Should two animals in the sentence before count as a group, even if they aren't a list?** Today it
  prints "Luna shares a heated bed with Gus. Pip sleeps in their bed.", of Pip's own bed.
- **Should `if groups = sisters` ask about membership?** It's false for `groups: sisters, seniors`, so
  that sister gets the `otherwise` note, "Luna can go alone."
- **Should more values fail `if has`?** `medication: N/A`, `None.` and `none # checked` all meet
  `if has medication`. A `#` comment at the end of a note is printed in the profile, too.
- **Should an untied verb be refused straight after another animal's mark?** `{name@Gus} {verb groom}
  {them}.` looks right for one animal. Said of Luna and of Mia, it gives "Gus groom Luna and Mia."
- **Should a "with" in one detail decide the main noun of a longer mark?** With `color: black with white
  paws`, `{a $color $species}` gives "Luna and Mia are blacks with white paws cat."
- **Should a verb or a detail take a capital from its own word?** In the middle of a note, `{verb Do}
  {they} bite?` gives "does she bite?", and `{$Breed}` gives "tabby". `{verb LOVE}` gives "loves".
