# Reviews

## 2027-01-08, of 565867c

Tried by hand: mistyped conditions, sets and chains under `--max`, odd values of `--max` and `--on`,
time zones, and files that are cut short, linked, piped or given twice. These found nothing: 2,342
limits against deleting the notes and starting over, 12,000 birth dates and 64 decimal comparisons
against Python, and 8,000 damaged files, none of which caused a panic.

The cases below run with `--on 2027-01-07` and this animals file:

    [Luna]
    pronoun: she
    species: cat
    born: 2026-11-12
    medication: insulin
    fussy: no

### Bugs, worst first

**1. A condition with `<` or `>` as its second sign is silently false.**

    each (if species = cat and age < 1): {They} {verb eat} kitten food.
    each (otherwise): {They} {verb eat} adult food.

- Right: exit 1, with line 1. NOTES.md says that a comparison with a second sign is refused, and the
  same note with `<=` is.
- Got: "Luna eats adult food.", of an 8-week-old kitten, with exit 0 and no warning. It's the same with
  `&` for "and", or with just the comma missing. `if species != dog and age > 8` is true of her, though
  that gets a warning.

**2. `--max` takes away the start of a chain whose middle note doesn't apply.** With `--max 45`:

    each: {They} {verb eat} tuna.
    each (optional): {They} {verb take} {$medication}.
    each (if fussy): {They} {verb need} it hidden in a treat.
    each: {They} {verb get} it twice a day.

- Right: line 2 stays, and the profile is refused, as it is without line 3. The whole profile is "Luna
  eats tuna. She takes insulin. She gets it twice a day." NOTES.md says that leaving out that middle
  sentence breaks rule 2, and that an "it" links a chain even if this profile leaves out its note.
- Got: "Luna eats tuna. She gets it twice a day.", with exit 0 and the usual warning for line 2. It's
  the same if line 3 is `Mia: {They} {verb hate} her carrier.`, and Mia isn't in the profile.

**3. A condition disagrees with the age that's printed.**

    each: {They} {verb are} {$aged}.
    each (if aged = 8 weeks old): {They} {verb are} due for shots.

- Right: both sentences, by rule 11. Or exit 1 with line 2, as `>= 8 weeks old` gets.
- Got: "Luna is 8 weeks old.", with exit 0 and no warning. `age = 8 wks` loses its note too, and
  `age != 8 weeks old` is true of her, with a warning that no animal is that age.

**4. A file of one paragraph that's given twice in a row runs together.** It has `all: Meet {name}!`

- Right: two paragraphs, since README.md says that a new file begins one. `notes ./notes` gives two.
- Got: "Meet Luna! Meet Luna!" on one line, for `notes notes`.

### For the owner to decide

These follow README.md or NOTES.md, but could hurt. Mia is a second cat, who takes fish oil.

- **Should `--max` notice other ways of leaning?** After tuna and an optional note on insulin,
  `{They} {verb get} this twice a day.` gives "Luna eats tuna. She gets this twice a day." An unmarked
  "they" does the same: "She has two kittens. They squeak.", once her toy mice are left out.
- **Should a named note that leans on an `each` note follow its own animal?** `each: {They} {verb take}
  {$medication}.` and `Luna: {They} {verb get} it twice a day.` give "Luna takes insulin. Mia takes
  fish oil. Luna gets it twice a day."
- **Should a group's `otherwise` be said when only some members fail the condition?** If just Luna is
  vaccinated, `all (if vaccinated)` and `all (otherwise)` give "Luna and Mia still need their shots."
- **Should `=` warn of a value that no animal has?** `if species = cat and fussy` loses its note for a
  fussy cat without a word. So does `if weight = 4.5 kg` for `weight: 4.50 kg`, though `<=` and `>=`
  both hold, and `if age = 3` for `age: 3 yrs`.
- **Should the spaces around an empty choice be dropped?** `all: Meet {name}! {|Adopt both!}` prints a
  space after "Meet Luna!", and so is refused at `--max 10`.
- **Is a very large `--max` needed?** Take 500 animals with five optional notes each, one of which
  prints a 500-character `{$story}`. `--max 63206` takes 14 s, against 0.1 s with the stories typed
  into the notes. With ten notes each that all print a 200-character detail, it took 4 min 44 s,
  against 0.2 s for the whole profile. `--max 2200` took under a second in both.

The two open questions in NOTES.md behave as it says, and so do README.md's "swams", "Here comes they"
and "They often is shy".
