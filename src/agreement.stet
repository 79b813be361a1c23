// Finds each verb's subject in a sentence about `own`, and says which form the verb takes.
//
// Mostly the number of animals settles it. The hard case is one animal that goes by "they", since
// "Pip is" but "they are".
import ./animals { Animal }
import ./marks { Mark, Part, Word }
import ./name_finder { NameFinder }
import ./stops

// The verbs that come before their subject in a question.
const auxiliaries: List<Text> = [
  "are", "aren't", "were", "weren't", "do", "don't", "have", "haven't", "aren’t", "weren’t",
  "don’t", "haven’t",
]

// What can come between one of those and its subject, apart from `stress`.
const question_gaps: List<Text> = ["", "n't", "n’t", "not"]

// The adverbs that often come before a verb, apart from those in "-ly".
const adverbs: List<Text> = [
  "almost", "already", "also", "always", "even", "ever", "just", "never", "now", "often", "perhaps",
  "quite", "rather", "seldom", "sometimes", "soon", "still", "then", "too",
]

pub const stress = ascii_set(" *_")

fn is_among(word: Str, listed: [Text]) -> Bool { listed.has(word.lower_ascii()) }

pub fn is_adverb(word: Str) -> Bool {
  is_among(word, adverbs) or word.lower_ascii().ends_with("ly")
}

fn is_subject_mark(part: Part, group: [Animal], own: [Animal]) -> Bool {
  :mark(mark) = part else return false
  mark.word is :name | :pronoun(:they) | :noun(_) | :a_noun(_) | :silent(:noun)
    and mark.about(own) == group
}

fn could_be_subject(part: Part, group: [Animal], own: [Animal]) -> Bool {
  :plain(text) = part else return is_subject_mark(part, group, own)
  not NameFinder.new(group).find(text).is_empty()
}

fn is_space(part: Part) -> Bool { part is :plain(text) and text.is_blank() }

// Returns true if the verb at `at` comes straight after a subject, as in "they are".
fn follows_subject(parts: [Part], own: [Animal], at: Size, group: [Animal]) -> Bool {
  at >= 2 and is_space(parts[at - 1]) and is_subject_mark(parts[at - 2], group, own)
}

// Returns true if there's a verb at `at` that comes before its subject, as in "aren't they".
fn opens_question(parts: [Part], own: [Animal], at: Size, group: [Animal]) -> Bool {
  [:mark(first), :plain(gap), :mark(next), ..] = parts[at..] else return false

  // Only a pronoun's form shows that it's the subject. In "also have Pip on a tag", a name isn't.
  first.word is :verb(verb)
    and is_among(verb.several, auxiliaries)
    and is_among(gap.trim_chars(stress), question_gaps)
    and next.word is :pronoun(:they)
    and next.about(own) == group
}

// Returns the subject that's right beside the verb at `at`.
fn adjacent_subject(parts: [Part], own: [Animal], at: Size, group: [Animal]) -> Size? {
  if follows_subject(parts, own, at, group) { return at - 2 }

  if opens_question(parts, own, at, group) { at + 2 } else { none }
}

// Returns true if there's a verb of `group` at `at`, with no marked subject beside it.
fn is_distant_verb(parts: [Part], own: [Animal], at: Size, group: [Animal]) -> Bool {
  :mark(mark) = parts[at] else return false
  mark.word is :verb(_)
    and mark.about(own) == group
    and adjacent_subject(parts, own, at, group) is none
}

pub fn is_they(part: Part) -> Bool { part is :mark(Mark { word: :pronoun(:they), .. }) }

// Returns true if the words before the verb at `at` could be a subject of its own, as in "a cat who
// purrs". They can't if they're only adverbs after a "they", or go on from one by "and" or a list.
fn may_have_unmarked_subject(parts: [Part], own: [Animal], at: Size) -> Bool {
  they = parts[..at].find_last_where(is_they) else return true
  if parts[they..at].any(stops.has_clause_stop) { return true }

  last_mark = parts[..at].find_last_where(part => part.as_written(own) is none)
    else panic("a pronoun isn't printed as written")
  lead = parts[last_mark + 1..at].filter_map(part => part.as_written(own)).join("")
  words = lead.words().filter(word => not is_adverb(word))
  last = words.last()
    else return parts[last_mark] is not :mark(Mark { word: :pronoun(:they | :themselves), .. })

  is_in_list = parts[last_mark] is :mark(Mark { word: :verb(_), .. })
    and last.ends_with(",")
    and lead.count(",") == 1
  not is_in_list and last.lower_ascii() is not "and" | "but" | "or" | "yet"
}

// Returns the word of the mark at `at`, if there's one there that's about `group`.
spec fn word_at(parts: [Part], own: [Animal], at: Int, group: [Animal]) -> Word? {
  if parts.get(at) is some(:mark(mark)) and mark.about(own) == group { mark.word } else { none }
}

spec fn is_subject_word(word: Word?) -> Bool {
  word is some(:name | :pronoun(:they) | :noun(_) | :a_noun(_) | :silent(:noun))
}

// Returns true if a reader could take the part at `subject` for the subject of the verb at `verb`.
// That's one beside it, or else any that came before.
pub spec fn may_govern(
  parts: [Part],
  own: [Animal],
  subject: Size,
  verb: Size,
  group: [Animal],
) -> Bool {
  if subject >= parts.size or verb >= parts.size { return false }

  before = word_at(parts, own, verb - 2, group)
  has_one_before =
    is_subject_word(before) and parts.get(verb - 1) is some(:plain(space)) and space.is_blank()
  has_one_after = parts[verb] is :mark(Mark { word: :verb(pair), .. })
    and is_among(pair.several, auxiliaries)
    and parts.get(verb + 1) is some(:plain(gap))
    and is_among(gap.trim_chars(stress), question_gaps)
    and word_at(parts, own, verb + 2, group) is some(:pronoun(:they))
    and not (has_one_before and before is some(:pronoun(:they)))
  if has_one_before or has_one_after {
    (has_one_before and subject == verb - 2) or (has_one_after and subject == verb + 2)
  } else if parts[subject] is :plain(text) {
    subject < verb and NameFinder.new(group).find(text).size > 0
  } else {
    subject < verb and is_subject_word(word_at(parts, own, subject, group))
  }
}

// Returns true if the verb at `at`, which is tied to `group`, takes the form that follows "they".
pub fn is_plural(
  parts: [Part],
  own: [Animal],
  at: Size,
  group: [Animal],
  is_pronoun: [Bool],
) -> Bool {
  require at < parts.size and is_pronoun.size == parts.size
  claim if group.size > 1 { result }

  // One animal takes a plural verb only if it goes by "they", and the sentence prints that word.
  claim if group is [one] and result {
    one.pronoun == :they and any i in 0..parts.size {
      is_pronoun[i] and parts[i] is :mark(mark) and mark.about(own) == group
    }
  }

  // Straight after a singular "they" mark, the verb follows what's printed: "they are", "Pip is".
  claim if group is [one] and one.pronoun == :they and at >= 2 and parts[at - 1] == :plain(" ") {
    if parts[at - 2] is :mark(mark) and mark.word == :pronoun(:they) and mark.about(own) == group {
      result == is_pronoun[at - 2]
    }
  }

  // With no "they" that could be its subject, one animal's verb is singular.
  claim if group.size == 1 and result {
    any subject in 0..parts.size {
      parts[subject] is :mark(_)
        and is_pronoun[subject]
        and may_govern(parts, own, subject, at, group)
    }
  }

  [animal] = group else return true
  if animal.pronoun != :they { return false }

  subject = adjacent_subject(parts, own, at, group)
    else parts[..at].find_last_where(part => is_subject_mark(part, group, own))
  subject is some(found) and is_pronoun[found]
}

// Returns true unless there's a singular "they" mark at `at` that shares a verb with another
// possible subject.
pub spec fn has_verbs_to_itself(parts: [Part], own: [Animal], at: Size) -> Bool {
  some(:mark(mark)) = parts.get(at) else return true
  group = mark.about(own)
  if not (mark.word == :pronoun(:they) and group is [one] and one.pronoun == :they) { return true }

  every verb, part in parts {
    is_its_verb = part is :mark(later) and later.word is :verb(_) and later.about(own) == group
    if is_its_verb and may_govern(parts, own, at, verb, group) {
      every other in 0..parts.size {
        other == at or not may_govern(parts, own, other, verb, group)
      }
    }
  }
}

// In "Pip likes toys they can chase and loves naps", the marks don't show whether "loves" goes with
// "Pip" or "they". Returns true if printing a singular "they" at `at` would leave such a verb, so
// that the name can be printed and the verb is right either way.
pub fn would_leave_verb_in_doubt(parts: [Part], own: [Animal], at: Size, group: [Animal]) -> Bool {
  require at < parts.size
  claim if not result and parts[at] is :mark(mark) and mark.about(own) == group {
    has_verbs_to_itself(parts, own, at)
  }

  if not (group is [animal] and animal.pronoun == :they) { return false }

  // "What kind of cat are they?" has the same marks as "Whatever the cat has they share."
  if at >= 2
      and opens_question(parts, own, at - 2, group)
      and follows_subject(parts, own, at - 2, group) {
    if parts[at - 4] is not :mark(Mark { word: :pronoun(:they), .. }) { return true }
  }

  has_distant_verb = any later in at + 1..parts.size { is_distant_verb(parts, own, later, group) }
  if not has_distant_verb { return false }

  has_other = any other, part in parts { other != at and could_be_subject(part, group, own) }
  prove if not has_other {
    every verb in 0..parts.size {
      every other in 0..parts.size {
        other == at or not may_govern(parts, own, other, verb, group)
      }
    }
  }

  has_other
}

// Returns true for a singular "they" at `at` that would give "They are a cat who purr".
pub fn precedes_unmarked_subject(parts: [Part], own: [Animal], at: Size) -> Bool {
  some(:mark(mark)) = parts.get(at) else return false
  group = mark.about(own)
  if not (mark.word == :pronoun(:they) and group is [one] and one.pronoun == :they) { return false }

  any verb in at + 1..parts.size {
    is_distant_verb(parts, own, verb, group) and may_have_unmarked_subject(parts, own, verb)
  }
}

// Returns true if only pronoun marks are printed as pronouns, and none that leaves a verb in doubt.
pub spec fn leaves_no_doubt(parts: [Part], own: [Animal], is_pronoun: [Bool]) -> Bool {
  is_pronoun.size == parts.size and every at, part in parts {
    if is_pronoun[at] {
      part is :mark(Mark { word: :pronoun(_), .. })
        and has_verbs_to_itself(parts, own, at)
        and not precedes_unmarked_subject(parts, own, at)
    }
  }
}

// Whichever word is taken for its subject, the verb of an animal that goes by "they" agrees with
// it.
pub proof fn agrees_with_every_subject(
  parts: List<Part>,
  own: List<Animal>,
  verb: Size,
  group: List<Animal>,
  is_pronoun: List<Bool>,
) {
  require verb < parts.size and group is [one] and one.pronoun == :they
  require parts[verb] is :mark(mark) and mark.word is :verb(_) and mark.about(own) == group
  require NameFinder.new(group) returns _  // The animals file has no name without a word in it.
  require leaves_no_doubt(parts, own, is_pronoun)

  claim every subject in 0..parts.size {
    if may_govern(parts, own, subject, verb, group) {
      is_plural(parts, own, verb, group, is_pronoun) == is_pronoun[subject]
    }
  }
}

// Unmarked words that may be a lone animal's subject never get the verb that follows "they".
pub proof fn agrees_with_unmarked_subject(
  parts: List<Part>,
  own: List<Animal>,
  verb: Size,
  group: List<Animal>,
  is_pronoun: List<Bool>,
) {
  require verb < parts.size and group.size == 1
  require is_distant_verb(parts, own, verb, group) returns _
  require is_distant_verb(parts, own, verb, group)
  require may_have_unmarked_subject(parts, own, verb) returns _
  require may_have_unmarked_subject(parts, own, verb)
  require every at in 0..parts.size { precedes_unmarked_subject(parts, own, at) returns _ }
  require leaves_no_doubt(parts, own, is_pronoun)

  claim not is_plural(parts, own, verb, group, is_pronoun)
}
