// Checks a note for verbs that have no mark, and so can't be made to agree. Such a note is kept
// from being joined, or is refused.
import unicode
import ./agreement
import ./letters
import ./marks { Mark, Part }
import ./source { Place }

const punctuation = ascii_set(".,;:!?")

fn looks_singular(word: Str) -> Bool {
  bare = word.trim_end_chars(punctuation).replace("’", "'")
  bare.ends_with("s") or bare.ends_with("sn't")
}

// Returns true for wording like "{name} really loves string", which is only right for one animal.
pub fn may_have_unmarked_verb(parts: [Part]) -> Bool {
  has_verb_mark = parts.any(part => part is :mark(Mark { word: :verb(_), tied_to: none, .. }))
  for at in 1..parts.size {
    :mark(Mark { word: :name | :pronoun(:they), tied_to: none, .. }) = parts[at - 1] else continue
    :plain(text) = parts[at] else continue
    words = text.words().list()

    // With no verb mark, the verb is here somewhere, maybe after an adverb that isn't listed.
    if not has_verb_mark and words.first_items(2).any(looks_singular) { return true }

    first = words.first_where(word => not agreement.is_adverb(word)) else continue
    is_possessive =
      first is "'s" | "’s" and parts.get(at + 1) is some(:mark(Mark { word: :noun(_), .. }))
    if looks_singular(first) and not is_possessive { return true }
  }

  false
}

fn is_in_word(c: Char) -> Bool { letters.is_word_character(c) or c is '\'' | '’' }

// Returns a word in lower case, with its apostrophe straightened and no quotes around it.
fn bare_word(word: Str) -> Text { word.lower_ascii().replace("’", "'").trim_chars("'") }

// Each of these returns "" if there's punctuation at that end of `text`.
fn first_word(text: Str) -> Text {
  bare_word(unicode.split_prefix_where(text.trim_chars(agreement.stress), is_in_word).0)
}

fn last_word(text: Str) -> Text {
  bare_word(unicode.split_suffix_where(text.trim_chars(agreement.stress), is_in_word).1)
}

// Returns true for wording like "Is {name} shy?", which is only right for one animal.
pub fn has_singular_verb_before_subject(parts: [Part]) -> Bool {
  any at in 1..parts.size {
    parts[at] is :mark(Mark { word: :name | :pronoun(:they), tied_to: none, .. })
      and parts[at - 1] is :plain(text)
      and last_word(text).trim_suffix("n't") is "is" | "was" | "has" | "does"
  }
}

// Returns the form that follows "they", for a form of be, have or do that shows its number.
table plural_auxiliary(word: Str) -> Str? {
  "is" or "are"         => "are"
  "isn't" or "aren't"   => "aren't"
  "was" or "were"       => "were"
  "wasn't" or "weren't" => "weren't"
  "has" or "have"       => "have"
  "hasn't" or "haven't" => "haven't"
  "does" or "do"        => "do"
  "doesn't" or "don't"  => "don't"
  else                  => none
}

// A `{they}` may be printed as "she", "they" or a name, so neither "is" nor "are" always fits it.
pub fn check_verbs_are_marked(parts: [Part], place: Place) {
  for at in 1..parts.size {
    :plain(text) = parts[at] else continue
    if not agreement.is_they(parts[at - 1]) { continue }

    word = first_word(text)
    verb = plural_auxiliary(word) else continue
    var message = "\"{word}\" can't agree without a mark, so write \{verb {verb}}"

    // The verb mark would give "Can she has toys?"
    if word is "have" | "do" {
      message.add(", or \{{word}|{word}} as in \"can she {word}\"")
    }

    fail place.mistake(message)
  }
}
