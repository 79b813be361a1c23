// Capitals, and what counts as part of a word.
import unicode

pub fn is_word_character(c: Char) -> Bool { unicode.is_letter(c) or c.is_digit() }

pub fn has_word(text: Str) -> Bool { text.char_list().any(is_word_character) }

pub fn starts_with_capital(text: Str) -> Bool {
  var rest = text
  rest.next_char() is some(first) and unicode.is_upper(first)
}

pub fn capitalized(text: Str) -> Text {
  var rest = text
  first = rest.next_char() else return ""
  "{unicode.title_char(first)}{rest}"
}

expect capitalized("élan vital") == "Élan vital" and capitalized("") == ""
expect starts_with_capital("Élan") and not starts_with_capital("élan")
