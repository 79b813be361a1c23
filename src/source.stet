// What the input files have in common: numbered lines, comments, and mistakes that say where they
// are.
import unicode

pub data Place { file: Text, line: Int }

// Something that the user has to mend in one of their files.
pub data Mistake { place: Place, message: Text }

pub Mistake is Shown {
  fn text(self) -> Text { "{@place.file}:{@place.line}: {@message}" }
}

pub fn Place.mistake(self, message: Str) -> Mistake { Mistake { place: self, message } }

// `text` has no space at either end, and single spaces between its words.
pub data Line { place: Place, text: Text, is_indented: Bool }

pub fn Line.is_comment(self) -> Bool { @text.starts_with("#") }

// An editor may show these as line breaks, though only LF ends a line here.
fn is_line_break(c: Char) -> Bool { c is '\u{b}'..='\r' | '\u{85}' | '\u{2028}' | '\u{2029}' }

pub fn lines_with_comments(file: Str, contents: Str) -> List<Line> {
  var kept = List<Line>()
  for index, written in contents.lines() {
    place = Place { file, line: index + 1 }
    text = unicode.words(written).join(" ")
    line = Line { place, text, is_indented: written.char_list().first()?.is_space() else false }
    hides_line = unicode.trim(written).char_list().any(is_line_break)
    if hides_line or (text.has_controls() and not line.is_comment()) {
      fail place.mistake("this line has a control character in it")
    }

    kept.push(line)
  }

  kept
}

// Returns a file's lines without its comments. Blank lines are kept.
pub fn lines(file: Str, contents: Str) -> List<Line> {
  lines_with_comments(file, contents).filter(line => not line.is_comment())
}

// Returns the items of a list such as "Luna, Mia".
pub fn comma_list(text: Str) -> List<Str> { text.split(',').map(item => item.trim()) }

test "comments are left out, and the other lines keep their numbers" {
  found = lines("f", "\u{feff}a\r\n  # note\n\n\tb \u{a0} c ")
  expect found.map(line => (line.place.line, "{line.text}", line.is_indented))
    == [(1, "a", false), (3, "", false), (4, "b c", true)]
}

expect lines("f", "a\nb\u{1b}[2J") fails Mistake { place: Place { line: 2, .. }, .. }

test "whatever an editor may show as a line break is refused within a line, even in a comment" {
  line_break = each("\r", "\u{b}", "\u{c}", "\u{85}", "\u{2028}", "\u{2029}")
  expect lines("f", "{each("a", "# a")}{line_break}b") fails Mistake { .. }
  expect lines("f", "a{line_break}\r\n{line_break}\nb").map(line => line.text) == ["a", "", "b"]
}
