// Turns statements into the paragraphs that are printed.
import ./animals { Animal, Pronoun }
import ./letters
import ./marks { Case, Mark, Part }
import ./mentions { Memory, Mention }
import ./name_finder { NameFinder }
import ./statements { Statement }

// Returns "Luna", "Luna and Mia" or "Luna, Mia and Pip".
fn names(group: [Animal]) -> Text {
  var listed = ""
  for index, animal in animals.in_order(group) {
    if index > 0 {
      listed.add(if index == group.size - 1 { " and " } else { ", " })
    }

    listed.add(animal.name)
  }

  listed
}

fn pronoun_form(pronoun: Pronoun, case: Case) -> Str {
  match case {
    :they => pronoun.subject
    :them => pronoun.object
    :their => pronoun.determiner
    :theirs => pronoun.possessive
    :themselves => pronoun.reflexive
  }
}

// One sentence of a statement about `own`.
type Sentence { parts: [Part], own: [Animal] }

fn ends_sentence(text: Str) -> Bool {
  var rest = text
  while rest.next_back() is some(c) {
    if c is not ' ' | '"' | '\'' | '“' | '”' | '’' | '(' | ')' { return c is '.' | '!' | '?' }
  }

  false
}

// A full stop may only be an abbreviation's, so it takes a capital pronoun to begin a new sentence.
// Missing a break is safe, since it only keeps more animals in the reader's mind.
fn sentences(statement: Statement) -> List<Sentence> {
  parts = statement.parts[..]
  var found = List<Sentence>(), start = 0
  for at in 1..parts.size {
    is_opening = parts[at] is :mark(Mark { word: :pronoun(_), is_capital: true, .. })
    if is_opening and parts[at - 1] is :plain(before) and ends_sentence(before) {
      found.push(Sentence { parts: parts[start..at], own: statement.animals })
      start = at
    }
  }

  found.push(Sentence { parts: parts[start..], own: statement.animals })
  found
}

// In "When she naps, Mia purrs", the pronoun would be taken to point ahead to Mia.
fn Sentence.could_point_ahead(self, at: Size, meant: [Animal]) -> Bool {
  at > 0 and @parts[at + 1..].any(part => {
    :mark(later) = part else return false
    later.word is :name | :pronoun(:they) and mentions.is_rival(later.about(@own), meant)
  })
}

// Returns whether each part is printed as a pronoun, and adds the sentence's mentions to `memory`.
fn Sentence.choose_pronouns(self, finder: NameFinder, edit memory: Memory) -> List<Bool> {
  memory.start_sentence()
  var is_pronoun = List.filled(@parts.size, false)
  for at, part in @parts {
    if part is :plain(text) {
      for animal in finder.find(text) {
        memory.add(Mention { animals: [animal], is_passing: true })
      }
    }

    :mark(mark) = part else continue
    meant = mark.about(@own)
    is_pronoun[at] = match mark.word {
      :name => false
      // No name can stand in for a reflexive, and grammar ties it to its clause's subject.
      :pronoun(:themselves) => true
      :pronoun(_) => memory.allows_pronoun(meant)
        and (memory.is_in_this_sentence(meant) or not @could_point_ahead(at, meant))
    }

    memory.add(Mention { animals: meant, is_passing: mark.word is :pronoun(:themselves) })
  }

  is_pronoun
}

fn Sentence.write_mark(self, at: Size, mark: Mark, is_pronoun: [Bool]) -> Text {
  group = mark.about(@own)
  words: Text = match mark.word {
    :pronoun(case) if is_pronoun[at] => pronoun_form(mentions.pronoun_for(group), case)
    :pronoun(:their | :theirs) => return "{names(group)}'s"
    :pronoun(_) | :name => return names(group)
  }

  if mark.is_capital { letters.capitalized(words) } else { words }
}

fn Sentence.write(self, finder: NameFinder, edit memory: Memory) -> Text {
  is_pronoun = @choose_pronouns(finder, edit memory)
  var text = ""
  for at, part in @parts {
    match part {
      :plain(plain) => text.add(plain)
      :mark(mark) => text.add(@write_mark(at, mark, is_pronoun))
    }
  }

  text
}

// Each paragraph begins with nobody in mind.
fn write_paragraph(paragraph: [Statement], finder: NameFinder) -> Text {
  var memory = Memory.new(), text = ""
  for statement in paragraph {
    if not text.is_empty() { text.push(' ') }
    for sentence in sentences(statement) { text.add(sentence.write(finder, edit memory)) }
  }

  text
}

pub fn write(said: [Statement], known: [Animal]) -> Text {
  finder = NameFinder.new(known)
  var paragraphs = List<Text>()
  for paragraph in said.chunks_by(statement => statement.paragraph) {
    paragraphs.push("{write_paragraph(paragraph, finder)}\n")
  }

  paragraphs.join("\n")
}
