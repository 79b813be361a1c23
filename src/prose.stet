// Turns statements into the paragraphs that are printed.
import ./agreement
import ./animals { Animal, Pronoun }
import ./forms { Forms }
import ./letters
import ./marks { Case, Mark, Part, Vocabulary }
import ./mentions { Memory, Mention }
import ./name_finder { NameFinder }
import ./name_lists
import ./statements { Statement }
import ./stops

// Returns "Luna", "Luna and Mia" or "Luna, Mia and Pip".
fn names(group: [Animal]) -> Text {
  var listed = ""
  for index, animal in group {
    if index > 0 {
      listed.add(if index == group.size - 1 { " and " } else { ", " })
    }

    listed.add(animal.name)
  }

  listed
}

fn pronoun_form(pronoun: Pronoun, case: Case) -> Str {
  match case {
    :they => pronoun.subject
    :them => pronoun.object
    :their => pronoun.determiner
    :theirs => pronoun.possessive
    :themselves => pronoun.reflexive
  }
}

// One sentence of a statement about `own`.
type Sentence { parts: [Part], own: [Animal] }

// Splits at the sure stops. `clear_at_possible_stops` allows for the breaks that this misses.
fn sentences(parts: [Part], own: [Animal]) -> List<Sentence> {
  // No word is lost or repeated, or said of anyone else.
  claim result.flat_map(sentence => sentence.parts) == parts
  claim every sentence in result { sentence.own == own }

  var found = List<Sentence>(), start = 0
  for at in 1..parts.size {
    if stops.is_sure_stop(parts[at - 1], parts[at]) {
      found.push(Sentence { parts: parts[start..at], own })
      start = at
    }
  }

  found.push(Sentence { parts: parts[start..], own })
  found
}

fn in_passing(named: [Animal]) -> List<Mention> {
  named.map(animal => Mention { animals: [animal], is_passing: true })
}

// Returns the writer's own words in a part, where a name may stand without a mark.
spec fn free_text(part: Part, own: [Animal]) -> Text? {
  match part {
    :plain(text) => text
    :mark(mark) => match mark.word {
      :noun(text) | :a_noun(text) | :detail(text) => text
      :choice(pair) => if mark.about(own).size > 1 { pair.several } else { pair.one }
      :name | :pronoun(_) | :verb(_) | :silent(_) => none
    }
  }
}

fn mentions_in(part: Part, own: [Animal], finder: NameFinder) -> List<Mention> {
  // Every name, pronoun and noun is a mention of its animals.
  claim if part is :mark(mark)
      and mark.word is :name | :pronoun(_) | :noun(_) | :a_noun(_) | :silent(:noun) {
    any mention in result { mention.animals == mark.about(own) }
  }

  // So is every name that's found without a mark.
  claim if free_text(part, own) is some(text) {
    every animal in finder.find(text) {
      any mention in result { mention.animals == [animal] }
    }
  }

  // A pronoun can only refer back to a mark that would print those animals' names if it had to.
  claim every mention in result {
    mention.is_passing
      or (part is :mark(mark)
        and mark.word is :name | :pronoun(:they | :them | :their | :theirs)
        and mention.animals == mark.about(own))
  }

  match part {
    :plain(text) => in_passing(finder.find(text))
    :mark(mark) => match mark.word {
      :name => [Mention { animals: mark.about(own) }]
      :pronoun(case) => [Mention { animals: mark.about(own), is_passing: case == :themselves }]
      // "Her sister" brings the sister to mind.
      :noun(phrase) | :a_noun(phrase) =>
        [Mention { animals: mark.about(own), is_passing: true }] + in_passing(finder.find(phrase))
      :choice(pair) => in_passing(finder.find(pair.choose(mark.about(own).size > 1)))
      :detail(text) => in_passing(finder.find(text))
      :silent(:noun) => [Mention { animals: mark.about(own), is_passing: true }]
      :verb(_) | :silent(:opening) => []
    }
  }
}

// Returns the mentions in each part, with those of the lists of names that end there.
fn Sentence.mentions_by_part(self, finder: NameFinder) -> List<List<Mention>> {
  claim result.size == @parts.size

  // No mention is lost, and a list never allows a pronoun.
  claim every at, part in @parts {
    every mention in mentions_in(part, @own, finder) { result[at].has(mention) }
  }

  claim every at, part in @parts {
    every mention in result[at] {
      mention.is_passing or mentions_in(part, @own, finder).has(mention)
    }
  }

  lists = name_lists.find(@parts, @own, finder)
  List.filled_by(@parts.size, at => {
    mentions_in(@parts[at], @own, finder)
      + lists[at].map(listed => Mention { animals: listed, is_passing: true })
  })
}

// In "When she naps, Mia purrs", the pronoun would be taken to point ahead to Mia.
// `unread` has the mentions in each part that's still to come.
fn Sentence.could_point_ahead(self, at: Size, meant: [Animal], unread: [List<Mention>]) -> Bool {
  if at == 0 { return false }

  // A subject can't point to an object in its own clause, as in "Then she chased Mia".
  var is_its_clause = @parts[at] is :mark(Mark { word: :pronoun(:they), .. })
  for later in at + 1..@parts.size {
    if @parts[later] is :plain(text) and text.has(',') { is_its_clause = false }

    is_object = @parts[later] is :mark(Mark { word: :pronoun(case), .. }) and case != :they
    if is_its_clause and is_object { continue }
    if unread[later].any(other => mentions.is_rival(other.animals, meant)) { return true }
  }

  false
}

fn Sentence.suits_pronoun(self, at: Size, unread: [List<Mention>], memory: Memory) -> Bool {
  claim if result { agreement.has_verbs_to_itself(@parts, @own, at) }
  claim if result { not agreement.precedes_unmarked_subject(@parts, @own, at) }

  :mark(mark) = @parts[at] else return false
  :pronoun(case) = mark.word else return false

  // No name can stand in for a reflexive, and grammar ties it to its clause's subject.
  if case == :themselves { return true }

  meant = mark.about(@own)
  memory.allows_pronoun(meant)
    and (memory.is_in_this_sentence(meant) or not @could_point_ahead(at, meant, unread))
    and not (case == :they and agreement.would_leave_verb_in_doubt(@parts, @own, at, meant))
    and not agreement.precedes_unmarked_subject(@parts, @own, at)
}

spec fn Sentence.mentions_before(self, end: Int, finder: NameFinder) -> [Mention] {
  if not (0 < end <= @parts.size) { return [] }

  @mentions_before(end - 1, finder) + (@mentions_by_part(finder).get(end - 1) else [])
}

// Returns true if the part at `at` may be printed as a pronoun, after a sentence with the mentions
// in `previous`.
spec fn Sentence.may_be_pronoun(self, at: Int, previous: [Mention], finder: NameFinder) -> Bool {
  some(:mark(mark)) = @parts.get(at) else return false
  :pronoun(case) = mark.word else return false
  case == :themselves or mentions.is_clear(previous, @mentions_before(at, finder), mark.about(@own))
}

spec fn Sentence.allows_pronouns(
  self,
  is_pronoun: [Bool],
  previous: [Mention],
  finder: NameFinder,
) -> Bool {
  agreement.leaves_no_doubt(@parts, @own, is_pronoun) and every at in 0..is_pronoun.size {
    if is_pronoun[at] { @may_be_pronoun(at, previous, finder) }
  }
}

// Returns whether each part is printed as a pronoun, and adds the sentence's mentions to `memory`.
fn Sentence.choose_pronouns(self, finder: NameFinder, edit memory: Memory) -> List<Bool> {
  spec previous = (old memory).current
  claim @allows_pronouns(result, previous, finder)
  claim mentions.are_same(memory.current, @mentions_before(@parts.size, finder))

  memory.start_sentence()
  var is_pronoun = List.filled(@parts.size, false)
  var unread = @mentions_by_part(finder)
  for at, part in @parts {
    // The memory has all that's been mentioned so far, so what it allows is clear to a reader.
    invariant mentions.are_same(memory.current, @mentions_before(at, finder))

    proof {
      if part is :mark(mark) {
        mentions.repeats_are_ignored(
          previous,
          memory.current,
          @mentions_before(at, finder),
          mark.about(@own),
        )
      }
    }

    is_pronoun[at] = @suits_pronoun(at, unread, memory)
    memory.add(replace(edit unread[at], []))
  }

  is_pronoun
}

// Like `choose_pronouns`, for a reader who takes every possible stop for the end of a sentence, and
// so forgets sooner. `memory` is that reader's.
fn Sentence.clear_at_possible_stops(self, finder: NameFinder, edit memory: Memory) -> List<Bool> {
  var is_clear = List.filled(@parts.size, false)
  for stretch in stops.split_at_possible_stops(@parts) {
    chosen = Sentence { parts: stretch.parts, own: @own }.choose_pronouns(finder, edit memory)
    for at, is_pronoun in chosen { is_clear[stretch.start + at] = is_pronoun }
  }

  is_clear
}

fn with_article(noun: Str, known: Forms) -> Text {
  claim result.bytes == known.article(noun).bytes + " ".bytes + noun.bytes

  "{known.article(noun)} {noun}"
}

spec fn is_printed_as(word: Str, mark: Mark, printed: Str) -> Bool {
  if mark.is_capital { printed == letters.capitalized(word) } else { printed == word }
}

fn in_case_of(mark: Mark, take words: Text) -> Text {
  if mark.is_capital { letters.capitalized(words) } else { words }
}

// Returns the words that a mark takes from its note or from a detail. A name, a pronoun or a verb
// has none.
fn write_phrase(mark: Mark, own: [Animal], known: Forms) -> Text? {
  words: Text = match mark.word {
    :name | :pronoun(_) | :verb(_) => return none
    :noun(phrase) | :a_noun(phrase) => {
      group = mark.about(own)
      noun = known.noun(phrase, group)
      if mark.word is :a_noun(_) and group.size == 1 { with_article(noun, known) } else { noun }
    }
    :choice(pair) => pair.choose(mark.about(own).size > 1)
    :detail(text) => text
    :silent(_) => ""
  }

  in_case_of(mark, words)
}

fn Sentence.write_mark(self, at: Size, mark: Mark, is_pronoun: [Bool], known: Forms) -> Text {
  // Where a pronoun wasn't chosen, the names are printed.
  claim if mark.word is :name { result == names(mark.about(@own)) }
  claim if mark.word is :pronoun(case) and not is_pronoun[at] {
    result.bytes
      == names(mark.about(@own)).bytes + if case is :their | :theirs { "'s".bytes } else { [] }
  }

  // Where one was, it's the one that its animals go by.
  claim if mark.word is :pronoun(case) and is_pronoun[at] {
    pronoun: Pronoun = if mark.about(@own) is [one] { one.pronoun } else { :they }
    is_printed_as(pronoun_form(pronoun, case), mark, result)
  }

  // A verb is printed in the form that its subject calls for.
  claim if mark.word is :verb(verb) {
    is_plural = agreement.is_plural(@parts, @own, at, mark.about(@own), is_pronoun)
    is_printed_as(if is_plural { verb.several } else { verb.one }, mark, result)
  }

  // A noun and its article are printed as the table and the spelling rules give them.
  claim if mark.word is :noun(phrase) | :a_noun(phrase) {
    form = known.noun(phrase, mark.about(@own))
    has_article = mark.word is :a_noun(_) and mark.about(@own).size == 1
    is_printed_as(if has_article { with_article(form, known) } else { form }, mark, result)
  }

  if write_phrase(mark, @own, known) is some(phrase) { return phrase }

  group = mark.about(@own)
  words: Text = match mark.word {
    :verb(verb) => verb.choose(agreement.is_plural(@parts, @own, at, group, is_pronoun))
    :pronoun(case) if is_pronoun[at] => pronoun_form(mentions.pronoun_for(group), case)
    :pronoun(:their | :theirs) => return "{names(group)}'s"
    else => return names(group)
  }

  in_case_of(mark, words)
}

spec fn Sentence.text_before(self, end: Int, is_pronoun: List<Bool>, known: Forms) -> [u8] {
  if not (0 < end <= @parts.size) { return [] }

  @text_before(end - 1, is_pronoun, known) + match @parts[end - 1] {
    :plain(plain) => plain.bytes
    :mark(mark) => @write_mark(end - 1, mark, is_pronoun, known).bytes
  }
}

// Only the parts that are `permitted` can be printed as pronouns.
fn Sentence.write(
  self,
  permitted: [Bool],
  known: Forms,
  finder: NameFinder,
  edit memory: Memory,
) -> Text {
  // Every part is printed, in order, with a pronoun only where it's clear and puts no verb in
  // doubt.
  claim any chosen: List<Bool> {
    @allows_pronouns(chosen, (old memory).current, finder)
      and result.bytes == @text_before(@parts.size, chosen, known)
  }

  claim mentions.are_same(memory.current, @mentions_before(@parts.size, finder))

  is_clear = @choose_pronouns(finder, edit memory)
  is_pronoun = List.filled_by(@parts.size, at => is_clear[at] and permitted[at])
  var text = ""
  for at, part in @parts {
    invariant text.bytes == @text_before(at, is_pronoun, known)

    match part {
      :plain(plain) => text.add(plain)
      :mark(mark) => text.add(@write_mark(at, mark, is_pronoun, known))
    }
  }

  text
}

// A note such as `{|Adopt both!}` has no words for one animal.
pub fn prints_nothing(parts: [Part], own: [Animal]) -> Bool {
  parts.all(part => part.as_written(own) is some(text) and text.is_blank())
}

// Returns the text of a part, unless it's a name, a pronoun or a verb.
fn printed_text(part: Part, own: [Animal], known: Forms) -> Text? {
  match part {
    :plain(text) => text
    :mark(mark) => write_phrase(mark, own, known)
  }
}

// Each paragraph begins with nobody in mind.
fn write_paragraph(paragraph: [Statement], known: Forms, finder: NameFinder) -> Text {
  // Each sentence is written with just the mentions of the one before it in mind.
  claim before Sentence.write(_, _, _, used, remembered) {
    identical(used, finder)
      and if Sentence.write called {
        last Sentence.write(earlier, _, _, _, _) returned _
          and mentions.are_same(
            remembered.current,
            earlier.mentions_before(earlier.parts.size, finder),
          )
      } else {
        remembered.current.is_empty()
      }
  }

  var memory = Memory.new(), short_memory = Memory.new(), text = ""
  for statement in paragraph {
    own = animals.in_order(statement.animals)
    if prints_nothing(statement.parts, own) { continue }

    if not text.is_empty() { text.push(' ') }
    printed = statement.parts.map(part => printed_text(part, own, known))
    parts = stops.typed_in(statement.parts, printed)
    for sentence in sentences(parts, own) {
      permitted = sentence.clear_at_possible_stops(finder, edit short_memory)
      text.add(sentence.write(permitted, known, finder, edit memory))
    }
  }

  text
}

pub fn write(said: [Statement], vocabulary: Vocabulary) -> Text {
  finder = NameFinder.new(vocabulary.roster.animals)
  var paragraphs = List<Text>()
  for paragraph in said.chunks_by(statement => statement.paragraph) {
    text = write_paragraph(paragraph, vocabulary.forms, finder)
    if not text.is_empty() { paragraphs.push("{text}\n") }
  }

  paragraphs.join("\n")
}
