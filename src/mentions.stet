// Remembers who was just mentioned, to decide whether a pronoun would be understood.
import ./animals { Animal, Pronoun }

pub fn pronoun_for(group: [Animal]) -> Pronoun {
  if group is [one] { one.pronoun } else { :they }
}

// Returns true if a mention of `other` gives the pronoun for `meant` a second reading.
pub fn is_rival(other: [Animal], meant: [Animal]) -> Bool {
  if other == meant { return false }

  pronoun = pronoun_for(meant)
  if pronoun != :they {
    return other.any(animal => animal.pronoun == pronoun and not meant.has(animal))
  }

  // "They" could take in any outsider as well, or mean just a part that also goes by "they".
  pronoun_for(other) == :they or other.any(animal => not meant.has(animal))
}

// A passing mention can make a pronoun confusing, but isn't enough for one to refer back to.
pub data Mention { animals: List<Animal>, is_passing: Bool = false }

// The mentions in the previous sentence, and in the current one so far.
pub type Memory { previous: List<Mention> = [], current: List<Mention> = [] }

pub fn Memory.new() -> Memory { Memory {} }

pub fn Memory.start_sentence(edit self) { @previous = replace(edit @current, []) }

pub fn Memory.add(edit self, take mention: Mention) { @current.push_unique(mention) }

pub fn Memory.add_in_passing(edit self, named: [Animal]) {
  for animal in named { @add(Mention { animals: [animal], is_passing: true }) }
}

pub fn Memory.is_in_this_sentence(self, meant: [Animal]) -> Bool {
  @current.has(Mention { animals: meant })
}

pub fn Memory.allows_pronoun(self, meant: [Animal]) -> Bool {
  if @current.any(other => is_rival(other.animals, meant)) { return false }

  // Once a sentence has mentioned an animal, the reader doesn't look further back.
  if @is_in_this_sentence(meant) { return true }

  @previous.has(Mention { animals: meant })
    and not @previous.any(other => is_rival(other.animals, meant))
}
