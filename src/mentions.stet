// Remembers who was just mentioned, to decide whether a pronoun would be understood.
import ./animals { Animal, Pronoun }

pub fn pronoun_for(group: [Animal]) -> Pronoun {
  if group is [one] { one.pronoun } else { :they }
}

// Returns true if a mention of `other` gives the pronoun for `meant` a second reading.
pub fn is_rival(other: [Animal], meant: [Animal]) -> Bool {
  if other == meant { return false }

  pronoun = pronoun_for(meant)
  if pronoun != :they {
    return other.any(animal => animal.pronoun == pronoun and not meant.has(animal))
  }

  // "They" could take in any outsider as well, or mean just a part that also goes by "they".
  pronoun_for(other) == :they or other.any(animal => not meant.has(animal))
}

// Like `is_rival`, for a mention in the sentence before one that has mentioned `meant` itself. From
// that far back, only somebody whom the very same pronoun fits can draw it away.
fn is_distant_rival(other: [Animal], meant: [Animal]) -> Bool {
  if other == meant or pronoun_for(other) != pronoun_for(meant) { return false }

  // Groups that share an animal don't count against each other.
  other.size == 1 or meant.size == 1 or not Set.of(other).has_any(Set.of(meant))
}

// A passing mention can make a pronoun confusing, but isn't enough for one to refer back to.
pub data Mention { animals: List<Animal>, is_passing: Bool = false } where animals.size > 0

// The mentions in the previous sentence, and in the current one so far.
pub type Memory { previous: List<Mention> = [], current: List<Mention> = [] }

pub fn Memory.new() -> Memory { Memory {} }

pub fn Memory.start_sentence(edit self) { @previous = replace(edit @current, []) }

pub fn Memory.add(edit self, take mention: Mention) { @current.push_unique(mention) }

pub fn Memory.is_in_this_sentence(self, meant: [Animal]) -> Bool {
  @current.has(Mention { animals: meant })
}

// After "Luna chases Mia", "they" would be taken for those two, and not for their whole litter.
fn Memory.has_singled_out_some(self, meant: [Animal]) -> Bool {
  singled_out = meant.count(animal => @current.any(mention => mention.animals == [animal]))
  2 <= singled_out < meant.size
}

spec fn introduces(mention: Mention, meant: [Animal]) -> Bool {
  mention.animals == meant and not mention.is_passing
}

spec fn Memory.just_mentioned(self, meant: [Animal]) -> [Mention] {
  if any mention in @current { introduces(mention, meant) } {
    @current
  } else {
    @previous + @current
  }
}

// Returns true if a reader could take the pronoun for `meant` to be `other`, a sentence earlier.
spec fn could_be_taken_for(other: [Animal], meant: [Animal]) -> Bool {
  other != meant and match (other, meant) {
    ([a], [b]) => a.pronoun == b.pronoun
    ([one], _) | (_, [one]) => one.pronoun == :they
    else => every animal in other { not meant.has(animal) }
  }
}

pub fn Memory.allows_pronoun(self, meant: [Animal]) -> Bool {
  spec recent = @just_mentioned(meant)

  // A pronoun has something to refer back to.
  claim if result {
    any mention in recent { introduces(mention, meant) }
  }

  // No other animal that was just mentioned goes by the same pronoun.
  claim if result and meant is [one] {
    every mention in recent {
      every other in mention.animals { other == one or other.pronoun != one.pronoun }
    }
  }

  // "They" can't be read as taking in an outsider, or as a part of the group that's also "they".
  claim if result and (meant.size > 1 or (meant is [one] and one.pronoun == :they)) {
    every mention in recent {
      mention.animals == meant
        or (mention.animals is [member] and meant.has(member) and member.pronoun != :they)
    }
  }

  // Even if this sentence has mentioned `meant`, the pronoun fits nobody in the one before.
  spec fits_earlier = any mention in @previous { could_be_taken_for(mention.animals, meant) }
  claim if result { not fits_earlier }

  // If this sentence has mentioned two of a group, "they" stands for nobody whom it hasn't.
  spec heard = meant.count(animal => any mention in @current { mention.animals.has(animal) })
  claim if result { heard < 2 or heard == meant.size }

  // Short of that, a name isn't repeated when nobody else has come up.
  claim if recent.size > 0 and every mention in recent { introduces(mention, meant) } {
    result or fits_earlier
  }

  if @current.any(other => is_rival(other.animals, meant)) { return false }

  spec is_whole = any mention in @current { mention.animals == meant }
  prove if is_whole { heard == meant.size }
  prove if not is_whole and meant.size > 1 {
    every mention in @current { mention.animals.size == 1 }
  }

  prove if not is_whole and meant.size > 1 {
    heard == meant.count(animal => @current.any(mention => mention.animals == [animal]))
  }

  if @is_in_this_sentence(meant) {
    return not @previous.any(other => is_distant_rival(other.animals, meant))
  }

  @previous.has(Mention { animals: meant })
    and not @previous.any(other => is_rival(other.animals, meant))
    and not @has_singled_out_some(meant)
}
