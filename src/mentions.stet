// Remembers who was just mentioned, to decide whether a pronoun would be understood.
import ./animals { Animal, Pronoun }

pub fn pronoun_for(group: [Animal]) -> Pronoun {
  if group is [one] { one.pronoun } else { :they }
}

// Returns true if a mention of `other` gives the pronoun for `meant` a second reading.
pub fn is_rival(other: [Animal], meant: [Animal]) -> Bool {
  if other == meant { return false }

  pronoun = pronoun_for(meant)
  if pronoun != :they {
    return other.any(animal => animal.pronoun == pronoun and not meant.has(animal))
  }

  // "They" could take in any outsider as well, or mean just a part that also goes by "they".
  pronoun_for(other) == :they or other.any(animal => not meant.has(animal))
}

// Like `is_rival`, for a mention in the sentence before one that has mentioned `meant` itself. From
// that far back, only somebody whom the very same pronoun fits can draw it away.
fn is_distant_rival(other: [Animal], meant: [Animal]) -> Bool {
  if other == meant or pronoun_for(other) != pronoun_for(meant) { return false }

  // Groups that share an animal don't count against each other.
  other.size == 1 or meant.size == 1 or not Set.of(other).has_any(Set.of(meant))
}

// A passing mention can make a pronoun confusing, but isn't enough for one to refer back to.
pub data Mention { animals: List<Animal>, is_passing: Bool = false } where animals.size > 0

// The mentions in the previous sentence, and in the current one so far.
pub type Memory {
  pub readonly previous: List<Mention> = [],
  pub readonly current: List<Mention> = [],
}

pub fn Memory.new() -> Memory { Memory {} }

pub fn Memory.start_sentence(edit self) { @previous = replace(edit @current, []) }

pub fn Memory.add(edit self, take made: List<Mention>) {
  claim @previous == old @previous and are_same(@current, old @current + old made)

  for mention in take made { @current.push_unique(mention) }
}

pub fn Memory.is_in_this_sentence(self, meant: [Animal]) -> Bool {
  @current.has(Mention { animals: meant })
}

// After "Luna chases Mia", "they" would be taken for those two, and not for their whole litter.
fn singles_out_some(made: [Mention], meant: [Animal]) -> Bool {
  claim result == splits(made, meant)

  singled_out = meant.count(animal => made.any(mention => mention.animals == [animal]))
  2 <= singled_out < meant.size
}

spec fn introduces(mention: Mention, meant: [Animal]) -> Bool {
  mention.animals == meant and not mention.is_passing
}

spec fn just_mentioned(previous: [Mention], current: [Mention], meant: [Animal]) -> [Mention] {
  if any mention in current { introduces(mention, meant) } { current } else { previous + current }
}

// Returns true if a reader could take the pronoun for `meant` to be `other`, a sentence earlier.
spec fn could_be_taken_for(other: [Animal], meant: [Animal]) -> Bool {
  other != meant and match (other, meant) {
    ([a], [b]) => a.pronoun == b.pronoun
    ([one], _) | (_, [one]) => one.pronoun == :they
    else => every animal in other { not meant.has(animal) }
  }
}

spec fn count_heard(made: [Mention], meant: [Animal]) -> Int {
  meant.count(animal => any mention in made { mention.animals.has(animal) })
}

// Returns true if two of `meant` have each come up on their own, and a third hasn't.
spec fn splits(made: [Mention], meant: [Animal]) -> Bool {
  left_out = meant.count(animal => every mention in made { mention.animals != [animal] })
  0 < left_out <= meant.size - 2
}

// Rule 1: the pronoun for `meant` leaves no guessing, after the mentions of the previous sentence
// and those of the current one so far.
pub spec fn is_clear(previous: [Mention], current: [Mention], meant: [Animal]) -> Bool {
  opaque
  recent = just_mentioned(previous, current, meant)

  // A pronoun has something to refer back to.
  refers_back = any mention in recent { introduces(mention, meant) }

  // No other animal that was just mentioned goes by the same pronoun.
  is_shared = meant is [one] and any mention in recent {
    any other in mention.animals { other != one and other.pronoun == one.pronoun }
  }

  // "They" can't be read as taking in an outsider, or as a part of the group that's also "they".
  is_they = meant.size > 1 or (meant is [one] and one.pronoun == :they)
  stands_alone = every mention in recent {
    mention.animals == meant
      or (mention.animals is [member] and meant.has(member) and member.pronoun != :they)
  }

  // Even if this sentence has mentioned `meant`, the pronoun fits nobody in the one before.
  fits_earlier = any mention in previous { could_be_taken_for(mention.animals, meant) }

  // If this sentence has mentioned two of a group, "they" stands for nobody whom it hasn't.
  heard = count_heard(current, meant)

  // Nor has this sentence, or the one that it refers back to, told of just some of the group.
  is_named_here = any mention in current { introduces(mention, meant) }
  is_split = splits(current, meant) or (not is_named_here and splits(previous, meant))

  refers_back
    and not is_split
    and not is_shared
    and (stands_alone or not is_they)
    and not fits_earlier
    and (heard < 2 or heard == meant.size)
}

pub spec fn are_same(these: [Mention], those: [Mention]) -> Bool {
  (every mention in these { those.has(mention) }) and every mention in those { these.has(mention) }
}

// A Memory keeps each mention once, which loses nothing that matters.
pub proof fn repeats_are_ignored(
  previous: [Mention],
  kept: [Mention],
  made: [Mention],
  meant: [Animal],
) {
  require are_same(kept, made)

  claim if is_clear(previous, kept, meant) { is_clear(previous, made, meant) }

  prove count_heard(kept, meant) == count_heard(made, meant)
  prove splits(kept, meant) == splits(made, meant)
  prove are_same(just_mentioned(previous, kept, meant), just_mentioned(previous, made, meant))
}

pub fn Memory.allows_pronoun(self, meant: [Animal]) -> Bool {
  claim if result { is_clear(@previous, @current, meant) }

  // Short of that, a name isn't repeated when nobody else has come up.
  spec recent = just_mentioned(@previous, @current, meant)
  spec fits_earlier = any mention in @previous { could_be_taken_for(mention.animals, meant) }
  claim if recent.size > 0 and every mention in recent { introduces(mention, meant) } {
    result or fits_earlier
  }

  if @current.any(other => is_rival(other.animals, meant)) { return false }
  if singles_out_some(@current, meant) { return false }

  // With no rival, this sentence has mentioned the whole group, or else only single members.
  spec heard = count_heard(@current, meant)
  spec is_whole = any mention in @current { mention.animals == meant }
  prove if is_whole { heard == meant.size }
  prove if not is_whole and meant.size > 1 {
    every mention in @current { mention.animals.size == 1 }
  }

  prove if not is_whole and meant.size > 1 {
    heard == meant.count(animal => @current.any(mention => mention.animals == [animal]))
  }

  if @is_in_this_sentence(meant) {
    return not @previous.any(other => is_distant_rival(other.animals, meant))
  }

  @previous.has(Mention { animals: meant })
    and not @previous.any(other => is_rival(other.animals, meant))
    and not singles_out_some(@previous, meant)
}
