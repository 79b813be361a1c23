// profile ANIMALS NOTES... [--for NAMES] [--forms FILE] [--on DATE] [--max N]
//
// Reads the files, and prints the profile only once all of it has been written.
import cli
import io
import system
import time { Date }
import zone
import ./animals { Animal, Roster, UnknownName }
import ./fitting
import ./forms { Forms }
import ./joining
import ./marks { Vocabulary }
import ./notes { Note }
import ./prose
import ./source { Mistake, Place }
import ./standings { Standing }
import ./statements { Statement }

// Prints the adoption profile of one pet or a bonded group, with its words made to agree.
data Options {
  animals: cli.File,      // the animals' details
  notes: NoteFiles,       // stock sentences and volunteers' notes, in the order to print them
  featured: List<Text>,   // the animals or groups to describe, if not everyone in ANIMALS
  forms: List<cli.File>,  // a table of irregular forms, to add to the built-in one
  on: Date?,              // the day to count ages on, such as 2027-01-07, if not today
  limit: Limit?,          // the most characters to print, leaving out optional notes to make room
}

Options is cli.Cli {
  animals as "ANIMALS", notes as "NOTES", featured as "--for NAMES"
  forms as "--forms FILE", on as "--on DATE", limit as "--max N"
}

type NoteFiles = List<cli.File> where it.size > 0

data Limit { characters: Size }

Limit is Shown {
  fn text(self) -> Text { "{@characters}" }
}

Limit is FromText {
  misfit = "must be a whole number from 1 up"

  // A number that's too large to hold is as good as the largest, since every profile fits in both.
  fn read(text: Str) -> Limit? {
    characters = try text.bytes.parse_size_clamped()
    if characters >= 1 { Limit { characters } } else { none }
  }
}

data NothingToSay {}
data TooLong { limit: Int }

fn today() -> Date { zone.local(system.time_zone()).to_local(Clock.now()).date }

fn read_animals(file: cli.File, on: Date?) -> Roster {
  contents = io.read_text(file.path())
  day = (on else today()) catch unknown_zone {
    // Only a birth date is worth refusing the run for.
    roster = animals.parse(file.text(), contents, time.date(Clock.now()))
    if not roster.knows_detail("born") { return roster }

    fail unknown_zone
  }

  animals.parse(file.text(), contents, day)
}

fn featured_animals(roster: Roster, names: [Text]) -> List<Animal> {
  if names.is_empty() { roster.animals } else { roster.find(names.join(",")) }
}

fn read_forms(files: [cli.File]) -> Forms {
  var known = forms.built_in()
  for file in files { known.add_rows(file.text(), io.read_text(file.path())) }
  known
}

fn warn(place: Place, message: Str) {
  Log.line("profile: warning: {system.unquoted_line(place.mistake(message).text())}")
}

fn warn_of_conditions(all_notes: [Note], roster: Roster) {
  for note in all_notes {
    for condition in note.conditions {
      if condition.warning(roster) is some(message) { warn(note.place, message) }
    }
  }
}

fn warn_if_held(place: Place, standing: Standing) {
  if standing != :leaned_on { return }

  warn(
    place,
    `this optional note has to stay, since a note below leans on it, by a word such as "it" or "her"`,
  )
}

fn shortened(all_notes: [Note], said: [Statement], limit: Int, vocabulary: Vocabulary) -> Text {
  by_note = standings.find(all_notes, said)
  fitted = fitting.fit(said, by_note, limit, vocabulary) else {
    for at, standing in by_note { warn_if_held(all_notes[at].place, standing) }
    fail TooLong { limit }
  }

  for at in fitted.left_out {
    warn(all_notes[at].place, "this note is left out to make room")
  }

  fitted.profile
}

fn write_profile(options: Options) -> Text {
  // No mistake in a file is passed over.
  claim if succeeds {
    animals.parse never failed
      and Forms.add_rows never failed
      and notes.parse never failed
      and statements.select never failed
  }

  // What's written is the notes that were chosen, once they're joined. Only optional ones are left
  // out, and only if the whole profile is too long.
  claim if succeeds {
    any statements.select(written, _, _) returned chosen {
      any prose.write(joined, words) returned whole {
        joined == joining.join(chosen)
          and if options.limit is some(limit) and fitting.length(whole) > limit.characters {
            any left_out: List<Size> {
              result == prose.write(fitting.joined_without(chosen, left_out), words)
                and every at in left_out { written.get(at)?.is_optional == true }
            }
          } else {
            result == whole
          }
      }
    }
  }

  claim if succeeds and options.limit is some(limit) {
    result.trim_suffix("\n").char_count() <= limit.characters
  }

  roster = read_animals(options.animals, options.on)
  featured = featured_animals(roster, options.featured)
  vocabulary = Vocabulary { roster, forms: read_forms(options.forms) }
  var all_notes = List<Note>()
  for file in options.notes {
    all_notes.append(notes.parse(file.text(), io.read_text(file.path()), vocabulary))
  }

  warn_of_conditions(all_notes, roster)
  said = statements.select(all_notes, featured, roster)
  profile = prose.write(joining.join(said), vocabulary)
  if profile.is_empty() { fail NothingToSay {} }
  if options.limit?.characters is some(limit) and fitting.length(profile) > limit {
    return shortened(all_notes, said, limit, vocabulary)
  }

  profile
}

fn report(exit_code: u8, message: Str) -> u8 {
  io.report(exit_code, "profile: {system.unquoted_line(message)}")
}

fn main() -> u8 {
  // No half-right profile is printed: output begins only once every note has been written.
  claim before io.with_stdout(_) { write_profile returned _ }
  claim never uses Stdout except [io.with_stdout, cli.read, cli.report]
  claim if write_profile failed _ { result != 0 }

  // Nor does it report success for a profile that wasn't printed.
  claim if result == 0 {
    after write_profile(_) returned _ { io.with_stdout returned _ }
  }

  options = cli.read<Options>("profile") catch e { return cli.report(e) }
  profile = write_profile(options) catch failure {
    return match failure {
      Mistake(mistake) => report(1, "{mistake}")
      NothingToSay(_) => report(1, "none of the notes applies to this profile")
      TooLong(cause) => report(1, "this profile can't be made to fit in --max {cause.limit}")
      UnknownName(unknown) => report(2, "--for: {unknown.message()}")
      zone.UnknownZone(cause) =>
        report(2, "give the day with --on, as today's isn't known: {cause}")
      io.Error(cause) => report(2, "{cause}")
    }
  }

  io.with_stdout(add => add(profile)) catch e { return report(3, "the output is incomplete: {e}") }

  0
}
