// These tests run the real main on a simulated machine.
import server/scenarios { CommandResult, run_command, start_command, write_file }
import ./shelter { listing, shelter }

fn with_tool(scene: fn()) {
  files: [(Str, [u8])] = [
    ("animals", shelter),
    ("stock", `all: Meet {name}!`),
    ("gus", `Gus: Ask for {name}.`),
  ]
  scenarios.run(main, autostart: false, files: files, scene)
}

fn refusal(exit_code: Int, message: Str) -> CommandResult {
  CommandResult { exit_code, stderr: "profile: {message}\n" }
}

// Runs a command that has to fail with `exit_code` and print no profile. Returns what it says.
fn check_refused(command: Str, exit_code: Int) -> Text {
  run = run_command(command)
  expect run.exit_code == exit_code and run.stdout == ""
  run.stderr
}

test "--for chooses the animals, and each file begins a paragraph" with scenarios {
  with_tool(() => {
    expect run_command("animals stock")
      == CommandResult { stdout: "Meet Luna, Mia, Gus and Pip!\n" }
    expect run_command("animals stock gus --for Pip,sisters")
      == CommandResult { stdout: "Meet Luna, Mia and Pip!\n" }
    expect run_command("animals stock gus --for gus --for Mia")
      == CommandResult { stdout: "Meet Mia and Gus!\n\nAsk for Gus.\n" }
  })
}

test "--forms adds to the built-in table" with scenarios {
  with_tool(() => {
    write_file("notes", `all: {They} {verb are} glad {they} {verb have} toys.`)
    write_file("table", "verb hath have")
    expect run_command("animals notes --for Gus --forms table")
      == CommandResult { stdout: "Gus is glad he hath toys.\n" }
    expect check_refused("animals notes --forms notes", 1).starts_with("profile: notes:1: expected")
  })
}

test "every kind of row reaches the profile, and a later file's row wins" with scenarios {
  with_tool(() => {
    write_file("notes", `all: {They} {verb have} fun as {a kid}. {Noun mouse}!`)
    write_file("first", "verb hath have\ngendered kid lass lad\nnoun mouse mouses")
    write_file("second", "noun lass lassies\nan lad\nnoun Mouse meeces")
    expect run_command("animals notes --forms first --forms second --for Gus")
      == CommandResult { stdout: "Gus hath fun as an lad. Mouse!\n" }
    expect run_command("animals notes --forms first --forms second --for sisters")
      == CommandResult { stdout: "Luna and Mia have fun as lassies. Meeces!\n" }
  })
}

test "rows from --forms apply to the words of a detail, and to a past form" with scenarios {
  with_tool(() => {
    write_file(
      "pets",
      listing("Clover", :she, ["species: rabbit"])
        + listing("Daisy", :she, ["species: rabbit"])
        + listing("Finn", :he, ["species: fish"])
        + listing("Gil", :he, ["species: fish"]),
    )
    write_file(
      "notes",
      [
        `each: {They} {verb are} {a $species}.`,
        `Finn: {They} {verb swam} past {a herb garden}.`,
      ].join("\n"),
    )
    write_file("table", "gendered rabbit doe buck\nnoun fish fishes\nverb swam swam\nan herb")
    expect run_command("pets notes --forms table") == CommandResult {
      stdout: "Clover and Daisy are does. Finn and Gil are fishes. Finn swam past an herb garden.\n",
    }
  })
}

test "a lone animal that goes by \"it\" gets its own forms, and no note for several"
    with scenarios {
  lines = [
    `all: Meet {name}!`,
    `solo: {They} {verb keep} {their} shell to {themselves}.`,
    `together: {They} must be adopted together.`,
    `all: {|Adopt both!}`,
    `all: The tank is {theirs}.`,
    `all: Quote {{A12}} and bring $50.`,
  ]
  with_tool(() => {
    write_file("pets", listing("Dot", :it) + listing("Pip", :they))
    write_file("notes", lines.join("\n"))
    expect run_command("pets notes --for dot") == CommandResult {
      stdout: "Meet Dot! It keeps its shell to itself. The tank is its own. Quote \{A12} and bring $50.\n",
    }
  })
}

test "a condition on a detail that no animal lists gets a warning" with scenarios {
  with_tool(() => {
    write_file("notes", "all (if shy): Shy.\nall (if vacinated): Done.")
    expect run_command("animals stock notes --for Gus") == CommandResult {
      stdout: "Meet Gus!\n",
      stderr: "profile: warning: notes:2: no animal has \"vacinated\", so this note is left out\n",
    }
  })
}

const cat_and_dog = listing("Luna", :she, ["species: cat", "age: unknown"])
  + listing("Gus", :he, ["species: dog", "age: 2"])

test "a value after != that no animal has gets a warning" with scenarios {
  with_tool(() => {
    write_file("pets", cat_and_dog)
    write_file(
      "notes",
      "all: Meet \{name}!\neach (if species != cat and dog): \{They} \{verb need} a cage.",
    )
    expect run_command("pets notes --for Luna") == CommandResult {
      stdout: "Meet Luna! She needs a cage.\n",
      stderr: "profile: warning: notes:2: no animal's \"species\" is \"cat and dog\", so every known value meets this !=\n",
    }
  })
}

test "a born line lists an age, and only years with no unit can be warned of" with scenarios {
  with_tool(() => {
    write_file(
      "notes",
      ["has aged", "age != 9 weeks", "age != 1", "age != 2", "aged != 3"]
        .map(condition => "all (if {condition}): Hi.")
        .join("\n"),
    )
    write_file("pets", listing("Luna", :she, ["born:"]))
    expect run_command("pets stock notes") == CommandResult { stdout: "Meet Luna!\n" }
    write_file(
      "pets",
      listing("Luna", :she, ["born: 2025-01-07"]) + listing("Gus", :he, ["age: 18 months"]),
    )
    expect run_command("pets notes --on 2027-01-07").stderr
      == "profile: warning: notes:5: no animal's \"age\" is \"3\", so every known value meets this !=\n"
  })
}

test "a warning about an age quotes it as it was written, even if all ages are birth dates"
    with scenarios {
  with_tool(() => {
    write_file("pets", listing("Luna", :she, ["born: 2025-01-07"]))
    write_file("notes", "all: Hi.\nall (if age != 02, if age != 03, if age != adult): Bye.")
    expect run_command("pets notes --on 2027-01-07").stderr.lines() == [
      `profile: warning: notes:2: no animal's "age" is "03", so every known value meets this !=`,
      `profile: warning: notes:2: no animal's "age" is "adult", so every known value meets this !=`,
    ]
  })
}

table Kind | written: Str   | meant: Str {
  cat      | "cat"          | "cat"
  capitals | "CAT"          | "cat"
  dog      | "Dog"          | "dog"
  slash    | "cat/dog"      | "cat/dog"
  spaced   | "cat  and dog" | "cat and dog"
  nothing  | "none"         | "none"
  unknown  | "Unknown"      | ""
}

test "a comparison is warned of just if it's a != that no known value in the file fails" (
  luna: Kind?,
  gus: Kind?,
  compared: [(Kind, Bool); 3],
) with scenarios {
  known = [luna, gus].filter_map(kind => kind?.meant).filter(meant => meant != "")
  var text = "all: Hi.\n", expected = List<Text>()
  for at, (kind, is_equal) in compared {
    sign = if is_equal and kind != :unknown { "=" } else { "!=" }
    text.add("Gus (if has pronoun, if kind {sign} {kind.written}): \{name}\n")
    if sign == "!=" and kind != :unknown and not known.is_empty() and not known.has(kind.meant) {
      expected.push("profile: warning: notes:{at + 2}")
    }
  }

  with_tool(() => {
    write_file("notes", text)
    write_file(
      "pets",
      listing("Luna", :she, ["kind: {luna?.written else ""}"])
        + listing("Gus", :he, ["kind: {gus?.written else ""}"]),
    )
    run = run_command("pets notes --for Luna")
    expect run.exit_code == 0 and run.stdout == "Hi.\n"
    expect run.stderr.lines().map(line => "{line.cut_text(": no animal").0}") == expected
  })
}

test "a run that fails says why, and prints no profile" with scenarios {
  with_tool(() => {
    write_file("bad", "all: Fine.\nall:")
    write_file("latin1", [u8(0xe9)])
    expect run_command("animals stock bad") == refusal(1, "bad:2: there's nothing after the colon")
    expect run_command("stock stock")
      == refusal(1, "stock:1: a detail has to come after its animal's [Name]")
    expect run_command("animals gus --for Pip")
      == refusal(1, "none of the notes applies to this profile")
    write_file("pairs", `all: {|Adopt both!}`)
    expect run_command("animals pairs --for Pip")
      == refusal(1, "none of the notes applies to this profile")
    for names in ["Rex", "Pip,Rex"] {
      expect run_command("animals stock --for {names}")
        == refusal(2, "--for: no animal or group is called \"Rex\"")
    }

    expect run_command("animals x") == refusal(2, "\"x\": no such file or folder")
    _ = check_refused("animals latin1", 2)
    _ = check_refused("animals", 2)
  })
}

test "every kind of mistake in a note gives that note's line, and stops the whole profile"
    with scenarios {
  mistakes = [
    `Hello`,
    `Rex: {name}`,
    `each (if very shy): {name}`,
    `each (if age): {name}`,
    `each: Needs insulin.`,
    `all: {nmae}`,
    `all: {verb loves}`,
    `all: {They}'re shy.`,
    `all: {They} is shy.`,
    `Luna: {They} and Mia {verb play}.`,
    `all: {$age@litter}`,
    "all: Aged\n  \{$age@Pip}.",
  ]
  with_tool(
    () => for mistake in mistakes {
      write_file("bad", "# aside\r\nall: One\r\n  two.\n\n{mistake}\nall: Fine.")
      expect check_refused("animals stock bad gus", 1).starts_with("profile: bad:5: ")
    }
  )
}

test "a detail that's unknown is refused by the note that would print it" with scenarios {
  with_tool(() => {
    write_file(
      "cats",
      """
        [Luna]
        pronoun: she
        species: cat
        age: Unknown
        [Mia]
        pronoun: she
        species: cat
        age: 3
        """,
    )
    write_file(
      "notes",
      """
        each (if has age): \{They} \{verb are} \{$age}.
        each: \{They} \{verb are} \{a $age-year-old $species}.
        """,
    )
    expect run_command("cats notes") == refusal(1, "notes:2: Luna has no \"age\"")
  })
}

const kittens =
  listing("Luna", :she, ["born: 2026-11-12"]) + listing("Mia", :she, ["born: 2027-01-08"])

test "--on gives the day, and a birth after it is refused in any profile" with scenarios {
  with_tool(() => {
    write_file("kittens", kittens)
    write_file("notes", `each: {They} {verb are} {$age}.`)
    expect run_command("kittens notes --on 2029-01-07")
      == CommandResult { stdout: "Luna is 2. Mia is 1.\n" }
    expect run_command("kittens stock --for Luna --on 2027-01-07")
      == refusal(1, `kittens:6: Mia's "born" is after 2027-01-07, when ages are counted`)
    for day in ["2027-02-29", "2027-1-7", "today", "''", ""] {
      _ = check_refused("animals stock --on {day}", 2)
    }
  })
}

test "ages are rounded down, and February's last day completes a month" with scenarios {
  details = [
    ("Ann", "born: 2027-02-27"),
    ("Bo", "born: 2027-02-22"),
    ("Cy", "born: 2027-02-21"),
    ("Di", "born: 2026-11-01"),
    ("Ed", "born: 2026-10-31"),
    ("Flo", "born: 2026-03-01"),
    ("Gus", "born: 2025-03-01"),
    ("Hal", "born: 2024-02-29"),
    ("Ivy", "age: 3"),
    ("Jo", "age: 18 Months"),
  ]
  with_tool(() => {
    write_file("pets", details.map(((name, age)) => listing(name, :it, [age])).join("\n"))
    write_file("notes", `each: {They} {verb are} {$aged}.`)
    expect run_command("pets notes --on 2027-02-28") == CommandResult {
      stdout: "Ann is 1 day old. Bo is 6 days old. Cy is 1 week old. Di is 17 weeks old. "
        + "Ed is 4 months old. Flo is 11 months old. Gus is 1 year old. "
        + "Hal and Ivy are 3 years old. Jo is 18 months old.\n",
    }
  })
}

test "without --on, the day is the local one" with scenarios {
  with_tool(
    () => for (setting, ahead) in [("EAST-14", 14h), ("WEST12", -12h)] {
      local = Clock.now() + ahead
      write_file("newborn", listing("Luna", :she, ["born: {time.date(local)}"]))
      write_file("unborn", listing("Luna", :she, ["born: {time.date(local + 24h)}"]))
      expect run_command("TZ={setting} newborn stock") == CommandResult { stdout: "Meet Luna!\n" }
      expect check_refused("TZ={setting} unborn stock", 1).starts_with("profile: unborn:3: ")
    }
  )
}

test "an unknown time zone only stops a run that counts from a birth date to today" with scenarios {
  with_tool(() => {
    write_file("old", listing("Luna", :she, ["born: 1960-01-01"]))
    expect run_command("TZ=No/Where animals gus") == CommandResult { stdout: "Ask for Gus.\n" }
    expect run_command("TZ=No/Where old stock --on 2027-01-07")
      == CommandResult { stdout: "Meet Luna!\n" }
    expect check_refused("TZ=No/Where old stock", 2).contains("--on")
  })
}

const seniors = """
  [Zoë]
  pronoun: she
  species: cat
  age: 9
  toy: string
  [Gus]
  pronoun: he
  species: cat
  age: 9
  toy: feathers
  """

fn with_seniors(lines: [Str], scene: fn()) {
  with_tool(() => {
    write_file("cats", seniors)
    write_file("notes", lines.join("\n"))
    scene()
  })
}

fn trimmed(stdout: Str, places: [Str]) -> CommandResult {
  warnings = places.map(place => "profile: warning: {place}: this note is left out to make room\n")
  CommandResult { stdout, stderr: warnings.join("") }
}

test "optional notes are all printed without --max, or with room to spare" with scenarios {
  lines = [
    `all: Meet {name}!`,
    `each (if age >= 8, optional): {They} {verb enjoy} a quiet lap.`,
    `Gus (optional): {They} {verb purr}.`,
  ]
  with_seniors(
    lines,
    () => for limit in ["", "--max 280", "--max 99999999999999999999999"] {
      expect run_command("cats notes {limit}")
        == CommandResult { stdout: "Meet Zoë and Gus! They enjoy a quiet lap. Gus purrs.\n" }
    },
  )
}

test "--max counts all but the last line break, and has to be from 1 up" with scenarios {
  lines = [
    `all: Meet {name}!`,
    `Zoë (optional): {They} {verb love} string.`,
    `Zoë (optional): {They} {verb purr}.`,
    "",
    `all: Call us.`,
  ]
  with_seniors(lines, () => {
    expect run_command("cats notes --for Zoë --max 48")
      == CommandResult { stdout: "Meet Zoë! She loves string. She purrs.\n\nCall us.\n" }
    expect run_command("cats notes --for Zoë --max 47")
      == trimmed("Meet Zoë! She loves string.\n\nCall us.\n", ["notes:3"])
    for limit in [18, 1] {
      expect run_command("cats notes --for Zoë --max {limit}")
        == refusal(1, "this profile can't be made to fit in --max {limit}")
    }

    for limit in ["0", "00", "-1", "2.5", "1e3", "1,000", "ten", "''", ""] {
      expect check_refused("cats notes --for Zoë --max {limit}", 2).contains("--max")
    }
  })
}

test "a later file's notes go first, and none is put back" with scenarios {
  stock = [
    `all: Meet {name}!`,
    `each (optional): {They} {verb purr}.`,
    "",
    `each (optional): {They} came to us from a farm at the edge of town.`,
  ]
  with_seniors([`all: Call us.`, `all (optional): Thanks!`], () => {
    write_file("stock", stock.join("\n"))
    expect run_command("cats stock notes --for Gus --max 40")
      == trimmed("Meet Gus! He purrs.\n\nCall us.\n", ["notes:2", "stock:4"])
  })
}

test "--max leaves a note out whole, with one warning" with scenarios {
  lines = [
    `all: Meet {name}!`,
    `each: {They} {verb are} {a $aged $species}.`,
    `each (optional, if has toy): {They} {verb love} {$toy}. {They} {verb play} all day.`,
  ]
  with_seniors(lines, () => {
    expect run_command("cats notes --max 100")
      == trimmed("Meet Zoë and Gus! They are 9-year-old cats.\n", ["notes:3"])
  })
}

test "--max prints no empty profile, and hides no mistake" with scenarios {
  with_seniors([`all: Meet {name}!`, `each (optional): {They} {verb weigh} {$weight}.`], () => {
    expect run_command("cats notes --for Gus --max 9") == refusal(1, `notes:2: Gus has no "weight"`)
    write_file("notes", `all (optional): Meet {name}!`)
    expect run_command("cats notes --max 9")
      == refusal(1, "this profile can't be made to fit in --max 9")
    expect run_command("cats gus --for Zoë --max 9")
      == refusal(1, "none of the notes applies to this profile")
  })
}

test "a profile that's too long says which optional notes had to stay, and why" with scenarios {
  lines = [
    `all (if has toy, optional): Bring toys.`,
    `all (otherwise, optional): Bring treats.`,
    `all (optional): Call us.`,
    `all (optional): We have a form.`,
    `all: Sign it.`,
  ]
  with_seniors(lines, () => {
    expect check_refused("cats notes --max 5", 1).lines() == [
      `profile: warning: notes:4: this optional note has to stay, since a note below leans on it, by a word such as "it" or "her"`,
      `profile: this profile can't be made to fit in --max 5`,
    ]
  })
}

test "a refusal names just the printed note of a set that had to stay" with scenarios {
  lines = [
    `each (if age < 1, optional): {They} {verb eat} kitten food.`,
    `each (otherwise, optional): {They} {verb eat} dry food.`,
    `each: {They} {verb get} it twice a day.`,
  ]
  with_tool(() => {
    write_file("notes", lines.join("\n"))
    expect check_refused("animals notes --for Luna --max 30", 1)
      .starts_with("profile: warning: notes:2: this optional note has to stay")
  })
}

const kitten_and_cat = """
  [Luna]
  pronoun: she
  species: cat
  born: 2026-11-12
  fussy: no
  color: black and white
  [Mia]
  pronoun: she
  species: cat
  age: 3 years old
  fussy: yes
  temperament: sweet and fussy
  """

test "a slip that would change the facts is refused by its line, and its look-alikes aren't"
    with scenarios {
  lines = [
    `each: {They} {verb are} {$aged}.`,
    `each (if aged = 8 weeks old, if color = black and white): {They} {verb are} due for shots.`,
    `each (if age != 8 Weeks Old, if temperament = sweet and fussy): {They} {verb need} patience.`,
    `each (if age < 1 year old, if age != adult): {They} {verb eat}`,
    `  # check the brand`,
    `  kitten food.`,
    `# Adults`,
    `each (if age = 3): {They} {verb eat} dry food.`,
    `# Mia: {They} {verb have} diabetes.`,
  ]
  slips = [
    `each (if species = cat and age < 1): {They} {verb eat} kitten food.`,
    `each (if species = cat and not fussy): {They} {verb eat} anything.`,
    `each (if age = 8 wks): {They} {verb are} due for shots.`,
    `  {They} {verb need} insulin.`,
  ]
  with_tool(() => {
    write_file("cats", kitten_and_cat)
    write_file("notes", lines.join("\n"))
    expect run_command("cats notes --on 2027-01-07") == CommandResult {
      stdout: "Luna is 8 weeks old. Mia is 3 years old. Luna is due for shots. Mia needs patience. "
        + "Luna eats kitten food. Mia eats dry food.\n",
      stderr: "profile: warning: notes:4: no animal's \"age\" is \"adult\", so every known value meets this !=\n",
    }

    for slip in slips {
      write_file("notes", "{lines.join("\n")}\n{slip}")
      expect check_refused("cats notes --on 2027-01-07 --for Luna", 1)
        .starts_with("profile: notes:10: ")
    }
  })
}

test "a reader that goes away ends the tool with 141" with scenarios {
  with_tool(() => {
    process = start_command("animals stock")
    process.close_output()
    expect process.wait_for_exit(1m) == 141
  })
}

const example: [(Str, [u8])] = embed "../example/"

test "the first example in README.md runs as it's shown" with scenarios {
  scenarios.run(main, autostart: false, files: example, () => {
    expect run_command("cats.txt cat-notes.txt") == CommandResult {
      stdout: "Meet Luna, Mia and Gus! Luna and Mia are 3-year-old cats. Gus is an 8-year-old cat. "
        + "He loves string. Luna grooms Mia. Luna purrs all night.\n",
    }

    expect run_command("cats.txt cat-notes.txt --for Gus")
      == CommandResult { stdout: "Meet Gus! He is an 8-year-old cat. He loves string.\n" }
  })
}

test "the larger example gives the same profile on any day" with scenarios {
  day = each("", "--on 1999-12-31", "--on 2040-02-29")
  scenarios.run(main, autostart: false, files: example, () => {
    expect run_command("animals.txt stock.txt notes.txt --for sisters {day}").stdout.lines() == [
      "Meet Luna and Mia! They are 3-year-old cats. They must be adopted together. "
        + "Luna has had her shots. Mia still needs Mia's shots.",
      "",
      "Luna and Mia are sisters from one farm. They love string. Luna grooms Mia every night. "
        + "Luna is shy at first, but Luna warms up.",
    ]
  })
}
