import ./shelter { listing, test_day }

test "a name is found as whole words, in any case" {
  roster = animals.parse(
    "f",
    listing("Mr. Zoë", :he) + listing("Mr. Big", :he) + listing("Mia", :she),
    test_day,
  )
  finder = NameFinder.new(roster.animals)
  expect finder.find("MIA's pal (mr zoe\u{308})").map(animal => animal.name) == ["Mia", "Mr. Zoë"]
  expect finder.find("Big in Miami, Mr.").is_empty()
}

test "a character that can't be seen hides no name, wherever it is" {
  known = animals.parse("f", listing("Mia", :she), test_day).animals
  (text, at) = ("saw Mia run", each(0..11))
  unseen = each("\u{ad}", "\u{200b}", "\u{200c}", "\u{200d}", "\u{200e}", "\u{2060}", "\u{feff}")
  expect NameFinder.new(known).find("{text[..at]}{unseen}{text[at..]}") == known
}

test "names that begin alike are all found" {
  roster = animals.parse("f", listing("Mia", :she) + listing("Mia Bella", :they), test_day)
  expect NameFinder.new(roster.animals).find("Mia Bella") == roster.animals
  expect NameFinder.new(roster.animals).tokens("Mia Bella & Mia ran")
    == [:name([roster.animals[1]]), :conjunction, :name([roster.animals[0]]), :word("ran")]
}

test "whatever letter or digit a name is, it has a word to be found by" {
  set_time_limit(120s)
  for code in 0..0x3_0000 {
    if Char.of(u32(code)) is some(c) and letters.is_word_character(c) {
      expect not words("{c}").is_empty()
    }
  }
}
