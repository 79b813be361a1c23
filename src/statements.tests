import ./shelter { listing, profile }

test "one stock file serves animals of any age, or none" {
  file = listing("Luna", :she, ["species: cat", "born: 2026-11-12"])
    + listing("Mia", :she, ["species: cat", "born: 2026-11-06", "age:"])
    + listing("Gus", :he, ["species: dog", "age: 11"])
    + listing("Pip", :they, ["species: mouse", "born: unknown"])
  lines = [
    `each (if has age): {They} {verb are} {a $aged $species}.`,
    `each (otherwise): {They} {verb are} {a $species of unknown age}.`,
    `each (if age >= 8): {They} {verb qualify} for our senior fee.`,
  ]
  expect profile("Luna, Mia, Gus, Pip", lines, file)
    == "Luna and Mia are 8-week-old cats. Gus is an 11-year-old dog. "
      + "Pip is a mouse of unknown age. Gus qualifies for our senior fee."
}

test "an animal or a whole group gets the first note of a set that fits, and no more are tried" {
  file = listing("Gus", :he, ["species: dog", "weight: 25.0 KG", "kids: yes"])
    + listing("Otis", :he, ["species: dog", "weight: 9.75 kg", "kids: yes"])
    + listing("Bean", :she, ["species: dog", "weight: 10 kg", "kids: no"])
    + listing("Moss", :he, ["species: dog", "weight: unknown", "kids: yes"])
    + listing("Pip", :they, ["species: mouse", "weight: 30 g", "kids: yes"])
  lines = [
    `each (if species = dog, if weight >= 25 kg): {They} {verb need} a yard.`,
    `each (otherwise, if species = mouse): {They} {verb need} a cage.`,
    `each (if weight < 10 kg, otherwise): {They} {verb suit} an apartment.`,
    `each (otherwise): Ask us about {name}.`,
    "",
    `all (if kids): {They} {verb are} good with children.`,
    `all (otherwise): {They} {verb need} a home without children.`,
  ]
  expect profile("Gus, Otis, Bean, Moss, Pip", lines, file).lines() == [
    "Gus needs a yard. Pip needs a cage. Otis suits an apartment. Ask us about Bean and Moss.",
    "",
    "Gus, Otis, Bean, Moss and Pip need a home without children.",
  ]
}

test "a note without \"otherwise\" begins a new set, and \"apart\" is only about its own note" {
  lines = [
    `each (if age > 5, apart): {name} slept.`,
    `each (otherwise): {name} ran.`,
    `each (if not vaccinated): {name} hid.`,
    `each (otherwise, apart): {name} ate.`,
  ]
  expect profile("litter", lines) == "Gus slept. Luna and Mia ran. Mia hid. Luna ate. Gus ate."
}
