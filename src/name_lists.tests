import ./shelter { profile }

const advice =
  "this verb follows a list of names, so tie it to them all with an @, or leave it unmarked"

test "one animal's verb is refused after a list of names" {
  note = each(
    `Luna: {They} and {name@Mia} {verb play} all day.`,
    `Luna: {They} and Mia both {verb play} all day.`,
  )
  expect profile("sisters", [`all: Meet {name}!`, note]) == "notes:2: {advice}"
}

test "but not if it's tied to them all, has no mark, or is in a note that's left out" {
  expect profile("Luna", [
    `Luna: {They} and {name@Mia} {verb play@Luna, Mia} all day.`,
    "",
    `Luna: {They} and Mia share a bed.`,
    "",
    `Luna: We call Mia and {name} {verb come} too.`,
    "",
    `all: Life with {name} is fun.`,
    `Mia: {They} and Luna {verb nap}.`,
  ])
      .split_text("\n\n")
      .list()
    == [
      "Luna and Mia play all day.",
      "Luna and Mia share a bed.",
      "We call Mia and Luna comes too.",
      "Life with Luna is fun.",
    ]
}
