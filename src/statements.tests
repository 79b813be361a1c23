import ./shelter { profile }

const patients = """
  [Luna]
  pronoun: she
  medication: insulin
  fussy: no
  [Gus]
  pronoun: he
  medication: none
  [Mia]
  pronoun: she
  medication: fish oil
  fussy: yes
  """

test "each notes that lean on one another are said of one animal before the next" {
  lines = [
    `all: Meet {name}!`,
    `each (if has medication): {They} {verb take} {$medication}.`,
    `each (if has medication): {They} {verb get} it twice a day.`,
    `each (if fussy): {They} {verb need} it mixed with food.`,
    `each: {They} {verb love} naps.`,
  ]
  expect profile("Luna, Gus, Mia", lines, patients)
    == "Meet Luna, Gus and Mia! Luna takes insulin. She gets it twice a day. "
      + "Mia takes fish oil. She gets it twice a day. She needs it mixed with food. "
      + "Luna, Gus and Mia love naps."
}
