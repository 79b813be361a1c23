import ./source { Mistake }

fn after_she(verbs: Str, forms: Forms = built_in()) -> Text {
  verbs.words().map(verb => forms.verb(verb)?.one else "?").join(" ")
}

test "regular verbs follow the spelling rules" {
  expect after_she("love play carry hiss watch wash relax buzz go do coo need Co-sleep")
    == "loves plays carries hisses watches washes relaxes buzzes goes does coos needs co-sleeps"
}

test "irregular verbs come from the table" {
  expect after_she("are were have don't aren’t focus shed")
    == "is was has doesn't isn't focuses sheds"
}

expect after_she("can won't loved slept") == "can won't loved slept"

test "a verb that isn't written as it follows \"they\" is refused" {
  expect built_in().verb(each("loves", "is", "has", "doesn't", "be", "warm up", "")) is none
}

test "a later row replaces an earlier one, and leaves the others" {
  var forms = built_in()
  forms.add_rows("mine", "# dialect\n\nverb hath have\nverb zoomiez zoom")
  expect after_she("have zoom are", forms) == "hath zoomiez is"
}

test "a row that doesn't fit is refused" {
  var forms = built_in()
  expect forms.add_rows("mine", each("verb has", "verb a b c", "word a b")) fails Mistake { .. }
}
