import ./animals { Animal, Pronoun }
import ./source { Mistake }

fn after_she(verbs: Str, forms: Forms = built_in()) -> Text {
  verbs.words().map(verb => forms.verb(verb)?.one else "?").join(" ")
}

test "regular verbs follow the spelling rules" {
  expect after_she("love play carry hiss watch wash relax buzz go do coo need Co-sleep")
    == "loves plays carries hisses watches washes relaxes buzzes goes does coos needs co-sleeps"
}

test "irregular verbs come from the table" {
  expect after_she("are were have don't aren’t focus shed")
    == "is was has doesn't isn't focuses sheds"
}

expect after_she("can won't loved slept") == "can won't loved slept"

const past_forms = "began bit broke brought caught chose drank dug fell felt fought heard held hid "
  + "kept said sat saw stole stood taught thought told woke won agreed ate became came did found "
  + "gave got grew had knew left lost made met peed ran slept spent took went"

test "a past form never changes, unless a row of one's own says so" {
  past = each(past_forms.words().list())
  var forms = built_in()
  expect forms.verb(each(past, past.upper_ascii())) == Pair { one: past, several: past }

  forms.add_rows("mine", "verb {past}s {past}")
  expect forms.verb(past) == Pair { one: "{past}s", several: past }
}

test "the table has the common words that the spelling rules get wrong" {
  expect after_she("bed sled embed disagreed freed shall ought")
    == "beds sleds embeds disagreed freed shall ought"
  expect nouns("Great Pyrenees,wife", [:she, :he]) == "Great Pyrenees,wives"
  expect built_in().article(each("urinary diet", "Eurasier", "useless")) == "a"
  expect built_in().article("hourly dose") == "an"
}

test "a verb that isn't written as it follows \"they\" is refused" {
  expect built_in().verb(each("loves", "is", "has", "doesn't", "be", "warm up", "")) is none
}

test "a later row replaces an earlier one, and leaves the others" {
  var forms = built_in()
  forms.add_rows("mine", "# dialect\n\nverb hath have\nverb zoomiez zoom")
  expect after_she("have zoom are", forms) == "hath zoomiez is"
}

test "a row that doesn't fit is refused" {
  var forms = built_in()
  expect forms.add_rows("mine", each("verb has", "verb a b c", "word a b")) fails Mistake { .. }
}

fn going_by(pronouns: [Pronoun]) -> List<Animal> {
  pronouns.map(pronoun => Animal { position: 0, name: "A", pronoun })
}

fn nouns(phrases: Str, pronouns: [Pronoun], forms: Forms = built_in()) -> Text {
  phrases.split(',').map(phrase => forms.noun(phrase, going_by(pronouns))).join(",")
}

test "without an \"of\" or a \"with\", only the last word of a phrase is made plural" {
  expect nouns("tabby cat,Husky,lab mix,calico,toy,field-mouse,Siamese,Goose", [:she, :he])
    == "tabby cats,Huskies,lab mixes,calicos,toys,field-mice,Siamese,Geese"
  expect nouns("field mouse", [:they]) == "field mouse"
}

test "the main noun takes the number and the gender, and the words around it stay as they are" {
  (written, one_she, two_hes) =
    each(("cat", "cat", "cats"), ("Mouse", "Mouse", "Mice"), ("parent", "mother", "fathers"))
  before = each("", "soft woof ", "out-of-town ", "half-", "with ", "never without ")
  after = each(
    "",
    " of four",
    " with a sibling",
    " with a love of seeds",
    " of a kid with toys",
    " Of Joy",
    " WITH toys",
    ", with toys",
    " - with toys",
  )
  phrase = "{before}{written}{after}"
  expect built_in().noun(phrase, going_by([:she])) == "{before}{one_she}{after}"
  expect built_in().noun(phrase, going_by([:he, :he])) == "{before}{two_hes}{after}"
}

test "a phrase with no word before its \"of\" or \"with\" has nothing to make plural" {
  phrase = each("- with toys", ", of joy")
  expect built_in().noun(phrase, going_by([:she, :he])) == phrase
}

expect nouns(`"mouse",Husky (mix)`, [:she, :he]) == `"mice",Husky (mixes)`

test "punctuation around a noun changes nothing else" {
  word = each("cat", "puppy", "fox", "Mouse", "kid", "field-mouse", "FIV+")
  (open, close) = each(
    (`"`, `"`),
    ("“", "”"),
    ("'", "'"),
    ("(", ")"),
    ("**", "**"),
    ("_", "_"),
    ("", "!"),
    ("", "."),
  )
  group = going_by([Pronoun.she, :she][..each(1, 2)])
  rest = each("", " of joy")
  expect built_in().noun("big {open}{word}{close}{rest}", group)
    == "big {open}{built_in().noun(word, group)}{close}{rest}"
}

test "punctuation around a word doesn't hide its row" {
  var forms = built_in()
  forms.add_rows("mine", "noun sister-in-law sisters-in-law\nnoun Mr. Messrs.\nan X-ray")
  expect nouns("*sister-in-law*,Mr.", [:she, :he], forms) == "*sisters-in-law*,Messrs."
  expect forms.article(`"X-ray" fan`) == "an"
}

expect nouns("HUSKY,LAB MIX", [:she, :he]) == "HUSKIES,LAB MIXES"

test "a noun in capitals is spelled as it is in lower case" {
  word = each("cat", "puppy", "boy", "boss", "fox", "lynx", "topaz", "finch", "lush", "lab-mix")
  pair: List<Pronoun> = [:she, :he]
  expect nouns(word.upper_ascii(), pair).lower_ascii() == nouns(word, pair)
}

test "an abbreviation just takes an s" {
  expect nouns("DSH,GSD,APBT", [:she, :he]) == "DSHs,GSDs,APBTs"
}

test "a gendered word is used only if it fits every animal" {
  expect nouns("big sibling,Kid", [:she]) == "big sister,Girl"
  expect nouns("sibling", [:he, :he]) == "brothers"
  expect nouns("sibling", [:she, each(:he, :they, :it)]) == "siblings"
}

test "\"a\" or \"an\" goes by the sound" {
  expect built_in().article(
    each("owl", "Élan", "\"easy\"", "honest dog", "FIV+ cat", "8-year-old", "11", "18kg")
  ) == "an"
  expect built_in().article(each("cat", "one-eyed cat", "European", "1-year-old", "110", "")) == "a"
}

test "rows of one's own change nouns and articles" {
  var forms = built_in()
  forms.add_rows("mine", "noun fish fishes\ngendered rabbit doe buck\nan herb\na hour")
  expect nouns("fish,rabbit", [:he, :he], forms) == "fishes,bucks"
  expect nouns("fish of gold,rabbit with spots", [:he, :he], forms)
    == "fishes of gold,bucks with spots"
  expect forms.article("herb") == "an" and forms.article("hour") == "a"
}

test "a row is used even if its word has a hyphen or dots in it" {
  var forms = built_in()
  forms.add_rows("mine", "noun sister-in-law sisters-in-law\ngendered barn-cat barn-woman barn-man")
  forms.add_rows("mine", "an X-ray\na U.S.")
  expect nouns("shy Sister-in-law,barn-cat,field-mouse", [:she, :she], forms)
    == "shy Sisters-in-law,barn-women,field-mice"
  expect forms.article("x-ray fan") == "an" and forms.article("U.S. native") == "a"
  expect forms.article("honest-to-goodness cat") == "an"
}
