# The irregular forms. These rows are built into the program. To change or add one without building
# it again, put rows like these in a file, and name it with --forms.

# verb, the form after "she", the form after "they"
verb  is          are
verb  isn't       aren't
verb  was         were
verb  wasn't      weren't
verb  has         have
verb  hasn't      haven't
verb  doesn't     don't
verb  beds        bed
verb  embeds      embed
verb  focuses     focus
verb  quizzes     quiz
verb  stomachs    stomach
verb  sheds       shed
verb  shreds      shred
verb  sleds       sled

# These needn't be marked in a note, since they never change.
verb  can         can
verb  can't       can't
verb  cannot      cannot
verb  could       could
verb  couldn't    couldn't
verb  may         may
verb  might       might
verb  must        must
verb  mustn't     mustn't
verb  ought       ought
verb  shall       shall
verb  should      should
verb  shouldn't   shouldn't
verb  will        will
verb  won't       won't
verb  would       would
verb  wouldn't    wouldn't
verb  did         did
verb  didn't      didn't
verb  had         had
verb  hadn't      hadn't
verb  agreed      agreed
verb  ate         ate
verb  became      became
verb  began       began
verb  bit         bit
verb  broke       broke
verb  brought     brought
verb  came        came
verb  caught      caught
verb  chose       chose
verb  disagreed   disagreed
verb  drank       drank
verb  dug         dug
verb  fell        fell
verb  felt        felt
verb  fought      fought
verb  found       found
verb  freed       freed
verb  gave        gave
verb  got         got
verb  grew        grew
verb  heard       heard
verb  held        held
verb  hid         hid
verb  kept        kept
verb  knew        knew
verb  left        left
verb  lost        lost
verb  made        made
verb  met         met
verb  peed        peed
verb  ran         ran
verb  said        said
verb  sat         sat
verb  saw         saw
verb  slept       slept
verb  spent       spent
verb  stole       stole
verb  stood       stood
verb  taught      taught
verb  thought     thought
verb  told        told
verb  took        took
verb  went        went
verb  woke        woke
verb  won         won

# noun, one, several
noun  buffalo     buffaloes
noun  calf        calves
noun  child       children
noun  elf         elves
noun  foot        feet
noun  gentleman   gentlemen
noun  goose       geese
noun  half        halves
noun  hero        heroes
noun  hoof        hooves
noun  life        lives
noun  loaf        loaves
noun  man         men
noun  mouse       mice
noun  ox          oxen
noun  person      people
noun  potato      potatoes
noun  self        selves
noun  stomach     stomachs
noun  superhero   superheroes
noun  thief       thieves
noun  tooth       teeth
noun  wife        wives
noun  wolf        wolves
noun  woman       women
noun  balinese    balinese
noun  burmese     burmese
noun  deer        deer
noun  fish        fish
noun  goldfish    goldfish
noun  havanese    havanese
noun  koi         koi
noun  maltese     maltese
noun  manx        manx
noun  pekingese   pekingese
noun  pyrenees    pyrenees
noun  sheep       sheep
noun  siamese     siamese
noun  sphynx      sphynx
noun  tonkinese   tonkinese

# gendered, the word for anyone, for animals that all go by "she", and by "he"
gendered  sibling     sister      brother
gendered  parent      mother      father
gendered  kid         girl        boy

# Words whose first letter is a poor guide to "a" or "an".
an  FeLV
an  FIV
an  heir
an  honest
an  honorable
an  honorary
an  honourable
an  hour
an  hourly
an  SPCA
an  XL
a   Eurasier
a   European
a   ewe
a   once
a   one
a   unicorn
a   uniform
a   unique
a   uniquely
a   united
a   universal
a   urinary
a   used
a   useful
a   useless
a   usual
a   usually
