# The irregular forms. These rows are built into the program. To change or add one without building
# it again, put rows like these in a file, and name it with --forms.

# verb, the form after "she", the form after "they"
verb  is          are
verb  isn't       aren't
verb  was         were
verb  wasn't      weren't
verb  has         have
verb  hasn't      haven't
verb  doesn't     don't
verb  focuses     focus
verb  quizzes     quiz
verb  stomachs    stomach
verb  sheds       shed
verb  shreds      shred

# These needn't be marked in a note, since they never change.
verb  can         can
verb  can't       can't
verb  cannot      cannot
verb  could       could
verb  couldn't    couldn't
verb  may         may
verb  might       might
verb  must        must
verb  mustn't     mustn't
verb  should      should
verb  shouldn't   shouldn't
verb  will        will
verb  won't       won't
verb  would       would
verb  wouldn't    wouldn't
verb  did         did
verb  didn't      didn't
verb  had         had
verb  hadn't      hadn't
verb  agreed      agreed
verb  ate         ate
verb  became      became
verb  came        came
verb  found       found
verb  gave        gave
verb  got         got
verb  grew        grew
verb  knew        knew
verb  left        left
verb  lost        lost
verb  made        made
verb  met         met
verb  peed        peed
verb  ran         ran
verb  slept       slept
verb  spent       spent
verb  took        took
verb  went        went
