#!/bin/sh
# Tests the output and exit codes of the built program, $PROGRAM. It runs in an empty folder.
set -eu

printf '[Luna]\npronoun: she\n[Gus]\npronoun: he\n' > animals
printf 'all: Meet {name}!\n' > notes
[ "$("$PROGRAM" animals notes)" = 'Meet Luna and Gus!' ]

if [ -w /dev/full ]; then
  code=0
  "$PROGRAM" animals notes > /dev/full 2> err || code=$?
  [ "$code" = 3 ]
  grep -qF 'profile: the output is incomplete' err
fi

printf 'Rex: Meet {name}!\n' >> notes
code=0
"$PROGRAM" animals notes > out 2> err || code=$?
[ "$code" = 1 ]
[ ! -s out ]
grep -qF 'profile: notes:2: no animal or group is called "Rex"' err

"$PROGRAM" --help | grep -q usage

# With no --on, the limits have to let it find the machine's time zone.
printf '[Luna]\npronoun: she\nborn: 2000-01-01\n' > animals
printf 'all (if age >= 20): Meet {name}!\n' > notes
[ "$("$PROGRAM" animals notes)" = 'Meet Luna!' ]
