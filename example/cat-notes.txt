all: Meet {name}!
each: {They} {verb are} {a $aged cat}.
Gus: {They} {verb love} string.
Luna: {They} {verb groom} {them@Mia}. {They} {verb purr} all night.
