# From the volunteers.
sisters: {They} {verb are} {noun sibling} from one farm.
Luna: {They} {verb love} string.
Luna: {They} {verb groom} {them@Mia} every night.
Luna: {They} {verb are} shy at first, but {they} {verb warm} up.
Mia: {They} {verb love} string.

Pip: {They} {verb carry} seeds to {their} nest.
Pip: {They} {verb don't} bite.

Otis: {They} {verb chase} {them@Bean} around the yard.
Bean: {They} always {verb let} {them@Otis} win.
Moss: {They} {verb watch} from the porch.
