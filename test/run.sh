#!/bin/sh
# Plays the built program, $PROGRAM, in an empty folder.
set -eu
. "$(dirname "$0")/expect.sh"

# Bytes that aren't text, and a last line with no ending.
printf 'map\n\377\376\ncrew' | "$PROGRAM" > out
expect_text 'basket ---- bowl'
expect_text 'Six blank faces.'
expect_text 'Hard-boiled.'

# The game that README.md shows, from the napkin to the garden.
"$PROGRAM" > out <<'END'
napkin
drill
inquiry
ask Dippy
amend Meg 1: go to the counter
amend Dippy 1: when Florence whistles, go to the counter
amend Dippy 2: hold the flap until Meg holds the flap
Meg: hold the flap until everybody is in the garden
drill
drill
drill
night
END
expect_text 'STANDOFF: Benedict, Scotch and Meg.'
expect_text 'Dippy took the whistle on beat 5 for Florence'
expect_text 'I heard a whistle from out of sight.'
expect_text 'every kind of evening'
expect_text 'Six eggs roll down the path'

# The two other jobs, each from its napkin to the garden.
"$PROGRAM" > out <<'END'
job 2
napkin
drill
inquiry
amend Meg 2: when Dippy leaves the counter, go to the garden
amend Scotch 1: hold the towel until Florence leaves the counter
amend Pickle 1: go to the counter
insert Dippy 2: wait until beat 5 is over
night
job 3
napkin
drill
amend Meg 2: when Dippy is on the floor, go to the garden
amend Florence 3: knock, then hum
strike Pickle 2
night
jobs
END
expect_text 'too dark for Meg to see it.'
expect_text "Pickle's knock draws the cat."
expect_text 'wakes early. (pulled off)'
expect_text 'any new sound. (present, pulled off)'
