#!/bin/sh
# Plays the built program, $PROGRAM, in an empty folder.
set -eu

expect_text() {
  grep -qF -- "$1" out || { echo "expected '$1', but got:"; tail -n 40 out; exit 1; }
}

# Bytes that aren't text, and a last line with no ending.
printf 'map\n\377\376\ncrew' | "$PROGRAM" > out
expect_text 'basket ---- bowl'
expect_text 'Six blank faces.'
expect_text 'Hard-boiled.'

# A whole game, from the napkin to the garden.
"$PROGRAM" > out <<'END'
napkin
drill
inquiry
ask Dippy
amend Meg 1: go to the counter
amend Dippy 1: when Florence whistles, go to the counter
amend Dippy 2: hold the flap until Meg holds the flap
Meg: hold the flap until everybody is in the garden
drill
drill
drill
night
END
expect_text 'STANDOFF: Benedict, Scotch and Meg.'
expect_text 'Dippy took the whistle on beat 5 for Florence'
expect_text 'I heard a whistle from out of sight.'
expect_text 'every kind of evening'
expect_text 'Six eggs roll down the path'

# The two other jobs, each from its napkin to the garden.
"$PROGRAM" > out <<'END'
job 2
napkin
drill
inquiry
amend Meg 2: when Dippy leaves the counter, go to the garden
amend Scotch 1: hold the towel until Florence leaves the counter
amend Pickle 1: go to the counter
insert Dippy 2: wait until beat 5 is over
night
job 3
napkin
drill
amend Meg 2: when Dippy is on the floor, go to the garden
amend Florence 3: knock, then hum
strike Pickle 2
night
jobs
END
expect_text 'too dark for Meg to see it.'
expect_text "Pickle's knock draws the cat."
expect_text 'wakes early. (pulled off)'
expect_text 'any new sound. (present, pulled off)'

# Nothing limits the number of orders or cues, so try far more than anybody would type.
awk 'BEGIN {
  printf "everybody: "
  for (i = 1; i <= 10000; i++) printf "hum unless Meg is here. "
  printf "wait until "
  for (i = 1; i <= 10000; i++) printf "beat %d and ", i
  print "Meg knocks\ndrill\ninquiry\nask everybody"
}' | timeout 50 "$PROGRAM" > out
expect_text 'STANDOFF: Meg.'
expect_text 'Did I do it right?'

# The same for the cues that look back over the drill, and for the names in a question.
awk 'BEGIN {
  printf "Dippy: hum\neverybody: after "
  for (i = 1; i <= 2000; i++) printf "somebody leaves the stove and everybody has left the sink and "
  printf "beat 1, when you hear a hum, knock\ndrill\ninquiry\nask "
  for (i = 1; i <= 10000; i++) printf "Meg, "
  print "and Dippy about beat 3"
}' | timeout 50 "$PROGRAM" > out
expect_text 'Dippy hummed on beat 1, but'
expect_text 'Dippy, on beat 3:'

# The same for the cues that the dark hides, and for the sounds that the cat ignores.
awk 'BEGIN {
  for (job = 2; job <= 3; job++) {
    printf "job %d\nScotch: after beat 4, go to the counter. go down unless ", job
    for (i = 1; i <= 2000; i++) printf "you see the cat and "
    printf "beat 1\neverybody: "
    for (i = 1; i <= 2000; i++) printf "hum unless Meg is here. "
    printf "knock until "
    for (i = 1; i <= 2000; i++) printf "the cat leaves the bowl and "
    print "beat 99\ndrill\ninquiry\nask everybody"
  }
}' | timeout 50 "$PROGRAM" > out
expect_text 'The cat was close by'
expect_text 'The cat ignores'

# The same for the kitchen's noises, and for a long cue about one that's refused.
awk 'BEGIN {
  printf "everybody: "
  for (i = 1; i <= 2000; i++) printf "hum unless the kettle and Meg whistle. when the pipes knock, knock. "
  printf "\namend Meg 2: wait until "
  for (i = 1; i <= 10000; i++) printf "you hear the pipes and you see Dippy and the fridge hums and "
  printf "beat 1\nMeg: when the kettle "
  for (i = 1; i <= 10000; i++) printf "really "
  print "boils, hum\ndrill chilly\ninquiry\nask everybody"
}' | timeout 50 "$PROGRAM" | tr -s ' \n' '  ' > out
expect_text 'The only cue about the kettle is "the kettle whistles".'
expect_text "The pipes knocked on beat 24, but the fridge didn't hum then."
expect_text 'The fridge never hummed in this drill.'

# The same for a standoff over somebody whose waits keep changing, and for long lines that are
# refused at their very end.
awk 'BEGIN {
  printf "Dippy: go to the sink. "
  for (i = 1; i <= 10000; i++) printf "wait until beat %d and Meg is in the carton. ", i
  printf "\ninsert Dippy 2: after "
  for (i = 1; i <= 10000; i++) printf "beat %d and ", i
  printf "Meg hums, knock\nMeg: when "
  for (i = 1; i <= 10000; i++) printf "somebody is by the sink and somebody is not on the mat and "
  print "beat 1, hum"
  split("knock unless Meg hums/knock when Meg hums for 3 beats/when Meg hums, knock after 3 beats", ends, "/")
  for (end = 1; end <= 3; end++) {
    printf "Pickle: "
    for (i = 1; i <= 10000; i++) printf "hum and "
    print ends[end]
  }
  print "orders Pickle\ndrill\ninquiry\nask everybody"
}' | timeout 50 "$PROGRAM" | tr -s ' \n' '  ' > out
expect_text 'Which action is that "unless" for?'
expect_text "A cue can't have a length."
expect_text 'Counting from when?'
expect_text 'Pickle has no orders.'
expect_text 'Meg and Dippy, from beat 3 to 40.'
expect_text 'From beat 40, Dippy (order 2) was waiting'
