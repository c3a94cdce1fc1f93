#!/bin/sh
# Nothing limits the number of orders or cues, so this plays the built program, $PROGRAM, with far
# more than anybody would type. Each plan has to be answered within a time limit.
set -eu
. "$(dirname "$0")/expect.sh"

play() { timeout 50 "$PROGRAM" > out; }

# Undoes the wrapping of lines, for a sentence that may be split over two.
unwrap() { tr -s ' \n' '  ' < out > unwrapped && mv unwrapped out; }

# Each egg has 10,000 orders to skip, and then one with 10,000 cues.
many_orders_and_cues() {
  awk 'BEGIN {
    printf "everybody: "
    for (i = 1; i <= 10000; i++) printf "hum unless Meg is here. "
    printf "wait until "
    for (i = 1; i <= 10000; i++) printf "beat %d and ", i
    print "Meg knocks\ndrill\ninquiry\nask everybody"
  }' | play
  expect_text 'STANDOFF: Meg.'
  expect_text 'Did I do it right?'
}

# Each egg waits for 4,000 cues that look back over the drill, and a question has 10,000 names.
long_memories_and_a_long_question() {
  awk 'BEGIN {
    printf "Dippy: hum\neverybody: after "
    for (i = 1; i <= 2000; i++) printf "somebody leaves the stove and everybody has left the sink and "
    printf "beat 1, when you hear a hum, knock\ndrill\ninquiry\nask "
    for (i = 1; i <= 10000; i++) printf "Meg, "
    print "and Dippy about beat 3"
  }' | play
  expect_text 'Dippy hummed on beat 1, but'
  expect_text 'Dippy, on beat 3:'
}

# In job 2 the dark hides thousands of cues, and in job 3 the cat ignores the eggs' din.
hidden_cues_and_ignored_sounds() {
  awk 'BEGIN {
    for (job = 2; job <= 3; job++) {
      printf "job %d\nScotch: after beat 4, go to the counter. go down unless ", job
      for (i = 1; i <= 2000; i++) printf "you see the cat and "
      printf "beat 1\neverybody: "
      for (i = 1; i <= 2000; i++) printf "hum unless Meg is here. "
      printf "knock until "
      for (i = 1; i <= 2000; i++) printf "the cat leaves the bowl and "
      print "beat 99\ndrill\ninquiry\nask everybody"
    }
  }' | play
  expect_text 'The cat was close by'
  expect_text 'The cat ignores'
}

# Thousands of cues are about the kitchen's noises, and one of 10,000 words is refused.
many_noises() {
  awk 'BEGIN {
    printf "everybody: "
    for (i = 1; i <= 2000; i++) printf "hum unless the kettle and Meg whistle. when the pipes knock, knock. "
    printf "\namend Meg 2: wait until "
    for (i = 1; i <= 10000; i++) printf "you hear the pipes and you see Dippy and the fridge hums and "
    printf "beat 1\nMeg: when the kettle "
    for (i = 1; i <= 10000; i++) printf "really "
    print "boils, hum\ndrill chilly\ninquiry\nask everybody"
  }' | play
  unwrap
  expect_text 'The only cue about the kettle is "the kettle whistles".'
  expect_text "The pipes knocked on beat 24, but the fridge didn't hum then."
  expect_text 'The fridge never hummed in this drill.'
}

# A standoff over "somebody" has a wait that changes on every beat, and three lines of 10,000
# orders are each refused at their very end.
a_changing_standoff_and_late_refusals() {
  awk 'BEGIN {
    printf "Dippy: go to the sink. "
    for (i = 1; i <= 10000; i++) printf "wait until beat %d and Meg is in the carton. ", i
    printf "\ninsert Dippy 2: after "
    for (i = 1; i <= 10000; i++) printf "beat %d and ", i
    printf "Meg hums, knock\nMeg: when "
    for (i = 1; i <= 10000; i++) printf "somebody is by the sink and somebody is not on the mat and "
    print "beat 1, hum"
    split("knock unless Meg hums/knock when Meg hums for 3 beats/when Meg hums, knock after 3 beats", ends, "/")
    for (end = 1; end <= 3; end++) {
      printf "Pickle: "
      for (i = 1; i <= 10000; i++) printf "hum and "
      print ends[end]
    }
    print "orders Pickle\ndrill\ninquiry\nask everybody"
  }' | play
  unwrap
  expect_text 'Which action is that "unless" for?'
  expect_text "A cue can't have a length."
  expect_text 'Counting from when?'
  expect_text 'Pickle has no orders.'
  expect_text 'Meg and Dippy, from beat 3 to 40.'
  expect_text 'From beat 40, Dippy (order 2) was waiting'
}

many_orders_and_cues
long_memories_and_a_long_question
hidden_cues_and_ignored_sounds
many_noises
a_changing_standoff_and_late_refusals
