import ./parser

// Returns the cue as Meg's order has it, as she quotes it, awaits it and testifies to it, and as
// the inquiry finds it.
fn tellings(words: Str) -> Text {
  cue = parser.parse("wait until {words}")[0].until[0]
  awaited = as_awaited(cue, :meg)
  [
    as_ordered(cue),
    as_ordered(cue, :meg),
    "{awaited.subject()} to {awaited.predicate()}",
    as_testified(cue, :meg),
    as_found(cue, [:egg(:dippy), :mimic]),
  ].join(" / ")
}

test "most cues differ from one telling to another only in their verb and their person" {
  told = each(
    "Dippy hums / Dippy hums / Dippy to hum / Dippy hummed / Dippy hummed",
    "Meg has left the mat / I have left the mat / me to leave the mat / I had left the mat / Meg had left the mat",
    "Meg is not on the mat / I am not on the mat / me to not be on the mat / I was not on the mat / Meg was not on the mat",
    "Meg is here / I am here / me to be here / I was here / Meg was here",
    "the pipes knock / the pipes knock / the pipes to knock / the pipes knocked / the pipes knocked",
    "1 beat has passed / 1 beat has passed / 1 beat to pass / 1 beat had passed / 1 beat had passed",
  )

  expect tellings(told.cut_text(" / ").0) == told
}

test "a few cues are meant to have other words in some tellings" {
  told = each(
    "the cat is asleep / the cat is asleep / the cat to fall asleep / the cat was asleep / the cat was in the basket",
    "the cat is awake / the cat is awake / the cat to be awake / the cat was not in the basket / the cat was not in the basket",
    "you hear a hum / I hear a hum / somebody to hum / I had heard a hum / Dippy and the fridge hummed",
    "somebody hums / somebody hums / somebody to hum / I had heard a hum / somebody hummed",
    "Dippy is here / Dippy is here / Dippy to be here / Dippy was with me / Dippy was here",
    "Dippy is in sight / Dippy is in sight / Dippy to be in sight / Dippy was in sight / Dippy was close by",
  )

  expect tellings(told.cut_text(" / ").0) == told
}
