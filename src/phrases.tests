import ./parser

// Reads a wait back with the parser, which shares no wording with `waiting`.
fn read_back(phrase: Str) -> Set<Cue> {
  var cues = Set<Cue>()
  for group in phrase.trim_prefix("waiting for ").split_text(", and for ") {
    (subjects, some(what)) = group.cut_text(" to ") else panic("a wait says what for")
    for who in subjects.replace(" and ", ", ").split_text(", ") {
      cue: Text = match what {
        "pass" => "{who} have passed"
        "be over" => "{who} is over"
        "fall asleep" => "{who} is asleep"
        else => "{who} to {what.replace("not be", "be not")}"
      }

      cues.extend(parser.parse("wait for {cue}")[0].until)
    }
  }

  cues
}

test "a wait is worded with each of its cues, and no other" (first: Cue, others: List<Cue>) {
  cues = others + [first]

  // No order can have these.
  if cues.any(cue => cue is :about(:cat, :signals(_) | :holds(_))) { return }

  // A wait is "to leave" however the order put it, and one for a sound is for somebody to make it.
  meant = cues.map(cue => match cue {
    :about(who, :left(:has_left(place))) => Cue.about(who, :left(:leaves(place)))
    :hears(signal) => Cue.about(:anybody, :signals(signal))
    else => cue
  })

  expect read_back(waiting(Wait { cues })) == Set.of(meant)
}
