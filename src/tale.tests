import ./briefing { written_plan }
import ./evening { Evening }
import ./plans { Sketches, flat, rehearse, sketched }

fn tale_text(drill: Drill) -> Text { flat(tell(drill).join(" ")) }
fn roll_call_text(drill: Drill) -> Text { flat(roll_call(drill).join(" ")) }

test "a mistaken whistle is told, and the tale stops when the eggs do" {
  drill = rehearse("""
    Meg: go to the counter. When Florence whistles, go down
    Florence: go to the stove, then wait 30 beats
    """)
  expect tell(drill).join("\n") == """
      1  Florence rolls to the stove. Meg rolls to the counter.
      3  The cat pads to the floor.
      5  The kettle, which nobody has briefed, whistles.
      6  Meg hears a whistle, and takes it for Florence's. It was the kettle. Meg
         steps smartly off the counter. Nobody has the towel. Meg hits the
         cushion, and is benched.
    """
}

test "a standoff is told when it forms, and when it breaks" {
  told = tale_text(rehearse("""
    Meg: go to the sink. When Dippy whistles, knock
    Dippy: when Meg knocks, whistle
    """))
  expect told.contains(
    "STANDOFF: Meg and Dippy. Meg is waiting for Dippy to whistle. Dippy is waiting for Meg to knock."
  )
  expect told.contains("The standoff is over for Meg and Dippy.")
}

test "an order that's skipped, held back or impossible is told once" {
  told = tale_text(rehearse("""
    Meg: hum unless Dippy is here. When Dippy is here, knock, unless Pickle is here
    Pickle: when Meg knocks, go to the sink
    Scotch: jump down. Go to the sink
    """))
  expect told.count("Meg thinks better of order 1.") == 1
  expect told.count("Meg has the cue for order 2, but holds back.") == 1
  expect told.contains("Meg is held back by \"unless Pickle is here\".")
  expect told.count("So much for order 2.") == 1
}

test "every ring of eggs is told with all of its members" {
  size = each(1..=6)
  stride = each(1, size - 1)  // Each egg waits for the next, or each for the one before.
  ring = Egg.all[..size]
  lines = ring.map(egg => "{egg.name}: when {ring[(Int(egg) + stride) % size].name} hums, hum")
  expect tale_text(rehearse(lines.join("\n"))).starts_with("1 STANDOFF: {names(ring)}.")
}

test "the tale names every circle, and the roll call every egg once" (
  sketches: Sketches,
  job: Job,
  evening: Evening,
  occasion: Occasion,
) {
  drill = Drill.run(sketched(sketches), job, evening, occasion)
  told = tale_text(drill)
  for standoff in inquiry.standoffs(drill) {
    expect told.contains("STANDOFF: {names(standoff.members)}.")
  }

  roll = roll_call_text(drill)
  expect Egg.all.all(egg => roll.count(egg.title) == 1)
  expect occasion == :real_night or not roll.contains("Lost")
}

test "the same fall benches an egg in rehearsal, and loses it on the night" {
  plan = written_plan("Meg: go down\nScotch: after beat 13, go to the mat")
  inside = "Still inside: Benedict (carton), Florence (carton), Scotch (mat), Pickle (carton) and "
    + "Dippy (carton)."
  expect roll_call_text(Drill.run(plan, :breakout, :ordinary, :rehearsal))
    == "{inside} Benched: Meg (fell)."
  expect roll_call_text(Drill.run(plan, :breakout, :ordinary, :real_night))
    == "{inside} Lost: Meg (fell)."
}

test "the tale says what drew the cat, and follows it back to its post" {
  lines = "Florence: go to the stove. hum. whistle. wait until beat 12 is over"
  expect tell(rehearse(lines, job: :decoy)).join("\n") == """
      1  Florence rolls to the stove.
      2  Florence hums, as if it meant nothing.
      3  Florence whistles, like a professional. Florence's whistle draws the cat.
      4  The cat strolls to the bowl.
      5  The kettle, which nobody has briefed, whistles. The cat turns round twice
         in its basket, and sleeps. The cat ignores the kettle's whistle. It has
         heard that one before.
      7  The cat wakes, and pads to the bowl.
      8  The cat drifts to the floor.
    """
  expect tale_text(rehearse(lines, :restless, :decoy)).contains(
    "4 The fridge shudders, and hums. The cat strolls to the bowl. The fridge's hum draws"
  )
  expect tale_text(rehearse(lines, :chilly, :decoy)).contains("The knock is used up too.")
  expect tale_text(rehearse("Meg: wait 9 beats", :chilly, :decoy))
    .contains("The pipes' knock draws the cat.")
}

test "only the first sound of each kind that the cat ignores is remarked on" {
  lines = """
    Meg: go to the sink. knock
    Florence: go to the stove. wait until beat 2 is over. whistle
    Pickle: go to the sink. after beat 9 is over, knock. hum. knock. whistle. hum for 3 beats
    """
  told = tell(rehearse(lines, job: :decoy)).map(line => flat(line))
  remarks = told.filter_map(line => {
    (start, rest) = line.cut_text(" The cat ignores ")
    "{start.cut(' ').0} {(try rest).cut('.').0}"
  })

  expect remarks == ["5 the kettle's whistle", "10 Pickle's knock", "14 Pickle's hum"]
}

test "the cook doesn't turn on lights that are on already" {
  plan = written_plan("Meg: wait until Dippy hums")
  job = each(Job.all)
  told = whole(Drill.run(plan, job, :ordinary, :real_night), "")
  expect told.contains("It's the cook.") and told.contains("The light goes on.") == (job != :decoy)
}

test "the tale says whose signal goes on, when two begin together" {
  (lines, told) = each(
    (
      "Meg: hum until Dippy hums\nDippy: hum until Meg knocks",
      "1 Meg hums, a shade flat. Dippy hums, over and over.",
    ),
    ("Meg: hum for 20 beats\nDippy: hum", "1 Dippy hums, a shade flat. Meg hums, over and over."),
    ("Meg and Dippy: hum for 2 beats", "1 Meg and Dippy hum, over and over."),
    ("Meg and Dippy: hum", "1 Meg and Dippy hum, a shade flat."),
  )

  expect tale_text(rehearse(lines)) == told
}

// Whether the line of the tale has a sentence in which the egg gives the signal, and if so whether
// it's said to go on.
fn is_said_to_go_on(line: Str, egg: Egg, signal: Signal) -> Bool? {
  sentence = try line.split_text(". ").first_where(sentence => {
    (opening, _) = sentence.replace(", ", " ").cut_text(" {signal.name}")
    words = opening.words().list()
    words.has(egg.title)
      and words.all(word => word == "and" or Egg.all.any(each => each.title == word))
  })

  sentence.contains("over and over")
}

test "each signal is told as it begins, and as going on just if that egg's does" (
  sketches: Sketches,
  job: Job,
  evening: Evening,
) {
  drill = Drill.run(sketched(sketches), job, evening, :rehearsal)
  lines = tell(drill).map(line => flat(line))
  for beat in 1..drill.frames.size {
    line = lines.filter_map(each => each.strip_prefix("{beat} ")).first() else ""
    for egg in Egg.all {
      for signal in Signal.all {
        is_given = drill.frames.map(frame => frame.scene.figure(egg).deed == :signal(signal))
        begins = is_given[beat] and not is_given[beat - 1]
        expect is_said_to_go_on(line, egg, signal)
          == if begins { some(is_given.get(beat + 1) == true) } else { none }
      }
    }
  }
}
