import ./job { Job }
import ./evening { Evening }
import ./kitchen { Place, Signal }
import ./mind { Turn }
import ./orders { Action, Doing, Order }
import ./pages
import ./parser
import ./plans { Sketches, breakout_orders, flat, rehearse, sketched }
import ./scene { Scene }
import ./senses { look }

// Where an egg stands, and how long it waits before each thing that it does.
type Timing { post: u8, pauses: [u8; 3] }

fn Timing.orders(self, deeds: [Str]) -> Text {
  steps = List.filled_by(deeds.size, at => "wait {@pauses[at] % 4 + 1} beats. {deeds[at]}")
  "go to the {Place.all[Int(@post % 4)].name}. {steps.join(". ")}"
}

// ---- The whole report ----

test "the report on the napkin's plan" {
  expect report(rehearse(pages.napkin(:breakout))) == """
    THE INQUIRY FINDS
    Mistaken signals
      - Dippy took the whistle on beat 5 for Florence's. It was the kettle, out of
        sight.
    Standoffs
      - Benedict, Scotch and Meg, from beat 2 to 40. Benedict (order 2) was
        waiting for Meg to be here. Scotch (order 2) was waiting for Benedict to
        knock. Meg (order 1) was waiting for Scotch to hold the towel.
    Mishaps
      - On beat 6, Dippy went down while nobody was holding the towel. That was
        order 2.
    Left behind
      - Benedict (order 2) was waiting for Meg to be here.
      - Florence (order 4) was waiting for Pickle to be on the floor.
      - Scotch (order 2) was waiting for Benedict to knock.
      - Meg (order 1) was waiting for Scotch to hold the towel.
      - Pickle (order 2) was waiting for Benedict to be on the floor.
    """
}

test "a clean run leaves nobody to blame" {
  expect report(rehearse(breakout_orders)).contains("Nobody to blame.")
}

test "one beat can be reconstructed" {
  told = flat(reconstruction(rehearse(pages.napkin(:breakout)), 7))
  expect told.contains("- In the carton, Meg (order 1) was waiting for Scotch to hold the towel.")
  expect told.ends_with(
    "- Dippy was out of the running. - The cat was on the floor. "
      + "- In a standoff: Benedict, Scotch and Meg."
  )
}

test "the report names every circle, and accounts for every egg that didn't get out" (
  sketches: Sketches,
  job: Job,
  evening: Evening,
) {
  drill = Drill.run(sketched(sketches), job, evening, :rehearsal)
  told = flat(report(drill))
  for beat in 1..drill.frames.size {
    for members in inquiry.circles_on(drill, beat) {
      expect told.contains("- {names(members)}, from beat")
        or told.contains("- {names(members)}, on")
      expect flat(reconstruction(drill, beat)).contains("In a standoff: {names(members)}.")
    }
  }

  for egg in Egg.all {
    entries = [mishap(drill, egg), straggler(drill, egg)].count(entry => entry is not none)
    expect entries == if drill.last_scene().is_free(egg) { 0 } else { 1 }
  }
}

// ---- Mistaken signals ----

test "a sound that an egg was listening for is a mistake only if it couldn't see what made it" {
  pipes = report(rehearse("Meg: go to the counter. when you hear a knock, hum", :chilly))
  expect flat(pipes).contains("Meg took the knock on beat 3 for a signal. It was the pipes,")
  expect not report(rehearse("Meg: when you hear a whistle, hum")).contains("Mistaken")
}

test "a noise that really came is no mistake, in sight or not, even if an egg joins in" {
  (lines, evening) = each(
    ("Meg: when the kettle whistles, hum", Evening.ordinary),
    ("Meg: go to the counter. when the pipes knock, go to the carton", Evening.chilly),
    (
      "Meg: go to the sink. when the kettle whistles, hum\nDippy: after beat 4, whistle",
      Evening.ordinary,
    ),
  )

  told = report(rehearse(lines, evening, each(Job.all)))
  expect not told.contains("Mistaken") and not told.contains("waiting")
}

test "an egg that's taken for the pipes is a mistaken signal, even if they knock out of earshot" {
  lines = "Meg: go to the sink. when the pipes knock, hum\nDippy: after beat 2, knock"
  expect flat(report(rehearse(lines, each(Evening.all))))
    .contains("Meg took the knock on beat 3 for the pipes'. It was Dippy, out of sight.")
}

// ---- Standoffs ----

test "the report says when a member's wait changed during a standoff, and to what" {
  drill = rehearse("""
    Meg: go to the sink. wait until Dippy whistles. when Dippy knocks, hum
    Dippy: go to the stove. when Meg hums, whistle
    """)
  expect flat(report(drill)).contains(
    "Standoffs - Meg and Dippy, from beat 3 to 40. Meg (order 2) was waiting for Dippy to whistle. "
      + "Dippy (order 2) was waiting for Meg to hum. "
      + "From beat 6, Meg (order 3) was waiting for Dippy to knock. Left behind"
  )
}

test "a wait can change within one order, in its cues or in whom somebody stands for" {
  (megs_order, change) = each(
    (
      "when Dippy knocks and beat 4 is over",
      "From beat 5, Meg (order 1) was waiting for Dippy to knock.",
    ),
    (
      "when somebody knocks and Dippy hums",
      "From beat 7, Meg (order 1) was waiting for Dippy to hum, and for somebody to knock, which meant Dippy.",
    ),
  )

  drill = rehearse("""
    Meg: {megs_order}, hum
    Dippy: when Meg hums, knock
    Pickle: wait 4 beats. knock
    """)
  expect flat(report(drill)).contains(change)
}

// Reads a printed standoff back, as the member's waits and the beat from which each is said to
// hold.
fn waits_told(printed: Str, from: Int, egg: Egg) -> List<(Int, Text)> {
  printed.trim_suffix(".").split_text(". ").filter_map(sentence => {
    if sentence.starts_with("{egg.title} (") { return (from, Text(sentence)) }
    (beat, rest) = (try sentence.strip_prefix("From beat ")).cut_text(", ")
    wait = try rest
    if wait.starts_with("{egg.title} (") { (try beat.to_int(), Text(wait)) } else { none }
  })
}

test "what a standoff says of each wait is what the reconstruction of each of its beats says" (
  sketches: Sketches,
  job: Job,
  evening: Evening,
) {
  drill = Drill.run(sketched(sketches), job, evening, :rehearsal)
  scenes = List.filled_by(drill.frames.size, beat => flat(reconstruction(drill, beat)))
  for standoff in inquiry.standoffs(drill) {
    printed = circle(drill, standoff)
    for egg in standoff.members {
      waits = waits_told(printed, standoff.from, egg)
      expect waits.all(((from, _)) => standoff.from <= from <= standoff.to)
      expect every at in 1..waits.size {
        waits[at - 1].0 < waits[at].0 and waits[at - 1].1 != waits[at].1
      }

      for beat in standoff.from..=standoff.to {
        (_, wait) = waits.last_where(((from, _)) => from <= beat) else panic("{printed}")
        expect scenes[beat].contains(", {wait}. - ")
      }
    }
  }
}

// ---- Whom "somebody" stood for ----

test "the report says whom somebody stood for, and adds no other egg" {
  (lines, finding) = each(
    (
      "Meg: when Dippy hums and somebody knocks, hum",
      "somebody to knock, which nobody else was going to do.",
    ),
    (
      "Meg: when Dippy hums and somebody knocks, hum\nPickle: when Scotch hums, knock",
      "somebody to knock, which meant Pickle.",
    ),
    (
      "Meg: when somebody knocks and Dippy hums, hum\nDippy: wait 9 beats. Hum",
      "for Dippy to hum, and for somebody to knock, which nobody else was going to do.",
    ),
    (
      "Meg: when somebody knocks and somebody hums, hum\nPickle: wait 9 beats. Knock",
      "to knock, which meant Pickle, and for somebody to hum, which nobody else was going to do.",
    ),
    (
      "Meg: when beat 5 is over, hum unless somebody is on the stove\nPickle: go to the stove",
      "\"unless somebody is on the stove\", which meant Pickle.",
    ),
    (
      "Meg: go to the sink. When beat 5 is over, hum unless you hear a whistle",
      "held back by \"unless you hear a whistle\".",
    ),
    (
      "Meg: go to the sink. When beat 5 is over, hum unless somebody whistles",
      "held back by \"unless somebody whistles\".",
    ),
    (
      "Meg: when you hear a knock, hum\nPickle: when Scotch hums, knock",
      "somebody to knock, which meant Pickle.",
    ),
  )

  expect flat(reconstruction(rehearse(lines), 6)).contains(finding)
}

test "whom somebody stood for is said of each such cue, and of no other" (
  sketches: Sketches,
  cues: List<Cue>,
  signal: Signal,
) {
  drill = Drill.run(sketched(sketches), :breakout, :ordinary, :rehearsal)
  wait = Wait { cues: [Cue.about(:anybody, :signals(signal))] + cues }
  told = was_waiting(drill, 1, :meg, wait)
  unnamed = wait.cues.filter(cue => cue is :about(:anybody, _) | :hears(_))
  expect 1 <= told.count(", which ") <= unnamed.size
  for cue in unnamed {
    alone = was_waiting(drill, 1, :meg, Wait { cues: [cue] })
    (_, some(finding)) = alone.cut_text("was waiting ") else panic("a wait says what for")
    expect told.contains(finding) or told.contains("{finding.trim_suffix(".")}, and for ")
  }
}

test "an egg that's standing unseen where somebody is wanted is that somebody" {
  (job, place, from) = each((Job.breakout, Place.sink, 3), (Job.lights_out, Place.counter, 2))
  lines = """
    Meg: when somebody is {place.phrase()}, go to the {place.name}
    Dippy: go to the {place.name}
    """
  stuck = flat(report(rehearse("{lines}. when Meg is here, hum", job: job)))
  expect stuck.contains("Standoffs - Meg and Dippy, from beat {from} to 40.")

  idle = flat(report(rehearse(lines, job: job)))
  expect not idle.contains("Standoffs")
  for told in [stuck, idle] {
    expect told.contains("somebody to be {place.phrase()}, which meant Dippy.")
    expect not told.contains("nobody else")
  }
}

test "somebody is already not on the stove, even if the egg that's waiting can't tell" {
  told = flat(report(rehearse("Meg: go to the sink. when somebody is not on the stove, hum")))
  expect told.contains("Meg (order 2) was waiting for somebody to not be on the stove.")
}

// The other eggs wander, while Meg stays at her post and waits for somebody.
fn vigil(sketches: Sketches, post: u8, doing: Doing, job: Job) -> Drill {
  var plan = sketched(sketches)
  errand = Order { action: :go(Place.all[Int(post % 4)]) }
  plan.splice(:meg, 0, 4, [
    errand,
    Order { action: :signal(:hum), when: [:about(:anybody, doing)] },
  ])
  Drill.run(plan, job, :ordinary, :rehearsal)
}

test "the inquiry never says that nobody will be where an egg is, or where one gets to" (
  sketches: Sketches,
  post: u8,
  place: Place,
  job: Job,
) {
  for doing in [Doing.at(:carton), Doing.at(place), Doing.not_at(place)] {
    drill = vigil(sketches, post, doing, job)
    for beat in 1..drill.frames.size {
      wait = drill.frames[beat].turn(:meg).wait else continue
      if not was_waiting(drill, beat, :meg, wait).contains("nobody else") { continue }
      for later in drill.frames[beat - 1..] {
        for egg in Egg.meg.others().filter(egg => later.scene.is_in_play(egg)) {
          there = later.scene.figure(egg).place
          expect if doing is :at(wanted) { there != wanted } else { there == place }
        }
      }
    }
  }
}

test "an egg that waits for Meg where she wants somebody is in a standoff with her" (
  sketches: Sketches,
  post: u8,
  job: Job,
) {
  for place in Place.all.filter(place => place.is_high) {
    drill = vigil(sketches, post, :at(place), job)
    for beat in 1..drill.frames.size {
      if drill.frames[beat].turn(:meg).wait is none { continue }
      before = drill.frames[beat - 1].scene
      for egg in Egg.meg.others().filter(egg => before.figure(egg).place == place) {
        if not inquiry.awaited(drill, beat, egg).has(:meg) { continue }
        expect inquiry.circles_on(drill, beat)
          .any(members => members.has(:meg) and members.has(egg))
      }
    }
  }
}

// ---- The dark ----

test "the report says when it was the dark that hid a cue" {
  (lines, finding) = each(
    (
      "Scotch: after beat 15 is over, go down\nMeg: go to the counter. when Scotch is on the floor, hum",
      "Scotch was on the floor on beat 30",
    ),
    ("Dippy: hold the towel for 2 beats\nMeg: when the towel is held, hum", "the towel on beat 3"),
    ("Meg: go to the counter. When you see the cat, hum", "The cat was close by on beat 33"),
    ("Meg: go to the counter. When the cat is not on the floor, hum", "the floor on beat 39"),
    ("Meg: go to the counter. When the cat leaves the floor, hum", "left the floor by beat 34"),
    (
      // She did see him on beat 1, before she was ready.
      "Dippy: go to the counter\nMeg: go to the sink. When Dippy is on the counter, hum",
      "Dippy was on the counter on beat 39",
    ),
    (
      // She was too far off when the cat came back.
      "Meg: go to the counter. Wait 5 beats. Go to the stove. After the cat is on the floor, hum",
      "The cat was on the floor on beat 6",
    ),
  )

  expect flat(report(rehearse(lines, job: :lights_out)))
    .contains("{finding}, but it was too dark for Meg to see it.")
}

test "the report says what the dark hid from an egg that came to grief" {
  (lines, finding) = each(
    ("after beat 4, go down unless the cat is on the floor", ""),
    ("after beat 4, go to the counter. Go down unless the cat is on the floor", "floor on beat 5"),
    ("after beat 4, go down until you see the cat", "close by on beat 5"),
    ("after beat 13, go to the mat. Wait until the cat is on the floor", "floor on beat 33"),
    ("after beat 4, go to the counter. Go down unless you see the cat and Meg hums", ""),
  )

  told = mishap(rehearse("Scotch: {lines}", job: :lights_out), :scotch) else panic("he is caught")
  if finding.is_empty() {
    expect not told.contains("dark")
  } else {
    expect told.ends_with("{finding}, but it was too dark for Scotch to see it.")
  }
}

test "a cue is put down to the dark just if it came next door, and otherwise to the distance" (
  timings: [Timing; 2],
  place: Place,
  evening: Evening,
) {
  lines = """
    Scotch: {timings[0].orders(["go to the sink", "go to the stove", "go to the basket"])}
    Meg: {timings[1].orders(["after Scotch is {place.phrase()}, hum"])}
    """
  drill = rehearse(lines, evening, :lights_out)
  if drill.frames[drill.frames.size - 1].turn(:meg).wait is none { return }
  visits = drill.frames[..last_beat]
    .map(frame => frame.scene)
    .filter(scene => scene.is_present(:scotch) and scene.figure(:scotch).place == place)
  told = explanation(drill, :meg, :about(:egg(:scotch), :at(place))) else ""
  opening = "Scotch was {place.phrase()} on beat"
  if visits.last_where(scene => scene.figure(:meg).place.distance(place) <= 1) is some(near) {
    expect told == "{opening} {near.beat}, but it was too dark for Meg to see it."
  } else if visits.last() is some(far) {
    expect told == "{opening} {far.beat}, but Meg was too far off to see it."
  } else {
    expect not told.contains(opening)
  }
}

// ---- The decoyed cat ----

test "the report says why the decoyed cat was where it caught an egg" {
  decoys = """
    Florence: go to the stove. whistle
    Meg: go to the sink. after beat 7 is over, knock. wait until beat 15 is over
    """
  (lines, caught, finding) = each(
    (
      "{decoys}\nScotch: after beat 1 is over, go to the mat",
      "On beat 9",
      "Meg's knock on beat 8 had drawn the cat.",
    ),
    (
      "{decoys}\nScotch: after beat 1 is over, go to the floor",
      "On beat 7",
      "The cat was on its way back.",
    ),
    ("{decoys}\nScotch: after beat 6, go down", "On beat 8", "The cat was at its post."),
    ("{decoys}\nScotch: after beat 1, go to the bowl", "On beat 6", "The cat was on its way back."),
    (
      "{decoys}\nScotch: after beat 1, go to the basket",
      "On beat 5",
      "Florence's whistle on beat 2 had drawn the cat.",
    ),
    (
      "Scotch: after beat 4, go to the basket",
      "On beat 8",
      "The kettle's whistle on beat 5 had drawn the cat.",
    ),
    (
      "Scotch: go to the counter. Hum. Go down",
      "On beat 3",
      "Scotch's hum on beat 2 had drawn the cat.",
    ),
  )

  told = mishap(rehearse(lines, job: :decoy), :scotch) else panic("he is caught")
  expect told.starts_with("{caught}, Scotch was caught") and told.ends_with(finding)
}

// ---- Why a cue came to nothing ----

test "the report says why a wait never ended" {
  (lines, finding) = each(
    (
      "Dippy: hum\nMeg: wait 3 beats. When Dippy hums, knock",
      "Dippy hummed on beat 1, when Meg wasn't ready for it.",
    ),
    (
      "Dippy: go to the stove. Wait 5 beats. Hum\nMeg: go to the sink. When Dippy hums, knock",
      "Dippy hummed on beat 7, but Meg was too far off to hear it.",
    ),
    ("Meg: when the cat is asleep, hum", "on beat 29, but Meg was too far off to see it."),
    (
      "Meg: when the cat wakes up, hum",
      "the cat to wake up. The cat had woken up by beat 30, but Meg was too far off to see it.",
    ),
    (
      "Dippy: go to the stove. Go to the carton\nMeg: wait 3 beats. When Dippy leaves the carton, hum",
      "Dippy had left the carton by beat 1, when Meg wasn't ready for it.",
    ),
    (
      "Meg: wait 9 beats. When you hear a whistle, hum",
      "The kettle whistled on beat 5, when Meg wasn't ready for it.",
    ),
    (
      "Dippy: go to the stove. Wait 5 beats. Hum\nMeg: go to the sink. When you hear a hum, knock",
      "Dippy hummed on beat 7, but Meg was too far off to hear it.",
    ),
    ("Dippy: go down\nMeg: when Dippy hums, knock", "Dippy was out of the running."),
    (
      "Scotch: after beat 13, escape",
      "somebody to hold the flap, which nobody else was going to do.",
    ),
    ("Meg: hum", "Meg ran out of orders in the carton."),
    ("Meg: after beat 39, go to the sink", "Meg ran out of time on the counter."),
    (
      "Dippy: after beat 38, hum\nMeg: when Dippy hums, wait until Dippy hums. Knock",
      "Meg ran out of time in the carton.",
    ),
  )

  expect flat(report(rehearse(lines))).contains(finding)
}

test "the report says when a noise last came and why it was missed, or that it never came" {
  (lines, evening, finding): (Str, Evening, Str) = each(
    (
      "Pickle: go to the sink. when the pipes knock, go to the carton",
      :chilly,
      "The pipes knocked on beat 24, but Pickle was too far off to hear it.",
    ),
    (
      // She did hear them on beat 3, before she was ready.
      "Meg: wait 5 beats. go to the sink. when the pipes knock, hum",
      :chilly,
      "The pipes knocked on beat 24, but Meg was too far off to hear it.",
    ),
    (
      "Meg: wait until beat 8 is over. when the fridge hums, go to the stove",
      :restless,
      "The fridge hummed on beat 4, when Meg wasn't ready for it.",
    ),
    (
      "Meg: when the kettle whistles, knock until the kettle whistles",
      :ordinary,
      "The kettle whistled on beat 5, when Meg wasn't ready for it.",
    ),
    (
      "Meg: when the kettle whistles, hum unless Dippy is here",
      :ordinary,
      "The kettle whistled on beat 5, but Meg was held back by \"unless Dippy is here\".",
    ),
    (
      "Meg: when the kettle whistles and the fridge hums, knock",
      :restless,
      "The kettle whistled on beat 15, but the fridge didn't hum then. "
        + "The fridge hummed on beat 4, but the kettle didn't whistle then.",
    ),
    (
      // They do knock on beat 3, out of earshot.
      "Meg: go to the sink. when Dippy whistles and the pipes knock, hum\nDippy: after beat 2, whistle",
      :chilly,
      "Dippy whistled on beat 3, but Meg was still waiting for the pipes to knock.",
    ),
    (
      "Meg: when the pipes knock, hum\nDippy: when Meg hums, go to the stove",
      :ordinary,
      "Meg (order 1) was waiting for the pipes to knock. The pipes never knocked in this drill.",
    ),
    (
      "Meg: go to the sink. wait 3 beats. when the pipes knock, hum\nDippy: after beat 2, knock",
      :ordinary,
      "The pipes never knocked in this drill.",
    ),
  )

  expect flat(report(rehearse(lines, evening, each(Job.all)))).contains(finding)
}

test "the report tells of the last time that an egg's signal came, heard or not" {
  (cue, maker) = each(("Meg hums", "Meg"), ("somebody hums", "Somebody"), ("you hear a hum", "Meg"))
  (orders, finding) = each(
    ("go to the sink. hum", "beat 8, but Dippy was too far off to hear it."),
    ("go to the sink", "beat 1, when Dippy wasn't ready for it."),
    ("go to the sink. hum for 99 beats", "beat 40, but Dippy was too far off to hear it."),
    ("wait until beat 39 is over. hum", "beat 40, too late for Dippy to act on it."),
  )

  lines = """
    Meg: hum. after beat 5 is over, {orders}
    Dippy: go to the stove. wait until beat 3 is over. when {cue}, knock
    """
  expect flat(report(rehearse(lines, job: each(Job.all)))).contains("{maker} hummed on {finding}")
}

test "a cue that an egg was ready for is blamed on what really stopped it" {
  both = "Dippy: hum\nPickle: wait for 2 beats, then knock"
  (lines, finding) = each(
    (
      "Meg: when Dippy hums and Pickle knocks, whistle\n{both}",
      "Dippy hummed on beat 1, but Pickle didn't knock then. "
        + "Pickle knocked on beat 3, but Dippy didn't hum then.",
    ),
    (
      "Meg: whistle until Dippy hums and Pickle knocks\n{both}",
      "Dippy hummed on beat 1, but Pickle didn't knock then.",
    ),
    (
      "Meg: after Pickle knocks, when Dippy hums, whistle\n{both}",
      "Dippy hummed on beat 1, but Meg was still waiting for Pickle to knock.",
    ),
    (
      "Meg: when Dippy hums, knock unless Pickle is here\nDippy: hum",
      "Dippy hummed on beat 1, but Meg was held back by \"unless Pickle is here\".",
    ),
    (
      // Pickle does hum on beat 3, out of earshot.
      "Meg: go to the sink. When Dippy knocks and Pickle hums, whistle\n"
        + "Dippy: wait 2 beats. Knock\nPickle: go to the stove. Wait 1 beat. Hum",
      "Dippy knocked on beat 3, but Meg was still waiting for Pickle to hum.",
    ),
  )

  told = flat(report(rehearse(lines)))
  expect told.contains(finding)
  expect not told.contains("wasn't ready")
}

// The cat leaves nobody waiting on the mat at the end, unless they came back in late.
test "an egg that the flap shut on isn't said to have been unready" {
  lines = """
    Dippy: hold the towel for 30 beats
    Scotch: after beat 8, hold the flap until Meg holds the flap. Escape
    Scotch: after beat 33, hold the flap for 2 beats
    Meg: after beat 9, escape. Hold the flap until Scotch is out. Go to the mat. Escape
    """
  expect flat(report(rehearse(lines, :chilly)))
    .contains("holding the flap on beat 35, but it swung shut before Meg was through.")
}

test "an egg wasn't ready for a cue that came before it was listening" {
  order = each(
    "wait for 3 beats. when Dippy hums, knock",
    "when beat 3 is over, knock until Dippy hums",
    "when Dippy hums, knock until Dippy hums and Pickle knocks",
    "go to the stove. Hold the towel until Dippy hums",
  )

  expect flat(report(rehearse("Dippy: hum\nMeg: {order}")))
    .contains("Dippy hummed on beat 1, when Meg wasn't ready for it.")
}

// ---- Why a cue came to nothing, checked against a model ----

test "each reason why a signal or a sight came to nothing is true, and names just what stopped the egg" (
  watch: Watch,
) {
  for drill in watch.drills(signals + sights) { check_causes(drill, signals) }
}

test "each reason why a noise or a sight came to nothing is true, and tells of the last such noise" (
  watch: Watch,
) {
  for drill in watch.drills(noises + sights) { check_causes(drill, noises) }
}

// Meg watches for `sights`, and listens for either `signals` or `noises`, which are then the
// `sound_cues`. No two of her cues are worded alike, so a reason can be searched for each.
const signals: List<Cue> = [
  :about(:egg(:dippy), :signals(:hum)),
  :about(:egg(:pickle), :signals(:knock)),
  :hears(:whistle),
]

const noises: List<Cue> = [:noise(:hum), :noise(:knock), :noise(:whistle)]

const sights: List<Cue> = [
  :about(:egg(:florence), :at(:counter)),
  :about(:egg(:florence), :left(:leaves(:carton))),
  :about(:cat, :at(:floor)),
  :beat_over(6),
]

// When and where the other eggs give their cues, and which cues are in each of Meg's clauses.
type Watch { timings: [Timing; 4], picks: [[u8; 2]; 4], job: Job, evening: Evening }

// Returns a drill for each of several orders for Meg that are made of these cues.
fn Watch.drills(self, cues: [Cue]) -> List<Drill> {
  // A pick that's past the end of the cues leaves a clause shorter, or empty.
  clauses = @picks.map(pair => Set.of(pair.filter_map(pick => cues.get(Int(pick % 10)))).keys())
  var drills = List<Drill>()
  for action in [Action.wait, Action.signal(:hum), Action.hold(:towel)] {
    for after in [List<Cue>(), clauses[0]] {
      order = Order { action, after, when: clauses[1], until: clauses[2], unless: clauses[3] }
      if parser.objection(order) is not none { continue }
      lines = """
        Dippy: {@timings[0].orders(["hum", "hum", "hum"])}
        Pickle: {@timings[1].orders(["knock", "whistle", "knock"])}
        Florence: {@timings[2].orders(["go to the counter", "go to the stove", "go to the carton"])}
        Meg: {@timings[3].orders([order.text()])}
        """
      drills.push(rehearse(lines, @evening, @job))
    }
  }

  drills
}

// Checks what's said of each cue that Meg was left waiting for.
fn check_causes(drill: Drill, sound_cues: [Cue]) {
  wait = drill.frames[drill.frames.size - 1].turn(:meg).wait else return
  if wait.is_veto { return }
  for cue in wait.cues {
    told = explanation(drill, :meg, cue) else ""
    if sound_cues.has(cue) {
      check_sound(drill, cue, told, sound_cues)
    } else {
      check_sight(drill, cue, told, sound_cues)
    }
  }
}

// Checks what's said of a signal or a noise that Meg was left waiting for.
fn check_sound(drill: Drill, cue: Cue, told: Str, sound_cues: [Cue]) {
  scenes = drill.frames.map(frame => frame.scene)
  came = scenes.last_where(scene => not sound_places(scene, cue).is_empty()) else {
    if noise_words(cue) is some((maker, did)) {
      expect told == "{maker} never {did} in this drill."
    } else {
      expect not told.contains(" beat ")
    }

    return
  }

  (event, some(reason)) = told.cut_text(" on beat {came.beat}, ") else panic("{told}")
  if noise_words(cue) is some((maker, did)) { expect event == "{maker} {did}" }
  if reason == "but Meg was too far off to hear it." {
    here = came.figure(:meg).place
    expect sound_places(came, cue).all(((signal, place)) => here.distance(place) > signal.carries)
    return
  }

  expect was_so(drill, came.beat, cue)
  if came.beat == last_beat {
    expect reason == "too late for Meg to act on it."
  } else {
    check_reason(drill, came.beat, reason, sound_cues)
  }
}

table noise_words(cue: Cue) -> (Str, Str)? {
  :noise(:whistle) => ("The kettle", "whistled")
  :noise(:knock)   => ("The pipes", "knocked")
  :noise(:hum)     => ("The fridge", "hummed")
  else             => none
}

// Returns each sound of this scene that Meg's cue is about, and where it was made.
fn sound_places(scene: Scene, cue: Cue) -> List<(Signal, Place)> {
  var made = List<(Signal, Place)>()
  if scene.noise is some(signal) and (cue == :hears(signal) or cue == :noise(signal)) {
    made.push((signal, signal.mimic_place))
  }

  for egg in Egg.meg.others() {
    :signal(signal) = scene.figure(egg).deed else continue
    if cue == :hears(signal) or cue == :about(:egg(egg), :signals(signal)) {
      made.push((signal, scene.figure(egg).place))
    }
  }

  made
}

// Checks what's said of any other cue that Meg was left waiting for.
fn check_sight(drill: Drill, cue: Cue, told: Str, sound_cues: [Cue]) {
  if told.is_empty() or told.contains("too far off") {
    expect not any beat in 0..drill.frames.size - 1 { was_so(drill, beat, cue) }
    return
  }

  (_, some(rest)) = told.cut_text(" beat ") else panic("a cause has a beat")
  (number, some(reason)) = rest.cut_text(", ") else panic("a cause has a reason")
  beat = number.to_int() else panic("a beat is a number")
  if reason == "but it was too dark for Meg to see it." {
    expect not was_so(drill, beat, cue) and drill.job == :lights_out
  } else {
    expect was_so(drill, beat, cue)
    check_reason(drill, beat, reason, sound_cues)
  }
}

// Checks the reason why a cue that came on this beat didn't end Meg's wait over her last order.
fn check_reason(drill: Drill, beat: Int, reason: Str, sound_cues: [Cue]) {
  index = drill.plan.part(:meg).size - 1
  order = drill.plan.part(:meg)[index]
  began = drill.frames.find_where(frame => {
    frame.turn(:meg).decisions.any(each => each.order == index and each.verdict == :began)
  })

  // An `until` is ignored on the way to a prop, and as the order begins on the same signal.
  answer: Turn = drill.frames[beat + 1].turn(:meg)
  starts = order.when + order.after
  is_shared = sound_cues.any(cue => starts.has(cue) and order.until.has(cue))
  is_early = answer.order < index
    or (began is some(start)
      and (beat + 1 < start or (beat + 1 == start and is_shared) or answer.deed is :roll(_)))
  expect reason.contains("wasn't ready") == is_early
  if is_early {
    is_fetching = answer.order == index and answer.deed is :roll(_)
    excuse = if is_fetching { " Meg was still on the way to the towel." } else { "" }
    expect reason == "when Meg wasn't ready for it.{excuse}"
    return
  }

  lacking = if began is none {
    order.when.filter(cue => not was_so(drill, beat, cue))
      + order.after.filter(cue => not any earlier in 0..=beat { was_so(drill, earlier, cue) })
  } else {
    order.until.filter(cue => not was_so(drill, beat, cue))
  }

  if lacking.is_empty() {
    expect order.unless.all(cue => was_so(drill, beat, cue))
    expect reason == "but Meg was held back by \"unless {orders.all_of(order.unless)}\"."
    return
  }

  for cue in sound_cues + sights {
    var is_named = reason.contains(phrases.awaited_events([cue]))
    if cue is :about(:egg(egg), :signals(signal))
        and reason.contains("{egg.title} didn't {signal.name} then") {
      expect drill.frames[beat].scene.figure(egg).deed != :signal(signal)
      is_named = true
    }

    if cue is :noise(signal) and reason.contains("{signal.mimic} didn't {signal.name} then") {
      expect drill.frames[beat].scene.noise != signal
      is_named = true
    }

    expect is_named == lacking.has(cue)
  }
}

// Whether Meg could tell on this beat that the cue was so.
fn was_so(drill: Drill, beat: Int, cue: Cue) -> Bool {
  frame = drill.frames[beat]
  match cue {
    :about(who, doing) => look(frame.scene, :meg).suggests(frame.memory(:meg), who, doing)
    :hears(signal) => look(frame.scene, :meg).hears(signal)
    :noise(signal) => look(frame.scene, :meg).suggests_noise(signal)
    :beat_over(number) => beat >= number
    :beats_passed(_) => panic("Meg has no such cue")
  }
}
