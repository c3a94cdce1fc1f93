import ./job { Job }
import ./evening { Evening }
import ./findings
import ./kitchen { Place }
import ./mind { Wait }
import ./orders { Cue, Departure, Doing, Who }
import ./plans { Sketches, can_see, flat, rehearse, sketched }
import ./scene { Deed, Scene }

const mistaken = """
  Florence: go to the stove
  Scotch: hold the towel until Dippy is on the floor
  Dippy: go to the counter. When Florence whistles, go down
  """

test "an egg tells what it believed, and not what it couldn't know" {
  expect story(rehearse(mistaken), :dippy) == """
    Dippy has been looking forward to this.
      1  I went to the counter.
      2  I was waiting for Florence to whistle, up to beat 5.
      3  I could see the cat on the floor, up to beat 6.
      5  I heard a whistle from out of sight.
      6  I began order 2 because I took the whistle for Florence's. I went to the
         floor. I got caught by the cat.
    "Did I do it right?"
    """
  expect story(rehearse(mistaken), :florence).contains("  5  I saw the kettle whistle.")
}

test "an egg can be asked about one beat" {
  expect close_up(rehearse(mistaken), :meg, 2) == """
    Meg, on beat 2:
      2  I had nothing more to do. I could see the cat by the bowl. I was in the
         carton. I could see Benedict in the carton, Florence on the stove, Scotch
         on the counter holding the towel, Pickle in the carton and Dippy on the
         counter.
    """
  expect close_up(rehearse(mistaken), :dippy, 7) == "Dippy: I was out of it by then."
}

test "an egg says when it noticed a cue that it acted on later" {
  told = story(rehearse("Dippy: knock\nMeg: wait 3 beats. After Dippy knocks, hum"), :meg)
  expect flat(told).contains("because Dippy knocked on beat 1. I hummed.")
}

// Reads a printed story back, as a sentence for each beat that it's said to be true of.
fn read_back(printed: Str) -> List<(Int, Text)> {
  var sworn = List<(Int, Text)>()
  lines = printed.replace("\n     ", " ").lines().map(line => Text(line))
  for line in lines[1..lines.size - 1] {
    first = line[..3].trim().to_int() else panic("a line starts with its beat")
    for sentence in line[5..line.size - 1].split_text(". ") {
      (fact, last) = sentence.cut_text(", up to beat ")
      for beat in first..=((last else "").to_int() else first) { sworn.push((beat, Text(fact))) }
    }
  }

  sworn
}

fn steps(a: Place, b: Place) -> Int {
  (a.column - b.column).abs() + if a.is_high == b.is_high { 0 } else { 1 }
}

// What an honest witness would say of a scene, worked out from the kitchen and not from its view.
fn truth(scene: Scene, witness: Egg) -> List<Text> {
  here = scene.figure(witness).place
  var facts = List<Text>()
  match scene.figure(witness).deed {
    :roll(place) =>
      facts.push(if place == here { "I went to the {here.name}" } else { "I ran into the flap" })
    :hold(prop) => facts.push("I held the {prop.name}")
    :signal(:whistle) => facts.push("I whistled")
    :signal(:knock) => facts.push("I knocked")
    :signal(:hum) => facts.push("I hummed")
    :idle => {}
  }

  var sounds = List<(Text, Signal, Place)>()
  if scene.noise is some(signal) { sounds.push((signal.mimic, signal, signal.mimic_place)) }
  for egg in Egg.all {
    figure = scene.figure(egg)
    if egg != witness and figure.deed is :signal(signal) {
      sounds.push((egg.title, signal, figure.place))
    }

    if figure.fate is :benched(mishap, beat)
        and beat == scene.beat
        and can_see(scene, here, figure.place) {
      name = if egg == witness { "I" } else { egg.title }
      facts.push(match mishap {
        :fell => "{name} fell"
        :collided => "{name} got knocked off the towel"
        :caught => "{name} got caught by the cat"
      })
    }
  }

  for (source, signal, place) in sounds {
    if can_see(scene, here, place) {
      facts.push("I saw {source} {signal.name}")
    } else if steps(here, place) <= signal.carries {
      facts.push_unique("I heard a {signal.name} from out of sight")
    }
  }

  if can_see(scene, here, scene.cat) { facts.push("I could see the cat {scene.cat.phrase()}") }
  facts
}

// How an honest witness would put it, or none if it isn't so. `place` is none for an egg that's
// gone.
fn honest_state(scene: Scene, here: Place, place: Place?, deed: Deed, doing: Doing) -> Text? {
  is_seen = place is some(there) and can_see(scene, here, there)
  match doing {
    :signals(:whistle) if is_seen and deed == :signal(:whistle) => "whistled"
    :signals(:knock) if is_seen and deed == :signal(:knock) => "knocked"
    :signals(:hum) if is_seen and deed == :signal(:hum) => "hummed"
    :holds(prop) if is_seen and deed == :hold(prop) => "was holding the {prop.name}"
    :at(spot) if is_seen and place == spot => "was {spot.phrase()}"
    :not_at(spot) if place != spot and (is_seen or can_see(scene, here, spot)) =>
      "was not {spot.phrase()}"
    :here if place == here => "was with me"
    :away if place != here => "was away"
    :in_sight if is_seen => "was in sight"
    :out_of_sight if not is_seen => "was out of sight"
    else => none
  }
}

fn name_for(who: Who, witness: Egg) -> Text {
  if who == :egg(witness) { "I" } else { who.title() }
}

// How an honest witness would cite a cue of this scene, or none if it couldn't have noticed it.
// `then` says when that was.
fn honest_ground(scene: Scene, witness: Egg, cue: Cue, then: Str) -> Text? {
  here = scene.figure(witness).place
  places =
    Egg.all.map(egg => if scene.is_present(egg) { some(scene.figure(egg).place) } else { none })
  told = truth(scene, witness)
  match cue {
    :beats_passed(1) => "1 beat had passed"
    :beats_passed(count) if count <= scene.beat => "{count} beats had passed"
    :beat_over(beat) if beat <= scene.beat => "beat {beat} was over"
    :about(:cat, :at(:basket)) if scene.cat == :basket and can_see(scene, here, :basket) =>
      "the cat was asleep{then}"
    :about(:cat, doing) => "the cat {try honest_state(scene, here, scene.cat, :idle, doing)}{then}"
    :about(:anybody, :signals(signal)) | :hears(signal)
      if told.any(
        fact => fact.starts_with("I saw ") and fact.ends_with(signal.name)
          or fact.starts_with("I heard a {signal.name}")
      ) => "I had heard a {signal.name}{then}"
    :noise(signal) if told.has("I saw {signal.mimic} {signal.name}") =>
      ["the kettle whistled", "the pipes knocked", "the fridge hummed"][Int(signal)] + then
    :noise(signal)
        if not can_see(scene, here, signal.mimic_place)
          and told.has("I heard a {signal.name} from out of sight") => {
      owner = ["the kettle's", "the pipes'", "the fridge's"][Int(signal)]
      "I took the {signal.name}{then} for {owner}"
    }
    :about(:anybody, doing) => {
      states = witness.others().filter_map(
        egg => honest_state(scene, here, places[Int(egg)], scene.figure(egg).deed, doing)
      )
      "somebody {try states.first()}{then}"
    }
    :about(:egg(egg), :signals(signal))
      if honest_state(scene, here, places[Int(egg)], :idle, :out_of_sight) is not none
        and told.has("I heard a {signal.name} from out of sight") =>
          "I took the {signal.name}{then} for {egg.title}'s"
    :about(:egg(egg), :here) if egg == witness => "I was here{then}"
    :about(:egg(egg), doing) => "{name_for(:egg(egg), witness)} {try honest_state(scene, here, places[Int(egg)], scene.figure(egg).deed, doing)}{then}"
    else => none
  }
}

// How an honest witness would say that somebody had left, or none if it couldn't know that.
fn honest_departure(
  drill: Drill,
  witness: Egg,
  who: Who,
  departure: Departure,
  beat: Int,
) -> Text? {
  place = departure.place()
  suspects = if who == :anybody { witness.others().map(egg => Who.egg(egg)) } else { [who] }
  has_left = suspects.any(suspect => {
    honest_ground(drill.frames[beat].scene, witness, :about(suspect, :not_at(place)), "")
        is not none
      and drill.frames[..beat].any(earlier => {
        honest_ground(earlier.scene, witness, :about(suspect, :at(place)), "") is not none
      })
  })

  if not has_left { return none }
  what: Text = if departure == :wakes_up { "woken up" } else { "left the {place.name}" }
  "{name_for(who, witness)} had {what}"
}

fn honest_reason(drill: Drill, witness: Egg, beat: Int, decision: Decision) -> Text? {
  grounds = decision.evidence.map(item => {
    then: Text = if item.beat == beat - 1 { "" } else { " on beat {item.beat}" }
    if item.cue is :about(who, :left(departure)) {
      known = honest_departure(drill, witness, who, departure, item.beat) else "that isn't so"
      return known + then.replace(" on ", " by ")
    }

    honest_ground(drill.frames[item.beat].scene, witness, item.cue, then) else "that isn't so"
  })

  rest = "order {decision.order + 1} because {prose.listed(grounds)}"
  match decision.verdict {
    :began if not grounds.is_empty() => "I began {rest}"
    :stopped => "I was done with {rest}"
    :skipped => "I skipped {rest}"
    :found_no_way => "I gave up on order {decision.order + 1} because there's no way back up"
    :began | :held_back => none
  }
}

// The wait as the inquiry words it, put into the first person.
fn honest_wait(wait: Wait, witness: Egg) -> Text {
  var text = phrases.waiting(wait)
  if not wait.is_veto { return text.replace(witness.title, "me") }
  for verb in ["whistle", "knock", "hum", "hold", "leave", "wake"] {
    text = text.replace("{witness.title} {verb}s", "I {verb}")
  }

  text
    .replace("{witness.title} is", "I am")
    .replace("{witness.title} has", "I have")
    .replace("you hear", "I hear")
}

// All that an honest witness would say of one beat, but for who was where.
fn honest_account(drill: Drill, witness: Egg, beat: Int) -> List<Text> {
  turn = drill.frames[beat].turn(witness)
  var facts = turn.decisions.filter_map(decision => honest_reason(drill, witness, beat, decision))
  if turn.wait is some(wait) {
    facts.push("I was {honest_wait(wait, witness)}")
  } else if turn.order == drill.plan.part(witness).size {
    facts.push("I had nothing more to do")
  } else if turn.deed == :idle {
    facts.push("I waited")
  }

  facts + truth(drill.frames[beat].scene, witness)
}

test "the printed testimony is the truth, the whole truth and nothing but" (
  sketches: Sketches,
  job: Job,
  evening: Evening,
  witness: Egg,
) {
  drill = Drill.run(sketched(sketches), job, evening, :rehearsal)
  var expected = List<(Int, Text)>()
  for beat in 1..drill.frames.size {
    if not drill.frames[beat - 1].scene.is_in_play(witness) { continue }
    for fact in honest_account(drill, witness, beat) { expected.push((beat, fact)) }
  }

  expect read_back(story(drill, witness)).sorted() == expected.sorted()
}

test "what an egg says of one beat is the truth too, with everybody that it could see" (
  sketches: Sketches,
  job: Job,
  evening: Evening,
  witness: Egg,
) {
  drill = Drill.run(sketched(sketches), job, evening, :rehearsal)
  for beat in 1..drill.frames.size {
    if not drill.frames[beat - 1].scene.is_in_play(witness) { continue }
    scene = drill.frames[beat].scene
    here = scene.figure(witness).place
    company = witness.others().filter_map(egg => {
      figure = scene.figure(egg)
      if not scene.is_present(egg) or not can_see(scene, here, figure.place) { return none }
      holding: Text = if figure.deed is :hold(prop) { " holding the {prop.name}" } else { "" }
      "{egg.title} {figure.place.phrase()}{holding}"
    })

    seen: Text = if company.is_empty() { "no other egg" } else { prose.listed(company) }
    expected =
      honest_account(drill, witness, beat) + ["I was {here.phrase()}", "I could see {seen}"]
    printed = flat(close_up(drill, witness, beat))
    said = printed.trim_prefix("{witness.title}, on beat {beat}: {beat} ").trim_suffix(".")
    expect said.split_text(". ").map(fact => Text(fact)).sorted() == expected.sorted()
  }
}

// Generated plans seldom get an egg to the flap, or a witness to where it can see that.
test "an egg says which prop it saw held" {
  drill = rehearse("""
    Meg: go to the sink. When Scotch holds the flap, hum
    Scotch: after beat 13, hold the flap for 2 beats
    """)
  expect flat(story(drill, :meg)).contains("I began order 2 because Scotch was holding the flap.")
}

test "each kind of reason is put into words" {
  (lines, reason) = each(
    ("Meg: hum unless Dippy is here", "I skipped order 1 because Dippy was with me."),
    ("Meg: hum for 2 beats. Knock", "I was done with order 1 because 2 beats had passed."),
    ("Meg: go to the stove. When the cat is asleep, hum", "order 2 because the cat was asleep."),
    ("Meg: go to the stove. When the cat wakes up, hum", "order 2 because the cat had woken up."),
    (
      "Dippy: go to the stove. Go to the carton\nMeg: wait 5 beats. After Dippy leaves the carton, hum",
      "order 2 because Dippy had left the carton by beat 1.",
    ),
    ("Meg: wait 9 beats. After the kettle whistles, hum", "because the kettle whistled on beat 5."),
    ("Meg: go to the sink. When the kettle whistles, hum", "I took the whistle for the kettle's."),
    ("Dippy: hum\nMeg: when you hear a hum, knock", "order 1 because I had heard a hum."),
    (
      "Meg: go to the sink. Wait 9 beats. After Dippy whistles, hum",
      "I began order 3 because I took the whistle on beat 5 for Dippy's.",
    ),
    (
      "Dippy: hold the towel for 3 beats\nMeg: after beat 1, when the towel is held, hum",
      "because beat 1 was over and somebody was holding the towel.",
    ),
  )

  expect flat(story(rehearse(lines), :meg)).contains(reason)
}

test "an egg that's listening for a second signal doesn't say that it has nothing more to do" {
  drill = rehearse("Dippy: hum\nMeg: when Dippy hums, wait until Dippy hums. Knock")
  expect flat(story(drill, :meg)).contains("2 I began order 1 because Dippy hummed. I waited. 3 ")
}

test "neither an egg nor the inquiry says that it's finished while it has an order left" {
  action = each("wait", "knock", "go to the sink", "hold the towel")
  start = each("when Dippy hums", "after you hear a hum", "when beat 39 is over")
  stop = each("Dippy hums", "Dippy knocks", "Dippy is here", "2 beats have passed")
  drill = rehearse("""
    Dippy: after beat {each(1, 38)}, hum
    Meg: {start}, {action} until {stop}. Wait until beat 99
    """)
  expect not flat(story(drill, :meg)).contains("nothing more to do")
  expect not flat(findings.report(drill)).contains("Meg ran out of orders")
}

test "an egg says that it was waiting for the kettle" {
  told = flat(story(rehearse("Meg: when the kettle whistles, hum"), :meg))
  expect told.contains("1 I was waiting for the kettle to whistle, up to beat 5.")
  expect told.contains("6 I began order 1 because the kettle whistled. I hummed.")
}

test "an egg calls itself I or me" {
  (order, said) = each(
    ("when you leave the carton, hum", "2 I began order 2 because I had left the carton."),
    ("when you are on the counter, hum", "2 I began order 2 because I was on the counter."),
    ("hum unless Meg is here", "2 I skipped order 2 because I was here."),
    (
      "when Dippy and Meg are by the sink, hum",
      "I was waiting for Dippy and me to be by the sink,",
    ),
    (
      "when beat 1 is over, hum unless you are on the counter",
      "I was held back by \"unless I am on the counter\",",
    ),
    (
      "when beat 5 is over, hum unless you hear a whistle",
      "I was held back by \"unless I hear a whistle\".",
    ),
  )

  expect flat(story(rehearse("Meg: go to the counter. {order}"), :meg)).contains(said)
}

test "whatever an egg is to notice of itself, in any clause, it never calls itself by name or you" (
  doing: Doing,
  witness: Egg,
  job: Job,
) {
  for cue in [Cue.about(:you, doing), Cue.about(:egg(witness), doing)].map(each => each.text()) {
    for order in ["hum when", "hum after", "hum until", "hum unless", "when beat 1, hum unless"] {
      lines = "{witness.name}: go to the counter. knock. {order} {cue}"
      drill = rehearse(lines, job: job)

      // The first and last lines are the egg's manner.
      said = read_back(story(drill, witness)).map(((_, fact)) => fact)
      expect not said.any(fact => fact.contains(witness.title) or fact.contains("you"))
    }
  }
}
