import ./briefing { written_plan }
import ./inquiry { Guess }
import ./kitchen { Signal }
import ./orders { Cue, Who }
import ./parser
import ./plans {
  Sketches, breakout_orders, can_see, lights_out_orders, on_the_clock, rehearse, sketched,
}
import ./scene { Deed }
import ./sounds { Maker }

// Lists Meg's deeds in a rehearsal, each after its beat.
fn megs_deeds(lines: Str) -> Text {
  active = rehearse(lines).frames.filter(frame => frame.turn(:meg).deed != :idle)
  active.map(frame => "{frame.scene.beat} {frame.turn(:meg).deed}").join(", ")
}

test "orders are carried out one after another, a beat at a time" {
  expect megs_deeds("Meg: hum then go to the sink then knock")
    == "1 signal(hum), 2 roll(counter), 3 roll(sink), 4 signal(knock)"
}

test "when misses a cue that came early, and after remembers it" {
  expect megs_deeds("Dippy: knock\nMeg: when Dippy knocks, hum") == "2 signal(hum)"
  expect megs_deeds("Dippy: knock\nMeg: wait 3 beats. When Dippy knocks, hum") == ""
  expect megs_deeds("Dippy: knock\nMeg: wait 3 beats. After Dippy knocks, hum") == "4 signal(hum)"
}

test "a wait that begins on a cue is a delay after it" {
  expect megs_deeds(
    "Dippy: when beat 5 is over, hum\nMeg: when Dippy hums, wait for 3 beats, then knock"
  ) == "10 signal(knock)"
}

test "however a delay after a cue is worded, the egg keeps to it or refuses the order" (
  pause: u8,
  count: u8,
) {
  (hum, delay) = (Int(pause % 12) + 2, Int(count % 9) + 1)
  for cue in ["Dippy hums", "you hear a hum", "Dippy hums and Pickle is here"] {
    for length in [
      "{delay} beats",
      "{delay} beats have passed",
      "Pickle is here and {delay} beats",
    ] {
      for (first, second) in [("when", "after"), ("after", "when"), ("once", "when")] {
        for sentence in [
          "{first} {cue}, knock {second} {length}",
          "{first} {cue}, {second} {length}, knock",
          "{first} {length} {second} {cue}, knock",
          "knock {first} {length} {second} {cue}",
          "{first} {cue}, wait for {length}, then knock",
        ] {
          _ = parser.parse(sentence) catch _ { continue }
          deeds = megs_deeds("Dippy: after beat {hum - 1}, hum\nMeg: {sentence}")
          expect (sentence, deeds) == (sentence, "{hum + delay + 1} signal(knock)")
        }
      }
    }
  }
}

test "until keeps an egg at it, and stops it short" {
  expect megs_deeds("Dippy: after beat 1, knock\nMeg: hum until Dippy knocks")
    == "1 signal(hum), 2 signal(hum)"
  expect megs_deeds("Meg: go to the sink until you are alone") == "1 roll(counter)"
  expect megs_deeds("Meg: hold the towel for 2 beats")
    == "1 roll(counter), 2 hold(towel), 3 hold(towel)"
}

test "a length that follows an action is the action's, wherever the cue is" {
  order = each("when Dippy hums, knock for 3 beats", "knock for 3 beats when Dippy hums")
  expect megs_deeds("Dippy: hum\nMeg: {order}")
    == "2 signal(knock), 3 signal(knock), 4 signal(knock)"
}

test "the signal that starts an order doesn't also stop it" {
  cues = ["Dippy hums", "you hear a hum"]
  expect megs_deeds(
    "Dippy: hum. Wait 1 beat. Hum\nMeg: when {each(cues)}, knock until {each(cues)}"
  ) == "2 signal(knock), 3 signal(knock)"
}

test "unless skips an order, or with when, lets one cue go by" {
  expect megs_deeds("Meg: hum unless Dippy is here. Knock unless Dippy is away")
    == "1 signal(knock)"
  expect megs_deeds("""
    Dippy: knock, then go to the counter, then knock
    Meg: when Dippy knocks, hum, unless Dippy is here
    """)
    == "4 signal(hum)"
}

test "an egg that has an unless for each of two actions skips both" {
  drill = rehearse("""
    Scotch: go to the counter. wait until beat 3 is over
    Scotch: go down unless you see the cat, then hold the flap for 9 beats unless you see the cat
    """)
  skipped = drill.frames[4].turn(:scotch).decisions.filter(each => each.verdict == :skipped)
  expect skipped.map(each => each.order) == [2, 3]
  expect drill.last_scene().figure(:scotch).place == :counter
  expect drill.last_scene().is_in_play(:scotch)
}

// Returns the beats on which the egg does the deed.
fn beats_of(drill: Drill, egg: Egg, deed: Deed) -> List<Int> {
  drill.frames.filter(frame => frame.turn(egg).deed == deed).map(frame => Int(frame.scene.beat))
}

test "an egg hasn't left a place before it has got there" {
  drill = rehearse("""
    Scotch: hold the towel until Meg leaves the counter
    Meg: after beat 13 is over, go to the counter, then go down
    """)
  expect beats_of(drill, :scotch, :hold(:towel)) == List.filled_by(14, at => at + 2)
  expect beats_of(drill, :meg, :roll(:floor)) == [15]
  expect Egg.all.all(egg => drill.last_scene().is_in_play(egg))
}

fn cat_watch(on_the_floor: Str, in_the_basket: Str) -> Drill {
  rehearse("""
    Scotch: go to the counter. when the cat {on_the_floor}, go down
    Florence: go to the stove. when the cat {in_the_basket}, whistle
    """)
}

test "the cat has to arrive before it leaves, and sleep before it wakes up" {
  drill = cat_watch("leaves the floor", "wakes up")
  expect beats_of(drill, :scotch, :roll(:floor)) == [10]
  expect drill.last_scene().figure(:scotch).fate == :benched(:caught, 11)
  expect beats_of(drill, :florence, :signal(:whistle)) == [31]
}

test "the cat is not on the floor, and is awake, from the start" {
  drill = cat_watch("is not on the floor", "is awake")
  expect beats_of(drill, :scotch, :roll(:floor)) == [2]
  expect beats_of(drill, :florence, :signal(:whistle)) == [2]
}

test "an egg that can't climb back goes on to its next order" {
  frames = rehearse("Scotch: jump down. Go to the sink. Hum").frames
  expect frames[3].turn(:scotch).deed == :signal(:hum)
  expect frames[3].turn(:scotch).decisions.any(decision => decision.verdict == :found_no_way)
}

test "the kettle fools an egg that can't see it" {
  expect megs_deeds("Florence: go to the stove\nMeg: go to the sink. When Florence whistles, hum")
    == "1 roll(counter), 2 roll(sink), 6 signal(hum)"
  expect megs_deeds("Florence: go to the stove\nMeg: when Florence whistles, hum") == ""
}

test "an egg that's listening for a knock answers any knock, and not just somebody's" {
  listening = "Meg: go to the counter. when {each("you hear a", "a", "the")} knock, hum"
  expect beats_of(rehearse(listening, :chilly), :meg, :signal(:hum)) == [4]

  choosy = "Meg: go to the counter. when {each("somebody", "Dippy")} knocks, hum"
  expect beats_of(rehearse(choosy, :chilly), :meg, :signal(:hum)).is_empty()
}

test "an egg hears the kettle that it can see, but doesn't answer itself" {
  expect megs_deeds("Meg: when you hear a whistle, hum") == "6 signal(hum)"
  expect megs_deeds("Meg: knock. When you hear a knock, hum") == "1 signal(knock)"
}

test "an egg answers the kettle a beat later, whenever it whistles" {
  (evening, hums): (Evening, List<Int>) = each((:ordinary, [6]), (:chilly, []), (:restless, [16]))
  drill = rehearse("Meg: when the kettle whistles, hum", evening, each(Job.all))
  expect beats_of(drill, :meg, :signal(:hum)) == hums
}

test "the pipes carry to the counter, and not to the sink" {
  lines = """
    Meg: go to the counter. when the pipes knock, go to the carton
    Pickle: go to the sink. when the pipes knock, go to the carton
    """
  drill = rehearse(lines, :chilly)
  expect beats_of(drill, :meg, :roll(:carton)) == [4]
  expect drill.last_scene().figure(:pickle).place == :sink
}

test "when misses the fridge in the dark if it hummed early, and after remembers it" {
  lines = """
    Meg: wait until beat 8 is over. when the fridge hums, go to the stove
    Pickle: wait until beat 8 is over. after the fridge hums, go to the stove
    """
  drill = rehearse(lines, :restless, :lights_out)
  expect beats_of(drill, :pickle, :roll(:stove)) == [9]
  expect drill.frames.all(frame => frame.scene.figure(:meg).place == :carton)
}

test "the kettle ends an until, and holds an egg back for a beat" {
  drill = rehearse("""
    Scotch: hold the towel until the kettle whistles. go to the sink
    Meg: when beat 5 is over, go to the counter unless the kettle whistles
    """)
  expect beats_of(drill, :scotch, :hold(:towel)) == [2, 3, 4, 5]
  expect beats_of(drill, :scotch, :roll(:sink)) == [6]
  expect drill.frames[6].turn(:meg).decisions.map(each => each.verdict) == [:held_back]
  expect beats_of(drill, :meg, :roll(:counter)) == [7]
}

test "an egg can time a move by the kettle that draws the cat" {
  drill = rehearse(
    "Scotch: go to the counter. when the kettle whistles, go to the floor. hold the flap for 3 beats",
    job: :decoy,
  )
  expect drill.frames[5].scene.interest.lure?.beat == 5
  expect beats_of(drill, :scotch, :roll(:floor)) == [6]
  expect beats_of(drill, :scotch, :roll(:mat)) == [7]
  expect drill.last_scene().is_in_play(:scotch)
}

test "an egg's whistle passes for the kettle only if both are out of sight" {
  whistler = "Dippy: wait 2 beats. Whistle"
  expect megs_deeds("{whistler}\nMeg: go to the sink. When the kettle whistles, hum")
    == "1 roll(counter), 2 roll(sink), 4 signal(hum)"
  expect megs_deeds("{whistler}\nMeg: go to the counter. When the kettle whistles, hum")
    == "1 roll(counter), 6 signal(hum)"
  expect megs_deeds("Dippy: go to the sink. Whistle\nMeg: when the kettle whistles, hum")
    == "6 signal(hum)"
}

test "the noise that starts an order doesn't also stop it" {
  cues = ["the kettle whistles", "you hear a whistle"]
  drill = rehearse("Meg: when {each(cues)}, knock until {each(cues)}")
  expect beats_of(drill, :meg, :signal(:knock)) == List.filled_by(35, at => at + 6)
}

test "in the dark, an egg sees another leave its own place, but not arrive below" {
  lines = """
    Scotch: after beat 15 is over, go down
    Meg: go to the counter. when Scotch is on the floor, hum
    Pickle: go to the counter. when Scotch leaves the counter, knock
    """
  (dark, lit) = (rehearse(lines, job: :lights_out), rehearse(lines))
  expect beats_of(dark, :pickle, :signal(:knock)) == [18]
  expect beats_of(dark, :meg, :signal(:hum)).is_empty()
  expect dark.last_scene().figure(:scotch).fate == :benched(:caught, 30)
  expect beats_of(lit, :pickle, :signal(:knock)) == [18]
  expect beats_of(lit, :meg, :signal(:hum)) == [18]
}

test "in the dark, the kettle fools an egg next door, and the cat wakes sooner" {
  lines = """
    Dippy: when Florence whistles, hum
    Florence: go to the stove. when the cat wakes up, knock
    """
  (dark, lit) = (rehearse(lines, job: :lights_out), rehearse(lines))
  expect beats_of(dark, :dippy, :signal(:hum)) == [6]
  expect inquiry.mix_ups(dark, 6, :dippy).map(each => (each.taken_for, each.makers))
    == [(Guess.from(:egg(:florence)), [Maker.mimic])]
  expect beats_of(lit, :dippy, :signal(:hum)).is_empty()
  expect beats_of(dark, :florence, :signal(:knock)) == [29]
  expect beats_of(lit, :florence, :signal(:knock)) == [31]
}

test "a drill ends when the orders run out, or when the cook comes in" {
  expect Drill.run(Plan.new(), :breakout, :ordinary, :rehearsal).frames.size == 1
  expect rehearse("Meg: wait 5 beats. Hum").last_scene().beat == 6
  expect rehearse("Meg: wait until Dippy hums").last_scene().beat == 40
}

test "the escape can be made on every evening" {
  drill = Drill.run(written_plan(breakout_orders), :breakout, each(Evening.all), each(Occasion.all))
  expect drill.is_clean()
}

test "the escape can be made in the dark" {
  (evening, beats) = each((Evening.ordinary, 23), (Evening.chilly, 18), (Evening.restless, 30))
  drill = Drill.run(written_plan(lights_out_orders), :lights_out, evening, each(Occasion.all))
  expect drill.is_clean() and drill.last_scene().beat == beats
}

test "an egg that listens too early in the dark takes the fridge for its signal" {
  drill = rehearse(lights_out_orders.replace("after beat 5 is over, ", ""), :restless, :lights_out)
  expect inquiry.mix_ups(drill, 5, :dippy).map(each => (each.signal, each.taken_for, each.makers))
    == [(Signal.hum, Guess.from(:egg(:florence)), [Maker.mimic])]
  expect drill.last_scene().figure(:dippy).fate == :benched(:caught, 5)
}

test "a rehearsal goes just as the night would, but for the losses" (
  sketches: Sketches,
  job: Job,
  evening: Evening,
) {
  rehearsal = Drill.run(sketched(sketches), job, evening, :rehearsal)
  night = Drill.run(sketched(sketches), job, evening, :real_night)
  expect rehearsal.frames.size == night.frames.size
  for beat, frame in night.frames {
    var softened = copy frame
    for edit figure in softened.scene.figures {
      if figure.fate is :lost(mishap, at) { figure.fate = :benched(mishap, at) }
    }

    expect rehearsal.frames[beat] == softened
  }
}

test "orders that the others can't notice change nothing for them" (sketches: Sketches) {
  // Meg stays put and makes no sound, whichever of these she is given.
  var quiet = sketched(sketches), curious = sketched(sketches)
  quiet.splice(:meg, 0, 4, written_plan("Meg: wait until beat 50").part(:meg))
  curious.splice(:meg, 0, 4, written_plan("Meg: wait until Dippy hums. Wait 50 beats").part(:meg))
  expect Drill.run(quiet, :breakout, :ordinary, :rehearsal).frames.map(frame => frame.scene)
    == Drill.run(curious, :breakout, :ordinary, :rehearsal).frames.map(frame => frame.scene)
}

test "a drill doesn't end early while an egg in the kitchen has something left to do" (
  sketches: Sketches,
  job: Job,
  evening: Evening,
) {
  // The clock can't hold the eggs up for good, so they often finish early.
  var brisk = sketches
  for edit part in brisk {
    for edit sketch in part { sketch = on_the_clock(sketch) }
  }

  drill = Drill.run(sketched(brisk), job, evening, :rehearsal)
  last = drill.frames[drill.frames.size - 1]
  if last.scene.beat == last_beat or last.has_nobody_inside() { return }
  for egg in Egg.all.filter(egg => last.scene.is_in_play(egg)) {
    expect last.next_turn(drill.plan, egg).order == drill.plan.part(egg).size
  }
}

type Clause = when | after | until | unless

// Three places for each egg to go to, with a number for how it passes the time at each.
type Strolls = [[(Place, u8); 3]; 6]

// Meg takes her stroll, out of harm's way, and knocks. Then she has an order to hum, on this cue.
fn listening_post(strolls: Strolls, clause: Clause, cue: Str, job: Job, evening: Evening) -> Drill {
  var lines = List<Text>()
  for egg in Egg.all {
    for (place, pause) in strolls[Int(egg)] {
      if egg == :meg and not place.is_high { continue }
      lines.push("{egg.name}: go to the {place.name}. Wait {pause % 6 + 1} beats")
      if egg != :meg and Signal.all.get(Int(pause % 7)) is some(signal) {
        lines.push("{egg.name}: {signal.name}")
      }
    }
  }

  lines.push("Meg: knock. Hum {clause.name} {cue}. Wait 99 beats")
  rehearse(lines.join("\n"), evening, job)
}

// Returns the beats on which Meg should hum. `parts` says on which beats each part of her cue is
// so.
fn due_hums(drill: Drill, clause: Clause, parts: [List<Bool>]) -> List<Int> {
  ready = beats_of(drill, :meg, :signal(:knock))[0]
  var hums = List<Int>()
  for beat in ready..last_beat {
    is_so = parts.all(part => if clause == :after { part[..=beat].has(true) } else { part[beat] })
    match clause {
      :when | :after => if is_so { return [beat + 1] }
      :until => if is_so { return hums } else { hums.push(beat + 1) }
      :unless => return if is_so { [] } else { [beat + 1] }
    }
  }

  hums
}

// For each beat, whether Meg has seen somebody at the place, and can tell now that they aren't.
fn seen_to_leave(drill: Drill, place: Place, find: fn(Scene) -> Place?) -> List<Bool> {
  var was_seen_there = false, answers = List<Bool>()
  for frame in drill.frames {
    (post, spot) = (frame.scene.figure(:meg).place, find(frame.scene))
    can_tell = can_see(frame.scene, post, place)
      or (spot is some(there) and can_see(frame.scene, post, there))
    answers.push(was_seen_there and can_tell and spot != place)
    if can_tell and spot == place { was_seen_there = true }
  }

  answers
}

test "in every clause, leaving is so just when the egg saw them there and can tell they aren't" (
  strolls: Strolls,
  clause: Clause,
  who: Who,
  job: Job,
  evening: Evening,
) {
  for place in Place.all {
    drill = listening_post(strolls, clause, "{who.title()} has left the {place.name}", job, evening)
    eggs = Egg.all.map(egg => seen_to_leave(drill, place, scene => {
      if scene.is_present(egg) { scene.figure(egg).place } else { none }
    }))

    others = Egg.meg.others().map(egg => eggs[Int(egg)])
    parts: List<List<Bool>> = match who {
      :egg(egg) => [eggs[Int(egg)]]
      :you => [eggs[Int(Egg.meg)]]
      :anybody => [List.filled_by(drill.frames.size, beat => others.any(each => each[beat]))]
      :everybody => others
      :cat => [seen_to_leave(drill, place, scene => scene.cat)]
    }

    expect beats_of(drill, :meg, :signal(:hum)) == due_hums(drill, clause, parts)
  }
}

// Whether another egg gives the signal within Meg's earshot.
fn is_given_near_meg(scene: Scene, signal: Signal) -> Bool {
  Egg.meg.others().any(egg => {
    figure = scene.figure(egg)
    figure.deed == :signal(signal)
      and figure.place.distance(scene.figure(:meg).place) <= signal.carries
  })
}

test "in every clause, a sound is heard just if it's within earshot and isn't the egg's own" (
  strolls: Strolls,
  clause: Clause,
  job: Job,
  evening: Evening,
) {
  for signal in Signal.all {
    drill = listening_post(strolls, clause, "you hear a {signal.name}", job, evening)
    is_heard = drill.frames.map(frame => {
      distance = frame.scene.figure(:meg).place.distance(signal.mimic_place)
      is_given_near_meg(frame.scene, signal)
        or (frame.scene.noise == signal and distance <= signal.carries)
    })

    expect beats_of(drill, :meg, :signal(:hum)) == due_hums(drill, clause, [is_heard])
  }
}

test "a sound that's heard is mistaken just if no egg gave it, and its source was out of sight" (
  strolls: Strolls,
  job: Job,
  evening: Evening,
) {
  for signal in Signal.all {
    drill = listening_post(strolls, :when, "you hear a {signal.name}", job, evening)
    beat = beats_of(drill, :meg, :signal(:hum)).first() else continue
    scene = drill.frames[beat - 1].scene
    is_hidden = not can_see(scene, scene.figure(:meg).place, signal.mimic_place)
    is_mistaken = is_hidden and not is_given_near_meg(scene, signal)
    expect inquiry.mix_ups(drill, beat, :meg).size == if is_mistaken { 1 } else { 0 }
  }
}

// Whether the kettle, the pipes or the fridge really makes its noise within Meg's earshot.
fn is_noise_near_meg(scene: Scene, signal: Signal) -> Bool {
  scene.noise == signal and scene.figure(:meg).place.distance(signal.mimic_place) <= signal.carries
}

test "in every clause, a noise is noticed just if it carries, or an unseen egg passes for it" (
  strolls: Strolls,
  clause: Clause,
  job: Job,
  evening: Evening,
) {
  for signal in Signal.all {
    drill = listening_post(strolls, clause, Cue.noise(signal).text(), job, evening)
    is_noticed = drill.frames.map(frame => {
      (scene, here) = (frame.scene, frame.scene.figure(:meg).place)
      has_impostor = scene.figures.any(figure => {
        figure.deed == :signal(signal)
          and figure.place.distance(here) <= signal.carries
          and not can_see(scene, here, figure.place)
      })

      is_noise_near_meg(scene, signal)
        or (has_impostor and not can_see(scene, here, signal.mimic_place))
    })

    expect beats_of(drill, :meg, :signal(:hum)) == due_hums(drill, clause, [is_noticed])
  }
}

test "a noise that's answered is mistaken just if it didn't come within earshot" (
  strolls: Strolls,
  job: Job,
  evening: Evening,
) {
  for signal in Signal.all {
    drill = listening_post(strolls, :when, Cue.noise(signal).text(), job, evening)
    beat = beats_of(drill, :meg, :signal(:hum)).first() else continue
    mistakes = inquiry.mix_ups(drill, beat, :meg)
    expect mistakes.size
      == if is_noise_near_meg(drill.frames[beat - 1].scene, signal) { 0 } else { 1 }
    expect mistakes.all(
      each => each.taken_for == :from(:mimic) and each.makers.any(maker => maker is :egg(_))
    )
  }
}
