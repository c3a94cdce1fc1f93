// The inquiry's report. Unlike a witness, it has the whole record to go on.
import ./crew { Egg }
import ./cue_words
import ./darkness
import ./decoy
import ./drill { Drill }
import ./evening { last_beat }
import ./inquiry { Standoff }
import ./kitchen { Place }
import ./mind { Wait, starts_and_stops_alike }
import ./orders { Cue, Doing }
import ./phrases { names }
import ./prose
import ./senses { look }
import ./sounds { Sound, named_maker }

pub fn report(drill: Drill) -> Text {
  sections = [
    section("Mistaken signals", mistakes(drill)),
    section("Standoffs", inquiry.standoffs(drill).map(standoff => circle(drill, standoff))),
    section("Mishaps", Egg.all.filter_map(egg => mishap(drill, egg))),
    section("Left behind", Egg.all.filter_map(egg => straggler(drill, egg))),
  ]

  found = sections.filter_map(each => each).join("\n")
  body = if found.is_empty() { "Nobody to blame. It is a little disappointed." } else { found }
  "THE INQUIRY FINDS\n{body}"
}

fn section(title: Str, items: [Text]) -> Text? {
  if items.is_empty() { return none }
  "{title}\n{items.map(item => prose.bulleted(item)).join("\n")}"
}

fn mistakes(drill: Drill) -> List<Text> {
  var items = List<Text>()
  for beat in 1..drill.frames.size {
    for mix_up in Egg.all.flat_map(egg => inquiry.mix_ups(drill, beat, egg)) {
      items.push_unique(
        "{mix_up.listener.title} took the {mix_up.signal.name} on beat {mix_up.heard_on} for "
          + "{phrases.belief(mix_up)}. It was {sounds.titles(mix_up.makers, mix_up.signal)}, out of sight."
      )
    }
  }

  items
}

// Tells each member's wait as the standoff began, and then each change in one.
fn circle(drill: Drill, standoff: Standoff) -> Text {
  var waits = List<Text>(), latest = Map<Egg, Text>()
  for beat in standoff.from..=standoff.to {
    for egg in standoff.members {
      wait = drill.frames[beat].turn(egg).wait else panic("an egg in a circle is waiting")
      told = was_waiting(drill, beat, egg, wait)
      if latest.get(egg) == told { continue }
      waits.push(if beat == standoff.from { told } else { "From beat {beat}, {told}" })
      latest[egg] = told
    }
  }

  "{names(standoff.members)}, {prose.span(standoff.from, standoff.to)}. {waits.join(" ")}"
}

fn was_waiting(drill: Drill, beat: Size, egg: Egg, wait: Wait) -> Text {
  opening = "{egg.title} (order {drill.frames[beat].turn(egg).order + 1}) was"
  if wait.is_veto {
    return "{opening} {phrases.waiting(wait)}{which_meant(drill, beat, egg, wait) else ""}."
  }

  // Each "somebody" is told by itself, so that it's plain which cue a finding is about.
  named = wait.cues.filter(cue => cue.for_somebody() is none)
  var events: List<Text> = if named.is_empty() { [] } else { [phrases.awaited_events(named)] }
  for cue in wait.cues.filter(cue => cue.for_somebody() is not none) {
    events.push_unique("{phrases.awaited_events([cue])}{prospects(drill, beat, egg, cue)}")
  }

  "{opening} waiting for {events.join(", and for ")}."
}

// Says who was going to be the "somebody" of a cue that the waiter was waiting for.
fn prospects(drill: Drill, beat: Size, waiter: Egg, cue: Cue) -> Text {
  if which_meant(drill, beat, waiter, Wait { cues: [cue] }) is some(finding) { return finding }

  // An egg that's already somewhere else isn't waited for, but nor is it nobody.
  before = drill.frames[beat - 1].scene
  is_already_so = cue is :about(_, :not_at(place))
    and waiter.others().any(egg => not before.is_in_play(egg) or before.figure(egg).place != place)
  if is_already_so { "" } else { ", which nobody else was going to do" }
}

fn which_meant(drill: Drill, beat: Size, egg: Egg, wait: Wait) -> Text? {
  somebodies = inquiry.somebodies(drill, beat, egg, wait)
  if somebodies.is_empty() { none } else { ", which meant {names(somebodies)}" }
}

fn mishap(drill: Drill, egg: Egg) -> Text? {
  frame = try drill.frames.first_where(frame => frame.scene.fresh_mishap(egg) is not none)
  scene = frame.scene
  kind = try scene.fresh_mishap(egg)
  what = match kind {
    :fell => "went down while nobody was holding the towel"
    :collided => "was on the towel at the same time as another egg"
    :caught => "was caught by the cat {scene.figure(egg).place.phrase()}"
  }

  turn = frame.turn(egg)
  doing = if turn.wait is some(wait) {
    was_waiting(drill, scene.beat, egg, wait)
  } else if drill.has_orders_left(egg, scene.beat) {
    "That was order {turn.order + 1}."
  } else {
    "{egg.title} had run out of orders."
  }

  is_decoyed = kind == :caught and drill.job == :decoy
  errand: List<Text> = if is_decoyed { [cats_errand(drill, scene.beat)] } else { [] }
  missed = darkness.hidden_before_mishap(drill, scene.beat, egg)
    .map(item => too_dark(drill, item.beat, egg, item.cue))
  (["On beat {scene.beat}, {egg.title} {what}.", doing] + errand + missed).join(" ")
}

// Says why the cat of The Decoy was where it was on this beat.
fn cats_errand(drill: Drill, beat: Size) -> Text {
  before = drill.frames[beat - 1].scene
  if before.interest.followed_on(beat) is some(lure) {
    "{prose.capitalized(phrases.whose(lure))} on beat {lure.beat} had drawn the cat."
  } else if before.cat == decoy.post {
    "The cat was at its post."
  } else {
    "The cat was on its way back."
  }
}

// Explains why an egg was still in the kitchen at the end.
fn straggler(drill: Drill, egg: Egg) -> Text? {
  scene = drill.last_scene()
  if not scene.is_in_play(egg) or scene.is_free(egg) { return none }
  turn = drill.frames[scene.beat].turn(egg)
  if turn.wait is some(wait) {
    causes = if wait.is_veto { [] } else { wait.cues.filter_map(cue => cause(drill, egg, cue)) }
    return ([was_waiting(drill, scene.beat, egg, wait)] + causes).join(" ")
  }

  was_cut_short = scene.beat == last_beat and drill.has_orders_left(egg, scene.beat)
  lack = if was_cut_short { "time" } else { "orders" }
  "{egg.title} ran out of {lack} {scene.figure(egg).place.phrase()}."
}

// Says why a cue never came, if there's more to it than that it didn't happen.
fn cause(drill: Drill, waiter: Egg, cue: Cue) -> Text? {
  if cue.signal() is not none and missed_sound(drill, waiter, cue) is some(told) { return told }

  if cue is :noise(signal) {
    return "{prose.capitalized(signal.mimic)} never {cue_words.past_tense(signal)} in this drill."
  }

  last = drill.frames.size - 1
  for beat in reverse 0..last {
    if was_truly_noticed(drill, beat, waiter, cue) {
      return "{event(drill, beat, waiter, cue)}, {hindrance(drill, beat, waiter)}."
    }

    if darkness.hid(drill, beat, waiter, cue) { return too_dark(drill, beat, waiter, cue) }
  }

  for beat in reverse 0..last {
    if not happened(drill, beat, waiter, cue) { continue }
    return "{event(drill, beat, waiter, cue)}, but {waiter.title} was too far off to see it."
  }

  if cue is :about(:egg(egg), _) and not drill.last_scene().is_in_play(egg) {
    return "{egg.title} was out of the running."
  }

  none
}

// Tells of the last time that a signal or a noise came, whether or not the waiter could hear.
fn missed_sound(drill: Drill, waiter: Egg, cue: Cue) -> Text? {
  beat = try drill.frames.find_last_where(frame => happened(drill, frame.scene.beat, waiter, cue))
  why: Text = if was_truly_noticed(drill, beat, waiter, cue) {
    hindrance(drill, beat, waiter)
  } else {
    "but {waiter.title} was too far off to hear it"
  }

  "{event(drill, beat, waiter, cue)}, {why}."
}

// Tells of a cue that the dark hid on this beat.
fn too_dark(drill: Drill, beat: Size, waiter: Egg, cue: Cue) -> Text {
  // Having left goes on being so, and is dated from when it would first have been noticed.
  var date = beat
  while cue is :about(_, :left(_)) and darkness.hid(drill, date - 1, waiter, cue) { date -= 1 }
  "{event(drill, date, waiter, cue)}, but it was too dark for {waiter.title} to see it."
}

// Says why a cue that the waiter noticed on this beat didn't end the wait that it was left with.
fn hindrance(drill: Drill, beat: Size, waiter: Egg) -> Text {
  final = drill.frames[drill.frames.size - 1].turn(waiter)
  order = drill.plan.part(waiter)[final.order]
  unready = "when {waiter.title} wasn't ready for it"

  // An egg acts on what it noticed on the beat before.
  next = drill.frames.get(beat + 1) else return "too late for {waiter.title} to act on it"
  answer = next.turn(waiter)
  view = look(drill.frames[beat].scene, waiter)
  if answer.order < final.order { return unready }

  // An order to go somewhere waits only at the flap, once it has begun. Others wait for `until`.
  is_for_until = final.mind.has_begun and order.action is not :go(_)
  if not answer.mind.has_begun {
    if is_for_until { return unready }
    wait = answer.wait else panic("an egg that can't begin is waiting")
    if wait.is_veto { return "but {waiter.title} was {phrases.waiting(wait)}" }
    return shortfall(drill, beat, waiter, wait.cues, answer.mind.misses(order.when, view))
  }

  if not is_for_until { return "but it swung shut before {waiter.title} was through" }
  if order.action is :hold(prop) and answer.deed is :roll(_) {
    return "{unready}. {waiter.title} was still on the way to the {prop.name}"
  }

  is_new = answer.decisions.any(each => each.order == final.order and each.verdict == :began)
  if is_new and starts_and_stops_alike(order) { return unready }
  missing = answer.mind.misses(order.until, view)
  shortfall(drill, beat, waiter, missing, missing)
}

// Names the cues that were missing on this beat. Those in `due` had to come on that very beat.
fn shortfall(drill: Drill, beat: Size, waiter: Egg, missing: [Cue], due: [Cue]) -> Text {
  var reasons = List<Text>(), awaited = List<Cue>()
  for cue in missing {
    // A signal that the waiter missed may have been given all the same, out of earshot.
    if named_maker(cue) is some(maker)
        and cue.signal() is some(signal)
        and due.has(cue)
        and not happened(drill, beat, waiter, cue) {
      reasons.push_unique("{maker.title(signal)} didn't {signal.name} then")
    } else {
      awaited.push(cue)
    }
  }

  if not awaited.is_empty() {
    reasons.push("{waiter.title} was still waiting for {phrases.awaited_events(awaited)}")
  }

  "but {prose.listed(reasons)}"
}

// Returns a phrase such as "Dippy hummed on beat 1".
fn event(drill: Drill, beat: Size, waiter: Egg, cue: Cue) -> Text {
  made = fitting_sounds(drill, beat, waiter, cue)
  heard = made.filter(sound => sound.carries_to(drill.frames[beat].scene.figure(waiter).place))
  makers = (if heard.is_empty() { made } else { heard }).map(sound => sound.maker)
  "{prose.capitalized(cue_words.found(cue, makers))} {cue_words.dated(cue, beat)}"
}

fn fitting_sounds(drill: Drill, beat: Size, waiter: Egg, cue: Cue) -> List<Sound> {
  sounds.made_in(drill.frames[beat].scene).filter(sound => sound.fits(cue, waiter))
}

fn was_truly_noticed(drill: Drill, beat: Size, waiter: Egg, cue: Cue) -> Bool {
  frame = drill.frames[beat]
  view = look(frame.scene, waiter)
  match cue {
    // An egg may notice that somebody has left some time after they did.
    :about(who, doing) => view.suggests(frame.memory(waiter), who, doing)
      and (doing is :left(_) or happened(drill, beat, waiter, cue))
    :hears(signal) => view.hears(signal)
    :noise(signal) => view.suggests_noise(signal) and happened(drill, beat, waiter, cue)
    :beats_passed(_) | :beat_over(_) => false
  }
}

// Whether a sound was really made, a prop held or a place reached or left, whoever noticed.
fn happened(drill: Drill, beat: Size, waiter: Egg, cue: Cue) -> Bool {
  (before, scene) = (drill.frames[max(beat - 1, 0)].scene, drill.frames[beat].scene)
  if cue.signal() is not none {
    return not fitting_sounds(drill, beat, waiter, cue).is_empty()
  }

  :about(who, doing) = cue else return false
  if who == :cat { return is_there_or_leaving(doing, before.cat, scene.cat) }
  Egg.all.any(egg => {
    figure = scene.figure(egg)
    (who == :egg(egg) or (who == :anybody and egg != waiter))
      and scene.is_present(egg)
      and match doing {
        :holds(prop) => figure.deed == :hold(prop)
        else => is_there_or_leaving(doing, before.figure(egg).place, figure.place)
      }
  })
}

fn is_there_or_leaving(doing: Doing, from: Place, to: Place) -> Bool {
  if doing is :left(departure) {
    from == departure.place() and to != from
  } else {
    doing == :at(to)
  }
}

// Returns where everybody was at the end of one beat, and whom they were waiting for.
pub fn reconstruction(drill: Drill, beat: Size) -> Text {
  scene = drill.frames[beat].scene
  eggs = Egg.all.map(egg => {
    figure = scene.figure(egg)
    if not scene.is_present(egg) { return "{egg.title} was out of the running." }
    holding = if figure.deed is :hold(prop) { ", holding the {prop.name}" } else { "" }
    position = "{figure.place.phrase()}{holding}"
    wait = drill.frames[beat].turn(egg).wait else return "{egg.title} was {position}."
    "{prose.capitalized(position)}, {was_waiting(drill, beat, egg, wait)}"
  })

  circles = inquiry.circles_on(drill, beat).map(members => "In a standoff: {names(members)}.")
  items = eggs + ["The cat was {scene.cat.phrase()}."] + circles
  "THE INQUIRY RECONSTRUCTS BEAT {beat}\n{items.map(item => prose.bulleted(item)).join("\n")}"
}
