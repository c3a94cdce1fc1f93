// Words the inquiry's report. Its facts come from the whole record, which no witness has, by way of
// inquiry.stet and causes.stet.
import ./causes { Hindrance, Miss, Shortfall }
import ./crew { Egg }
import ./cue_words
import ./decoy
import ./drill { Drill }
import ./evening { last_beat }
import ./inquiry { Standoff }
import ./mind { Wait }
import ./orders { Cue }
import ./phrases { names }
import ./prose
import ./sounds

pub fn report(drill: Drill) -> Text {
  sections = [
    section("Mistaken signals", mistakes(drill)),
    section("Standoffs", inquiry.standoffs(drill).map(standoff => circle(drill, standoff))),
    section("Mishaps", Egg.all.filter_map(egg => mishap(drill, egg))),
    section("Left behind", Egg.all.filter_map(egg => straggler(drill, egg))),
  ]

  found = sections.filter_map(each => each).join("\n")
  body = if found.is_empty() { "Nobody to blame. It is a little disappointed." } else { found }
  "THE INQUIRY FINDS\n{body}"
}

fn section(title: Str, items: [Text]) -> Text? {
  if items.is_empty() { return none }
  "{title}\n{items.map(item => prose.bulleted(item)).join("\n")}"
}

fn mistakes(drill: Drill) -> List<Text> {
  var items = List<Text>()
  for beat in 1..drill.frames.size {
    for mix_up in Egg.all.flat_map(egg => inquiry.mix_ups(drill, beat, egg)) {
      items.push_unique(
        "{mix_up.listener.title} took the {mix_up.signal.name} on beat {mix_up.heard_on} for "
          + "{phrases.belief(mix_up)}. It was {sounds.titles(mix_up.makers, mix_up.signal)}, out of sight."
      )
    }
  }

  items
}

// Tells each member's wait as the standoff began, and then each change in one.
fn circle(drill: Drill, standoff: Standoff) -> Text {
  var waits = List<Text>(), latest = Map<Egg, Text>()
  for beat in standoff.from..=standoff.to {
    for egg in standoff.members {
      wait = drill.frames[beat].turn(egg).wait else panic("an egg in a circle is waiting")
      told = was_waiting(drill, beat, egg, wait)
      if latest.get(egg) == told { continue }
      waits.push(if beat == standoff.from { told } else { "From beat {beat}, {told}" })
      latest[egg] = told
    }
  }

  "{names(standoff.members)}, {prose.span(standoff.from, standoff.to)}. {waits.join(" ")}"
}

fn was_waiting(drill: Drill, beat: Size, egg: Egg, wait: Wait) -> Text {
  opening = "{egg.title} (order {drill.frames[beat].turn(egg).order + 1}) was"
  if wait.is_veto {
    return "{opening} {phrases.waiting(wait)}{which_meant(inquiry.somebodies(drill, beat, egg, wait))}."
  }

  // Each "somebody" is told by itself, so that it's plain which cue a finding is about.
  named = wait.cues.filter(cue => cue.for_somebody() is none)
  var events: List<Text> = if named.is_empty() { [] } else { [phrases.awaited_events(named)] }
  for cue in wait.cues {
    doing = cue.for_somebody() else continue
    outlook: Text = match inquiry.prospects(drill, beat, egg, doing) {
      :hoped_for(eggs) => which_meant(eggs)
      :already_so => ""
      :nobody => ", which nobody else was going to do"
    }

    events.push_unique("{phrases.awaited_events([cue])}{outlook}")
  }

  "{opening} waiting for {events.join(", and for ")}."
}

fn which_meant(eggs: [Egg]) -> Text {
  if eggs.is_empty() { "" } else { ", which meant {names(eggs)}" }
}

fn mishap(drill: Drill, egg: Egg) -> Text? {
  frame = try drill.frames.first_where(frame => frame.scene.fresh_mishap(egg) is not none)
  scene = frame.scene
  kind = try scene.fresh_mishap(egg)
  what = match kind {
    :fell => "went down while nobody was holding the towel"
    :collided => "was on the towel at the same time as another egg"
    :caught => "was caught by the cat {scene.figure(egg).place.phrase()}"
  }

  turn = frame.turn(egg)
  doing = if turn.wait is some(wait) {
    was_waiting(drill, scene.beat, egg, wait)
  } else if drill.has_orders_left(egg, scene.beat) {
    "That was order {turn.order + 1}."
  } else {
    "{egg.title} had run out of orders."
  }

  is_decoyed = kind == :caught and drill.job == :decoy
  errand: List<Text> = if is_decoyed { [cats_errand(drill, scene.beat)] } else { [] }
  hidden = causes.misses_before_mishap(drill, scene.beat, egg).map(miss => missed(miss, egg))
  (["On beat {scene.beat}, {egg.title} {what}.", doing] + errand + hidden).join(" ")
}

// Says why the cat of The Decoy was where it was on this beat.
fn cats_errand(drill: Drill, beat: Size) -> Text {
  before = drill.frames[beat - 1].scene
  if before.interest.followed_on(beat) is some(lure) {
    "{prose.capitalized(phrases.whose(lure))} on beat {lure.beat} had drawn the cat."
  } else if before.cat == decoy.post {
    "The cat was at its post."
  } else {
    "The cat was on its way back."
  }
}

// Explains why an egg was still in the kitchen at the end.
fn straggler(drill: Drill, egg: Egg) -> Text? {
  scene = drill.last_scene()
  if not scene.is_in_play(egg) or scene.is_free(egg) { return none }
  turn = drill.frames[scene.beat].turn(egg)
  if turn.wait is some(wait) {
    reasons = if wait.is_veto {
      []
    } else {
      wait.cues.filter_map(cue => explanation(drill, egg, cue))
    }

    return ([was_waiting(drill, scene.beat, egg, wait)] + reasons).join(" ")
  }

  was_cut_short = scene.beat == last_beat and drill.has_orders_left(egg, scene.beat)
  lack = if was_cut_short { "time" } else { "orders" }
  "{egg.title} ran out of {lack} {scene.figure(egg).place.phrase()}."
}

// Says why a cue didn't end the egg's wait, if there's more to it than that it didn't come.
fn explanation(drill: Drill, waiter: Egg, cue: Cue) -> Text? {
  match try causes.cause(drill, waiter, cue) {
    :missed(miss) => missed(miss, waiter)
    :noise_never_came(signal) =>
      "{prose.capitalized(signal.mimic)} never {cue_words.past_tense(signal)} in this drill."
    :out_of_the_running(egg) => "{egg.title} was out of the running."
  }
}

// Returns a sentence such as "Dippy hummed on beat 1, when Meg wasn't ready for it."
fn missed(miss: Miss, waiter: Egg) -> Text {
  event = prose.capitalized(cue_words.as_found(miss.cue, miss.makers))
  "{event} {cue_words.dated(miss.cue, miss.beat)}, {hindered(miss.hindrance, waiter.title)}."
}

fn hindered(hindrance: Hindrance, name: Str) -> Text {
  match hindrance {
    :too_far_to_hear => "but {name} was too far off to hear it"
    :too_far_to_see => "but {name} was too far off to see it"
    :too_dark => "but it was too dark for {name} to see it"
    :too_late => "too late for {name} to act on it"
    :not_ready => "when {name} wasn't ready for it"
    :on_the_way_to(prop) =>
      "{hindered(:not_ready, name)}. {name} was still on the way to the {prop.name}"
    :held_back(wait) => "but {name} was {phrases.waiting(wait)}"
    :other_cues(shortfall) => "but {lacking(shortfall, name)}"
    :flap_swung_shut => "but it swung shut before {name} was through"
  }
}

fn lacking(shortfall: Shortfall, name: Str) -> Text {
  var reasons =
    shortfall.unmade.map(((maker, signal)) => "{maker.title(signal)} didn't {signal.name} then")
  if not shortfall.awaited.is_empty() {
    reasons.push("{name} was still waiting for {phrases.awaited_events(shortfall.awaited)}")
  }

  prose.listed(reasons)
}

// Returns where everybody was at the end of one beat, and whom they were waiting for.
pub fn reconstruction(drill: Drill, beat: Size) -> Text {
  scene = drill.frames[beat].scene
  eggs = Egg.all.map(egg => {
    figure = scene.figure(egg)
    if not scene.is_present(egg) { return "{egg.title} was out of the running." }
    holding = if figure.deed is :hold(prop) { ", holding the {prop.name}" } else { "" }
    position = "{figure.place.phrase()}{holding}"
    wait = drill.frames[beat].turn(egg).wait else return "{egg.title} was {position}."
    "{prose.capitalized(position)}, {was_waiting(drill, beat, egg, wait)}"
  })

  circles = inquiry.circles_on(drill, beat).map(members => "In a standoff: {names(members)}.")
  items = eggs + ["The cat was {scene.cat.phrase()}."] + circles
  "THE INQUIRY RECONSTRUCTS BEAT {beat}\n{items.map(item => prose.bulleted(item)).join("\n")}"
}
