// Establishes why a cue didn't end an egg's wait: when it last came, and what stood in the way.
import ./crew { Egg }
import ./darkness
import ./drill { Drill }
import ./kitchen { Place, Prop, Signal }
import ./mind { Turn, Wait, starts_and_stops_alike }
import ./orders { Cue, Doing, Order, Who }
import ./senses { look }
import ./sounds { Maker, Sound, named_sound }

pub type Cause = missed(Miss) | noise_never_came(Signal) | out_of_the_running(Egg)

// A cue that came on this beat, to no effect. If it's a sound, `makers` made it.
pub data Miss { cue: Cue, beat: Size, hindrance: Hindrance, makers: List<Maker> = [] }

// The first three kept the egg from noticing the cue, and the rest from acting on it.
pub type Hindrance =
  | too_far_to_hear
  | too_far_to_see
  | too_dark
  | too_late
  | not_ready
  | on_the_way_to(Prop)
  | held_back(Wait)
  | other_cues(Shortfall)
  | flap_swung_shut

// The other cues that were missing. A sound is `unmade` if it had to come on that very beat and
// wasn't made at all. The rest are only `awaited`, since they may have come unnoticed.
pub data Shortfall { unmade: List<(Maker, Signal)> = [], awaited: List<Cue> = [] }

// For a cue that the egg was still waiting for as the drill ended. Returns none if there's no more
// to it than that the cue didn't come.
pub fn cause(drill: Drill, waiter: Egg, cue: Cue) -> Cause? {
  if last_miss(drill, waiter, cue) is some(miss) { return :missed(miss) }
  match cue {
    :noise(signal) => :noise_never_came(signal)
    :about(:egg(egg), _) if not drill.last_scene().is_in_play(egg) => :out_of_the_running(egg)
    else => none
  }
}

// Returns the cues that the dark hid from an egg that had a mishap on this beat.
pub fn misses_before_mishap(drill: Drill, beat: Size, egg: Egg) -> List<Miss> {
  darkness.hidden_before_mishap(drill, beat, egg)
    .map(item => hidden(drill, item.beat, egg, item.cue))
}

fn last_miss(drill: Drill, waiter: Egg, cue: Cue) -> Miss? {
  match cue {
    :about(_, :signals(_)) | :hears(_) | :noise(_) => last_sound(drill, waiter, cue)
    :about(who, doing) => last_sight(drill, waiter, who, doing)
    :beats_passed(_) | :beat_over(_) => none
  }
}

// Finds the last time that the sound was really made, whether or not the waiter could hear.
fn last_sound(drill: Drill, waiter: Egg, cue: Cue) -> Miss? {
  beat = try drill.frames.find_last_where(frame => is_made(drill, frame.scene.beat, waiter, cue))
  made = fitting_sounds(drill, beat, waiter, cue)
  heard = made.filter(sound => sound.carries_to(drill.frames[beat].scene.figure(waiter).place))
  Miss {
    cue,
    beat,
    hindrance: if has_noticed(drill, beat, waiter, cue) {
      hindrance(drill, beat, waiter)
    } else {
      :too_far_to_hear
    },
    makers: (if heard.is_empty() { made } else { heard }).map(sound => sound.maker),
  }
}

fn fitting_sounds(drill: Drill, beat: Size, waiter: Egg, cue: Cue) -> List<Sound> {
  sounds.made_in(drill.frames[beat].scene).filter(sound => sound.fits(cue, waiter))
}

fn is_made(drill: Drill, beat: Size, waiter: Egg, cue: Cue) -> Bool {
  sounds.made_in(drill.frames[beat].scene).any(sound => sound.fits(cue, waiter))
}

// Finds the last time that the waiter noticed it or the dark hid it, or else the last time that it
// happened. The drill's final beat is left out.
fn last_sight(drill: Drill, waiter: Egg, who: Who, doing: Doing) -> Miss? {
  cue = Cue.about(who, doing)
  final = drill.frames.size - 1
  for beat in reverse 0..final {
    if is_traced(doing) and has_noticed(drill, beat, waiter, cue) {
      return Miss { cue, beat, hindrance: hindrance(drill, beat, waiter) }
    }

    if darkness.hid(drill, beat, waiter, cue) { return hidden(drill, beat, waiter, cue) }
  }

  if not is_traced(doing) { return none }
  beat = try drill.frames[..final].find_last_where(
    frame => happened(drill, frame.scene.beat, waiter, who, doing)
  )
  Miss { cue, beat, hindrance: :too_far_to_see }
}

// Whether the inquiry looks for the times that this came. Of the other things that can be seen, it
// tells only what the dark hid, which is one of the known limits in README.md.
fn is_traced(doing: Doing) -> Bool { doing is :holds(_) | :at(_) | :left(_) }

// Whether somebody really held the prop, was at the place or left it on this beat, whoever saw.
fn happened(drill: Drill, beat: Size, waiter: Egg, who: Who, doing: Doing) -> Bool {
  (before, scene) = (drill.frames[max(beat - 1, 0)].scene, drill.frames[beat].scene)
  if who == :cat { return is_there_or_leaving(doing, before.cat, scene.cat) }
  Egg.all.any(egg => {
    figure = scene.figure(egg)
    (who == :egg(egg) or (who == :anybody and egg != waiter))
      and scene.is_present(egg)
      and match doing {
        :holds(prop) => figure.deed == :hold(prop)
        else => is_there_or_leaving(doing, before.figure(egg).place, figure.place)
      }
  })
}

fn is_there_or_leaving(doing: Doing, from: Place, to: Place) -> Bool {
  if doing is :left(departure) {
    from == departure.place() and to != from
  } else {
    doing == :at(to)
  }
}

// Whether the waiter took the cue to be so on this beat.
fn has_noticed(drill: Drill, beat: Size, waiter: Egg, cue: Cue) -> Bool {
  frame = drill.frames[beat]
  frame.turn(waiter).mind.notices(cue, look(frame.scene, waiter))
}

// For a cue that the dark hid on this beat.
fn hidden(drill: Drill, beat: Size, waiter: Egg, cue: Cue) -> Miss {
  // Having left goes on being so, and is dated from when it would first have been noticed.
  var date = beat
  while cue is :about(_, :left(_)) and darkness.hid(drill, date - 1, waiter, cue) { date -= 1 }
  Miss { cue, beat: date, hindrance: :too_dark }
}

// Returns why a cue that the waiter noticed on this beat didn't end the wait that it was left with.
fn hindrance(drill: Drill, beat: Size, waiter: Egg) -> Hindrance {
  // An egg acts on what it noticed on the beat before.
  next = drill.frames.get(beat + 1) else return :too_late
  (answer, final) = (next.turn(waiter), drill.frames[drill.frames.size - 1].turn(waiter))
  if answer.order < final.order { return :not_ready }

  // An order to go somewhere waits only at the flap, once it has begun. Others wait for `until`.
  order = drill.plan.part(waiter)[final.order]
  is_for_until = final.mind.has_begun and order.action is not :go(_)
  match (is_for_until, answer.mind.has_begun) {
    (false, false) => why_not_begun(drill, beat, waiter, order, answer)
    (false, true) => :flap_swung_shut
    (true, false) => :not_ready
    (true, true) => why_not_stopped(drill, beat, waiter, order, answer)
  }
}

// `answer` is the waiter's turn on the beat after the cue, when it had reached the order.
fn why_not_begun(drill: Drill, beat: Size, waiter: Egg, order: Order, answer: Turn) -> Hindrance {
  wait = answer.wait else panic("an egg that can't begin is waiting")
  if wait.is_veto { return :held_back(wait) }

  // The cues of an `after` could have come on any beat.
  due = answer.mind.misses(order.when, look(drill.frames[beat].scene, waiter))
  :other_cues(shortfall(drill, beat, waiter, wait.cues, due))
}

fn why_not_stopped(drill: Drill, beat: Size, waiter: Egg, order: Order, answer: Turn) -> Hindrance {
  if order.action is :hold(prop) and answer.deed is :roll(_) { return :on_the_way_to(prop) }
  is_new = answer.decisions.any(each => each.order == answer.order and each.verdict == :began)
  if is_new and starts_and_stops_alike(order) { return :not_ready }
  missing = answer.mind.misses(order.until, look(drill.frames[beat].scene, waiter))
  :other_cues(shortfall(drill, beat, waiter, missing, missing))
}

// Sorts the cues that were missing on this beat. Those in `due` had to come on that very beat.
fn shortfall(drill: Drill, beat: Size, waiter: Egg, missing: [Cue], due: [Cue]) -> Shortfall {
  var found = Shortfall {}
  for cue in missing {
    if named_sound(cue) is some(sound) and due.has(cue) and not is_made(drill, beat, waiter, cue) {
      found.unmade.push_unique(sound)
    } else {
      found.awaited.push(cue)
    }
  }

  found
}
