// Establishes the facts of a drill: who was waiting for whom, and who mistook which sound.
import ./circles { Links, circles, every_circle_is_found, is_circle }
import ./crew { Egg }
import ./drill { Drill, Frame }
import ./kitchen { Signal }
import ./mind { Evidence, Wait }
import ./orders { Cue, Doing }
import ./routes { steps_ahead }
import ./scene { Scene }
import ./senses { look }
import ./sounds { Maker, Sound, named_sound }
import ./waiting {
  comes_through, has_somebody_for, is_held_up_by, is_hoped_for, is_noticed_doing, is_somebody,
  is_waiting_for, might_do, waits_are_real,
}

// Returns the eggs that `waiter` was waiting for on this beat.
pub fn awaited(drill: Drill, beat: Size, waiter: Egg) -> List<Egg> {
  require beat < drill.frames.size

  claim every egg: Egg { result.has(egg) == is_waiting_for(drill, beat, waiter, egg) }
  claim if drill.frames[beat].turn(waiter).wait is some(wait) {
    every cue in wait.cues {
      if cue is :about(:egg(named), _) { result.has(named) }
    }
  } else {
    result.is_empty()
  }

  // A wait for the kettle, the pipes or the fridge isn't a wait for any egg.
  claim if drill.frames[beat].turn(waiter).wait is some(wait)
      and (every cue in wait.cues { cue is :noise(_) }) {
    every egg: Egg { not result.has(egg) }
  }

  wait = drill.frames[beat].turn(waiter).wait else return []
  unnamed = somebodies(drill, beat, waiter, wait)
  Egg.all.filter(egg => {
    unnamed.has(egg) or wait.cues.any(cue => cue is :about(:egg(named), _) and named == egg)
  })
}

// Returns the eggs that "somebody" stands for in the wait. If it's in an `unless`, they are the
// ones that the waiter has just noticed doing it.
pub fn somebodies(drill: Drill, beat: Size, waiter: Egg, wait: Wait) -> List<Egg> {
  require beat < drill.frames.size

  claim every egg: Egg {
    result.has(egg) == has_somebody_for(drill, beat, waiter, wait, egg)
  }

  Egg.all.filter(egg => is_among_somebodies(drill, beat, waiter, wait, egg))
}

fn is_among_somebodies(drill: Drill, beat: Size, waiter: Egg, wait: Wait, egg: Egg) -> Bool {
  claim result == has_somebody_for(drill, beat, waiter, wait, egg)

  egg != waiter and wait.cues.any(cue => stands_for(drill, beat, waiter, wait.is_veto, egg, cue))
}

fn stands_for(drill: Drill, beat: Size, waiter: Egg, is_veto: Bool, egg: Egg, cue: Cue) -> Bool {
  claim result == is_somebody(drill, beat, waiter, is_veto, egg, cue)

  doing = cue.for_somebody() else return false
  if is_veto { return obliges(drill.frames[beat - 1], egg, waiter, doing) }

  hopes(drill, beat, waiter, doing).has(egg)
}

// Who was going to be the "somebody" that an egg was waiting for.
pub type Prospects =
  | hoped_for(List<Egg>)
  | already_so  // No egg is hoped for, but it would be untrue to say that nobody will do it.
  | nobody

pub fn prospects(drill: Drill, beat: Size, waiter: Egg, doing: Doing) -> Prospects {
  eggs = hopes(drill, beat, waiter, doing)
  if not eggs.is_empty() { return :hoped_for(eggs) }
  if is_already_elsewhere(drill.frames[beat - 1].scene, waiter, doing) {
    :already_so
  } else {
    :nobody
  }
}

// For "somebody is not on the stove", whether another egg already isn't. That egg isn't waited for,
// which is one of the known limits in README.md.
fn is_already_elsewhere(scene: Scene, waiter: Egg, doing: Doing) -> Bool {
  doing is :not_at(place)
    and waiter.others().any(egg => not scene.is_in_play(egg) or scene.figure(egg).place != place)
}

// Returns the eggs that might yet oblige the waiter. But if one that's waiting for no egg goes on
// to do it, the wait was for that egg, and is no standoff.
fn hopes(drill: Drill, beat: Size, waiter: Egg, doing: Doing) -> List<Egg> {
  claim every egg: Egg {
    result.has(egg) == is_hoped_for(drill, beat, waiter, egg, doing)
  }

  able = waiter.others().filter(egg => may_oblige(drill, beat, waiter, egg, doing))
  rescuers = able.filter(egg => rescues(drill, beat, waiter, egg, doing))
  prove every egg: Egg { able.has(egg) == might_do(drill, beat, waiter, egg, doing) }

  prove every egg: Egg {
    rescuers.has(egg) == (able.has(egg) and comes_through(drill, beat, waiter, egg, doing))
  }

  if rescuers.is_empty() { able } else { rescuers }
}

fn rescues(drill: Drill, beat: Size, waiter: Egg, egg: Egg, doing: Doing) -> Bool {
  claim result == comes_through(drill, beat, waiter, egg, doing)

  not is_for_an_egg(drill.frames[beat].turn(egg).wait)
    and drill.frames[beat..].any(later => obliges(later, egg, waiter, doing))
}

// Whether the egg is really doing it, where the waiter can notice.
fn obliges(frame: Frame, egg: Egg, waiter: Egg, doing: Doing) -> Bool {
  claim result == is_noticed_doing(frame, egg, waiter, doing)

  if doing is :signals(signal) and frame.scene.figure(egg).deed != :signal(signal) { return false }
  look(frame.scene, waiter).suggests(frame.memory(waiter), :egg(egg), doing)
}

// Whether, as the beat begins, the egg has an order to do it or is already where it's wanted.
fn may_oblige(drill: Drill, beat: Size, waiter: Egg, egg: Egg, doing: Doing) -> Bool {
  claim result == might_do(drill, beat, waiter, egg, doing)

  before = drill.frames[beat - 1].scene
  if egg == waiter or not before.is_in_play(egg) { return false }
  if doing == :at(before.figure(egg).place) { return true }
  orders = drill.plan.part(egg)[drill.frames[beat].turn(egg).order..]
  match doing {
    :signals(signal) => orders.any(order => order.action == :signal(signal))
    :holds(prop) => orders.any(order => order.action == :hold(prop))
    else => steps_ahead(orders, before.figure(egg).place).any(
      step => doing.is_met_by_step(step.from, step.to, before.figure(waiter).place, before.lighting)
    )
  }
}

// A wait for only the cat, the clock or one of the kitchen's noises is for no egg.
fn is_for_an_egg(wait: Wait?) -> Bool {
  wait is some(waiting)
    and waiting.cues.any(cue => cue is :about(:egg(_) | :anybody, _) | :hears(_))
}

pub fn circles_on(drill: Drill, beat: Size) -> List<List<Egg>> {
  require beat < drill.frames.size

  circles(waits_on(drill, beat))
}

fn waits_on(drill: Drill, beat: Size) -> Links {
  require beat < drill.frames.size

  claim every waiter: Egg, egg: Egg {
    result.has(waiter, egg) == awaited(drill, beat, waiter).has(egg)
  }

  claim every waiter: Egg, egg: Egg {
    result.has(waiter, egg) == is_waiting_for(drill, beat, waiter, egg)
  }

  lists = Egg.all.map(waiter => awaited(drill, beat, waiter))
  Links.new((waiter, egg) => lists[Int(waiter)].has(egg))
}

// A circle, with the first and last beats of an unbroken run on which it stood.
pub data Standoff { members: List<Egg>, from: Size, to: Size }

spec fn reports(standoffs: [Standoff], members: [Egg], beat: Int) -> Bool {
  any standoff in standoffs {
    standoff.members == members and standoff.from <= beat <= standoff.to
  }
}

spec fn stood(drill: Drill, standoff: Standoff) -> Bool {
  standoff.from <= standoff.to < drill.frames.size
    and every beat in standoff.from..=standoff.to { circles_on(drill, beat).has(standoff.members) }
}

pub fn standoffs(drill: Drill) -> List<Standoff> {
  // Every circle on every beat is reported.
  claim every beat in 0..drill.frames.size {
    every members in circles_on(drill, beat) { reports(result, members, beat) }
  }

  // A standoff is reported only for beats on which it stood.
  claim every standoff in result { stood(drill, standoff) }

  var found = List<Standoff>()
  for beat in 0..drill.frames.size { record(edit found, circles_on(drill, beat), beat) }

  found
}

// If some eggs wait in a circle on a beat, one of that beat's standoffs names them all.
pub proof fn every_circle_is_reported(drill: Drill, beat: Size, circle: [Egg]) {
  require beat < drill.frames.size
  require standoffs(drill) returns _, circles_on(drill, beat) returns _
  require waits_on(drill, beat) returns _
  require is_circle(waits_on(drill, beat), circle)

  claim any standoff in standoffs(drill) {
    standoff.from <= beat <= standoff.to and every egg in circle { standoff.members.has(egg) }
  }

  every_circle_is_found(waits_on(drill, beat), circle)
}

// If each egg in a ring is held up by a cue about the next, a standoff names them all.
pub proof fn no_deadlock_goes_unreported(drill: Drill, beat: Size, ring: [Egg]) {
  require 1 <= beat < drill.frames.size
  require standoffs(drill) returns _, circles_on(drill, beat) returns _
  require waits_on(drill, beat) returns _
  require ring.size >= 2 and ring[0] == ring[ring.size - 1]
  require every at in 1..ring.size { is_held_up_by(drill, beat, ring[at - 1], ring[at]) }

  claim any standoff in standoffs(drill) {
    standoff.from <= beat <= standoff.to and every egg in ring { standoff.members.has(egg) }
  }

  prove every at in 1..ring.size { waits_on(drill, beat).has(ring[at - 1], ring[at]) } by {
    waits_are_real(drill, beat, ring[at - 1], ring[at])
  }

  every_circle_is_reported(drill, beat, ring)
}

fn record(edit found: List<Standoff>, standing: [List<Egg>], beat: Size) {
  claim every members in standing { reports(found, members, beat) }
  claim only_grows(old found, found)
  claim every standoff in found {
    (old found).has(standoff) or is_fresh(standoff, old found, standing, beat)
  }

  for members in standing {
    if found.find_where(each => each.members == members and each.from <= each.to == beat - 1)
        is some(index) {
      found[index].to = beat
    } else {
      found.push(Standoff { members, from: beat, to: beat })
    }
  }
}

// Says that the standoff stands on this beat, and either begins on it or stood up to the one
// before.
spec fn is_fresh(standoff: Standoff, before: [Standoff], standing: [List<Egg>], beat: Int) -> Bool {
  standing.has(standoff.members)
    and standoff.to == beat
    and (standoff.from == beat or any earlier in before {
      earlier.members == standoff.members
        and earlier.from == standoff.from
        and earlier.to == beat - 1
    })
}

spec fn only_grows(before: [Standoff], after: [Standoff]) -> Bool {
  before.size <= after.size and every at, standoff in before {
    after[at].members == standoff.members
      and after[at].from == standoff.from
      and after[at].to >= standoff.to
  }
}

// A sound that the listener took for somebody's signal or for a noise, and what really made it.
pub data MixUp {
  listener: Egg,
  signal: Signal,
  heard_on: Size,
  taken_for: Guess,
  makers: List<Maker>,
}

// Where an egg thought that a sound came from.
pub type Guess = from(Maker) | from_some_egg

// Returns the mistakes behind what the egg decided on this beat.
pub fn mix_ups(drill: Drill, beat: Size, listener: Egg) -> List<MixUp> {
  var found = List<MixUp>()
  for decision in drill.frames[beat].turn(listener).decisions {
    for evidence in decision.evidence {
      if mix_up(drill, listener, evidence) is some(mistake) { found.push_unique(mistake) }
    }
  }

  found
}

fn mix_up(drill: Drill, listener: Egg, evidence: Evidence) -> MixUp? {
  cue = evidence.cue
  signal = try cue.signal()
  scene = drill.frames[evidence.beat].scene
  here = scene.figure(listener).place
  heard = sounds.made_in(scene).filter(sound => sound.signal == signal and sound.carries_to(here))
  if heard.any(sound => bears_out(sound, cue, scene, listener)) { return none }
  unseen = heard.filter(sound => not here.sees(sound.place, scene.lighting))
  MixUp {
    listener,
    signal,
    heard_on: evidence.beat,
    taken_for: if named_sound(cue) is some((maker, _)) { :from(maker) } else { :from_some_egg },
    makers: unseen.map(sound => sound.maker),
  }
}

// Whether a sound that the listener heard shows that it wasn't fooled. One that was listening for
// any knock at all takes the pipes for a signal, unless it can see them.
fn bears_out(sound: Sound, cue: Cue, scene: Scene, listener: Egg) -> Bool {
  if not sound.fits(cue, listener) { return false }
  is_seen = scene.figure(listener).place.sees(sound.place, scene.lighting)
  is_seen or sound.maker != :mimic or cue is not :hears(_)
}
