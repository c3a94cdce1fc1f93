// What it means for one egg to be waiting for another. The inquiry is proved to keep to this.
import ./clauses { situation }
import ./crew { Egg }
import ./drill { Drill, Frame, is_dutiful }
import ./kitchen { Place }
import ./mind { Wait }
import ./orders { Cue, Doing }
import ./routes { steps_ahead }
import ./senses { look, seems }

// Says that on this beat, a cue in the waiter's wait names the egg, or has "somebody" for it.
pub spec fn is_waiting_for(drill: Drill, beat: Size, waiter: Egg, egg: Egg) -> Bool {
  drill.frames.get(beat) is some(frame)
    and frame.turn(waiter).wait is some(wait)
    and (has_cue_about(wait, egg) or has_somebody_for(drill, beat, waiter, wait, egg))
}

pub spec fn has_cue_about(wait: Wait, egg: Egg) -> Bool {
  any cue in wait.cues { cue is :about(:egg(named), _) and named == egg }
}

pub spec fn has_somebody_for(drill: Drill, beat: Size, waiter: Egg, wait: Wait, egg: Egg) -> Bool {
  egg != waiter
    and any cue in wait.cues { is_somebody(drill, beat, waiter, wait.is_veto, egg, cue) }
}

// Waiting to hear a knock counts as waiting for somebody to knock.
pub spec fn is_somebody(
  drill: Drill,
  beat: Size,
  waiter: Egg,
  is_veto: Bool,
  egg: Egg,
  cue: Cue,
) -> Bool {
  doing: Doing = match cue {
    :about(:anybody, wanted) => wanted
    :hears(signal) => :signals(signal)
    else => return false
  }

  if not is_veto { return is_hoped_for(drill, beat, waiter, egg, doing) }
  drill.frames.get(beat - 1) is some(before) and is_noticed_doing(before, egg, waiter, doing)
}

// The egg seems to the waiter to be doing it, and that isn't because of some other sound.
pub spec fn is_noticed_doing(frame: Frame, egg: Egg, waiter: Egg, doing: Doing) -> Bool {
  seems(look(frame.scene, waiter), frame.memory(waiter), :egg(egg), doing)
    and if doing is :signals(signal) { frame.scene.figure(egg).deed == :signal(signal) }
}

// Of the eggs that might do it, these are the ones that come through, or else all.
pub spec fn is_hoped_for(drill: Drill, beat: Size, waiter: Egg, egg: Egg, doing: Doing) -> Bool {
  might_do(drill, beat, waiter, egg, doing)
    and (comes_through(drill, beat, waiter, egg, doing) or every other: Egg {
      not might_do(drill, beat, waiter, other, doing)
        or not comes_through(drill, beat, waiter, other, doing)
    })
}

pub spec fn might_do(drill: Drill, beat: Size, waiter: Egg, egg: Egg, doing: Doing) -> Bool {
  has_order_to(drill, beat, waiter, egg, doing)
    or (egg != waiter and doing is :at(place) and stands_at(drill, beat, egg, place))
}

// As the beat begins, the egg is in play at the place.
spec fn stands_at(drill: Drill, beat: Size, egg: Egg, place: Place) -> Bool {
  drill.frames.get(beat - 1) is some(before)
    and before.scene.is_in_play(egg)
    and before.scene.figure(egg).place == place
}

// As the beat begins, one of the egg's orders is to do it, or has a step that would make it so.
spec fn has_order_to(drill: Drill, beat: Size, waiter: Egg, egg: Egg, doing: Doing) -> Bool {
  if not 1 <= beat < drill.frames.size { return false }
  before = drill.frames[beat - 1].scene
  part = drill.plan.part(egg)
  orders = part[min(drill.frames[beat].turn(egg).order, part.size)..]
  egg != waiter and before.is_in_play(egg) and match doing {
    :signals(signal) => any order in orders { order.action == :signal(signal) }
    :holds(prop) => any order in orders { order.action == :hold(prop) }
    else => any step in steps_ahead(orders, before.figure(egg).place) {
      doing.is_met_by_step(step.from, step.to, before.figure(waiter).place, before.lighting)
    }
  }
}

// The egg isn't waiting for any egg, and does it now or later.
pub spec fn comes_through(drill: Drill, beat: Size, waiter: Egg, egg: Egg, doing: Doing) -> Bool {
  drill.frames.get(beat) is some(frame)
    and (if frame.turn(egg).wait is some(wait) {
      every cue in wait.cues { cue is not :about(:egg(_) | :anybody, _) | :hears(_) }
    })
    and any later in drill.frames[beat..] { is_noticed_doing(later, egg, waiter, doing) }
}

// Says that the waiter's order is held up by a cue about the egg, going by its orders and senses.
pub spec fn is_held_up_by(drill: Drill, beat: Int, waiter: Egg, egg: Egg) -> Bool {
  if not 1 <= beat < drill.frames.size { return false }
  before = drill.frames[beat - 1]
  orders = drill.plan.part(waiter)
  index = drill.frames[beat].turn(waiter).order
  now = situation(orders, before.turn(waiter).mind, look(before.scene, waiter), index)
  before.scene.is_in_play(waiter)
    and index < orders.size
    and any doing: Doing { now.is_held_up_by(:about(:egg(egg), doing)) }
}

// A wait names an egg just if a cue about that egg is holding the waiter up.
pub proof fn waits_are_real(drill: Drill, beat: Size, waiter: Egg, egg: Egg) {
  require 1 <= beat < drill.frames.size

  claim is_held_up_by(drill, beat, waiter, egg)
    == (drill.frames[beat].turn(waiter).wait is some(wait) and has_cue_about(wait, egg))

  prove if drill.frames[beat - 1].scene.is_in_play(waiter) {
    is_dutiful(drill.plan, drill.frames[beat - 1], drill.frames[beat], waiter)
  } else {
    drill.frames[beat].turn(waiter).wait is none
  }
}
