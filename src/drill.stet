// Runs the plan from the first beat to the last, and keeps the record that the inquiry reads.
import ./clauses { gives_true_reasons, obeys, waits_rightly }
import ./crew { Egg, crew_size, per_egg }
import ./decoy { Interest }
import ./evening { Evening, cat_place, last_beat }
import ./job { Job }
import ./kitchen { Place }
import ./mind { Turn, think }
import ./plan { Plan }
import ./scene { Figure, Occasion, Scene, leads_to }
import ./senses { View, look }

// One beat: what each egg chose to do, and how the kitchen stood afterward.
pub data Frame { turns: [Turn; crew_size], scene: Scene }

pub fn Frame.turn(self, egg: Egg) -> read Turn { @turns[Int(egg)] }

// Returns the egg's views of the beats before this one, or nothing once it's out of the running.
pub fn Frame.memory(self, egg: Egg) -> [View] { @turns[Int(egg)].mind.memory }

// `frames` has one frame for each beat, from beat 0.
pub type Drill {
  pub readonly plan: Plan,
  pub readonly job: Job,
  pub readonly evening: Evening,
  pub readonly occasion: Occasion,
  pub readonly frames: List<Frame>,
}
  claim @frames.size > 0
  claim every beat, frame in @frames { frame.scene.beat == beat }

  // No egg is lost in a rehearsal.
  claim if @occasion == :rehearsal {
    every frame in @frames { nobody_is_lost(frame.scene) }
  }

  // An egg acts only on its own orders and what it could see or hear.
  claim every egg: Egg { @frames[0].turn(egg) == Turn {} }
  claim every beat in 1..@frames.size { follows(@plan, @frames[beat - 1], @frames[beat]) }
  claim every beat in 1..@frames.size { all_are_dutiful(@plan, @frames[beat - 1], @frames[beat]) }

  // The eggs start in the carton, and each scene comes of the one before by the kitchen's rules.
  claim is_opening(@frames[0].scene, @job, @evening)
  claim every beat in 1..@frames.size {
    leads_to(@frames[beat - 1].scene, @frames[beat].scene, @job, @evening, @occasion)
  }

  // A drill goes on until it has reason to end, and no longer.
  claim every beat in 1..@frames.size { not @frames[beat].is_at_rest() }
  claim every beat in 1..@frames.size - 1 { not @frames[beat].has_nobody_inside() }
  claim may_end_on(@plan, @frames[@frames.size - 1])

spec fn may_end_on(plan: Plan, frame: Frame) -> Bool {
  frame.scene.beat == last_beat or frame.has_nobody_inside() or every egg: Egg {
    not frame.scene.is_in_play(egg)
      or is_still(think(plan.part(egg), frame.turn(egg).mind, look(frame.scene, egg)))
  }
}

spec fn is_opening(scene: Scene, job: Job, evening: Evening) -> Bool {
  scene.cat == (if job == :decoy { Place.floor } else { cat_place(evening, 0) })
    and scene.noise is none
    and scene.interest == Interest {}
    and scene.lighting == job.lighting
    and every egg: Egg {
      scene.figure(egg) == Figure { place: :carton, deed: :idle, fate: :in_play }
    }
}

spec fn nobody_is_lost(scene: Scene) -> Bool {
  every egg: Egg { scene.figure(egg).fate is not :lost(_, _) }
}

// Says that each egg in play did just what `think` makes of its part, its mind and its view.
spec fn follows(plan: Plan, before: Frame, frame: Frame) -> Bool {
  every egg: Egg {
    frame.scene.figure(egg).deed == frame.turn(egg).deed
      and if before.scene.is_in_play(egg) {
        frame.turn(egg) == think(plan.part(egg), before.turn(egg).mind, look(before.scene, egg))
      } else {
        frame.turn(egg) == Turn {}
      }
  }
}

// Says that the egg's turn is what the clauses of its orders call for, given what it had noticed.
pub spec fn is_dutiful(plan: Plan, before: Frame, frame: Frame, egg: Egg) -> Bool {
  (mind, view, turn) = (before.turn(egg).mind, look(before.scene, egg), frame.turn(egg))
  turn.mind.memory == mind.memory + [view]
    and obeys(plan.part(egg), mind, view, turn)
    and waits_rightly(plan.part(egg), mind, view, turn)
    and gives_true_reasons(plan.part(egg), mind, view, turn)
}

spec fn all_are_dutiful(plan: Plan, before: Frame, frame: Frame) -> Bool {
  every egg: Egg {
    if before.scene.is_in_play(egg) { is_dutiful(plan, before, frame, egg) }
  }
}

pub fn Drill.run(plan: Plan, job: Job, evening: Evening, occasion: Occasion) -> Drill {
  claim result.plan == plan
    and result.job == job
    and result.evening == evening
    and result.occasion == occasion

  var frames: List<Frame> = [
    Frame { turns: [Turn {}; crew_size], scene: Scene.opening(job, evening) },
  ]
  while frames.size <= last_beat {
    frame = frames[frames.size - 1].next(plan, job, evening, occasion)
    if frame.is_at_rest() { break }
    frames.push(frame)
    if frame.has_nobody_inside() { break }
  }

  Drill { plan, job, evening, occasion, frames }
}

fn Frame.next(self, plan: Plan, job: Job, evening: Evening, occasion: Occasion) -> Frame {
  require @scene.beat < last_beat

  claim follows(plan, self, result) and result.scene.beat == @scene.beat + 1
  claim all_are_dutiful(plan, self, result)
  claim leads_to(@scene, result.scene, job, evening, occasion)
  claim if occasion == :rehearsal and nobody_is_lost(@scene) { nobody_is_lost(result.scene) }

  turns = per_egg(egg => @next_turn(plan, egg))
  Frame {
    turns,
    scene: @scene.advance(per_egg(egg => turns[Int(egg)].deed), job, evening, occasion),
  }
}

fn Frame.next_turn(self, plan: Plan, egg: Egg) -> Turn {
  if not @scene.is_in_play(egg) { return Turn {} }
  think(plan.part(egg), @turn(egg).mind, look(@scene, egg))
}

// Whether every egg had run out of orders, or out of luck, before this beat.
fn Frame.is_at_rest(self) -> Bool {
  claim result == every egg: Egg { is_still(@turn(egg)) }

  @turns.all(turn => turn.deed == :idle and turn.wait is none and turn.decisions.is_empty())
}

spec fn is_still(turn: Turn) -> Bool {
  turn.deed == :idle and turn.wait is none and turn.decisions.size == 0
}

fn Frame.has_nobody_inside(self) -> Bool {
  Egg.all.all(egg => @scene.is_free(egg) or not @scene.is_in_play(egg))
}

pub fn Drill.last_scene(self) -> Scene { @frames[@frames.size - 1].scene }

// Whether an egg that was in play was still following an order on this beat.
pub fn Drill.has_orders_left(self, egg: Egg, beat: Size) -> Bool {
  @frames[beat].turn(egg).order < @plan.part(egg).size
}

pub fn Drill.is_clean(self) -> Bool {
  claim result == all_are_out(@last_scene())

  Egg.all.all(egg => @last_scene().is_free(egg))
}

pub spec fn all_are_out(scene: Scene) -> Bool {
  every egg: Egg {
    scene.figure(egg).place == :garden and scene.figure(egg).fate == :in_play
  }
}

// No egg gets further than the next place in a beat, or climbs, or gets down but from the counter.
pub proof fn nobody_leaps(drill: Drill, beat: Int, egg: Egg) {
  require 1 <= beat < drill.frames.size

  spec from = drill.frames[beat - 1].scene.figure(egg).place
  spec to = drill.frames[beat].scene.figure(egg).place
  claim from.distance(to) <= 1
  claim from.is_high == to.is_high or (from == :counter and to == :floor)

  (before, frame) = (drill.frames[beat - 1], drill.frames[beat])
  prove leads_to(before.scene, frame.scene, drill.job, drill.evening, drill.occasion)
  if before.scene.is_in_play(egg) {
    prove to == from or frame.turn(egg).deed == :roll(to)
    clauses.rolls_one_step(
      drill.plan.part(egg),
      before.turn(egg).mind,
      look(before.scene, egg),
      frame.turn(egg),
    )
  }
}

// An egg that has had a mishap stays as it was for the rest of the drill.
pub proof fn mishaps_are_final(drill: Drill, beat: Int, later: Int, egg: Egg) {
  require 0 <= beat <= later < drill.frames.size
  decreases later

  claim drill.frames[beat].scene.is_in_play(egg)
    or drill.frames[later].scene.figure(egg).fate == drill.frames[beat].scene.figure(egg).fate

  if beat < later { mishaps_are_final(drill, beat, later - 1, egg) }
}

// An egg can be seen on just those beats that it began in play, and its mishap only as it happens.
pub proof fn eggs_vanish_after_a_mishap(drill: Drill, beat: Int, egg: Egg) {
  require 1 <= beat < drill.frames.size

  spec was_in_play = drill.frames[beat - 1].scene.figure(egg).fate == :in_play
  spec now = drill.frames[beat].scene
  claim now.is_present(egg) == was_in_play
  claim (now.fresh_mishap(egg) is not none) == (was_in_play and now.figure(egg).fate != :in_play)

  // One that has vanished does nothing, which `senses.hears_all_within_earshot` takes as given.
  claim now.is_present(egg) or now.figure(egg).deed == :idle

  mishaps_are_past(drill, beat - 1, egg)
}

proof fn mishaps_are_past(drill: Drill, beat: Int, egg: Egg) {
  require 0 <= beat < drill.frames.size
  decreases beat

  claim if drill.frames[beat].scene.figure(egg).fate is :benched(_, at) | :lost(_, at) {
    at <= beat
  }

  if beat > 0 { mishaps_are_past(drill, beat - 1, egg) }
}

// The decoyed cat never leaps, climbs or gets into the garden, and sits still until it's drawn.
pub proof fn decoyed_cat_walks(drill: Drill, beat: Int) {
  require drill.job == :decoy and 0 <= beat < drill.frames.size
  decreases beat

  spec now = drill.frames[beat].scene
  claim now.cat is :basket | :bowl | :floor | :mat
  claim beat == 0 or now.cat.distance(drill.frames[beat - 1].scene.cat) <= 1
  claim now.cat == :floor or now.interest.lure is not none

  if beat > 0 { decoyed_cat_walks(drill, beat - 1) }
}

// Once a kind of sound has drawn the cat, no later sound of that kind does.
pub proof fn each_sound_draws_once(drill: Drill, beat: Int, later: Int) {
  require drill.job == :decoy and 0 <= beat <= later < drill.frames.size
  decreases later

  spec now = drill.frames[later].scene.interest
  claim if now.lure is some(lure) { now.is_used_up(lure.signal) }
  claim if drill.frames[beat].scene.interest.lure is some(first) {
    now.is_used_up(first.signal)
      and now.lure is some(last)
      and (last == first or last.signal != first.signal)
  }

  if later > 0 {
    each_sound_draws_once(drill, min(beat, later - 1), later - 1)
  }
}

// If a plan works in one drill, it works in any other on that evening, such as the real night.
pub proof fn what_works_once_works_again(first: Drill, second: Drill) {
  require first.plan == second.plan and first.job == second.job and first.evening == second.evening
  require all_are_out(first.last_scene())

  claim all_are_out(second.last_scene())

  last = first.frames.size - 1
  goes_the_same_way(first, second, last)

  // With everybody out, the second drill ends on this beat too.
  prove last > 0 and second.frames[last].has_nobody_inside()
}

proof fn goes_the_same_way(first: Drill, second: Drill, beat: Int) {
  require first.plan == second.plan and first.job == second.job and first.evening == second.evening
  require all_are_out(first.last_scene()) and 0 <= beat < first.frames.size
  decreases beat

  claim beat < second.frames.size and is_alike(first.frames[beat], second.frames[beat])

  if beat > 0 {
    goes_the_same_way(first, second, beat - 1)
    prove every egg: Egg { first.frames[beat].scene.is_in_play(egg) } by {
      mishaps_are_final(first, beat, first.frames.size - 1, egg)
    }

    prove follows(first.plan, first.frames[beat - 1], first.frames[beat])
    prove first.frames[beat - 1] == second.frames[beat - 1]
    prove first.frames[beat - 1].scene.beat != last_beat
    prove not first.frames[beat - 1].has_nobody_inside()

    // The first drill had no reason to end here, so nor has the second.
    prove not may_end_on(first.plan, first.frames[beat - 1])
    prove beat < second.frames.size
    prove follows(first.plan, first.frames[beat - 1], second.frames[beat])
    prove every egg: Egg {
      first.frames[beat].turn(egg) == second.frames[beat].turn(egg)
    }

    scene.occasion_only_matters_in_mishaps(
      first.frames[beat - 1].scene,
      first.frames[beat].scene,
      second.frames[beat].scene,
      first.job,
      first.evening,
      first.occasion,
      second.occasion,
    )
  }
}

spec fn is_alike(a: Frame, b: Frame) -> Bool {
  a.scene.beat == b.scene.beat
    and a.scene.cat == b.scene.cat
    and a.scene.noise == b.scene.noise
    and a.scene.lighting == b.scene.lighting
    and a.scene.interest == b.scene.interest
    and every egg: Egg {
      a.turn(egg) == b.turn(egg) and a.scene.figure(egg) == b.scene.figure(egg)
    }
}
