// Runs the plan from the first beat to the last, and keeps the record that the inquiry reads.
import ./crew { Egg, crew_size, per_egg }
import ./evening { Evening, last_beat }
import ./mind { Turn, think }
import ./plan { Plan }
import ./scene { Occasion, Scene }
import ./senses { look }

// One beat: what each egg chose to do, and how the kitchen stood afterward.
pub data Frame { turns: [Turn; crew_size], scene: Scene }

pub fn Frame.turn(self, egg: Egg) -> read Turn { @turns[Int(egg)] }

// `frames` has one frame for each beat, from beat 0.
pub type Drill {
  pub readonly plan: Plan,
  pub readonly evening: Evening,
  pub readonly occasion: Occasion,
  pub readonly frames: List<Frame>,
}
  claim @frames.size > 0
  claim every beat, frame in @frames { frame.scene.beat == beat }

  // No egg is lost in a rehearsal.
  claim if @occasion == :rehearsal {
    every frame in @frames { nobody_is_lost(frame.scene) }
  }

  // An egg acts only on its own orders and what it could see or hear.
  claim every egg: Egg { @frames[0].turn(egg) == Turn {} }
  claim every beat in 1..@frames.size { follows(@plan, @frames[beat - 1], @frames[beat]) }

spec fn nobody_is_lost(scene: Scene) -> Bool {
  every egg: Egg { scene.figure(egg).fate is not :lost(_, _) }
}

// Says that each egg in play did just what `think` makes of its part, its mind and its view.
spec fn follows(plan: Plan, before: Frame, frame: Frame) -> Bool {
  every egg: Egg {
    frame.scene.figure(egg).deed == frame.turn(egg).deed
      and if before.scene.is_in_play(egg) {
        frame.turn(egg) == think(plan.part(egg), before.turn(egg).mind, look(before.scene, egg))
      } else {
        frame.turn(egg) == Turn {}
      }
  }
}

pub fn Drill.run(plan: Plan, evening: Evening, occasion: Occasion) -> Drill {
  claim result.plan == plan and result.evening == evening and result.occasion == occasion

  var frames: List<Frame> = [Frame { turns: [Turn {}; crew_size], scene: Scene.opening(evening) }]
  while frames.size <= last_beat {
    frame = frames[frames.size - 1].next(plan, evening, occasion)
    if frame.is_at_rest() { break }
    frames.push(frame)
    if frame.has_nobody_inside() { break }
  }

  Drill { plan, evening, occasion, frames }
}

fn Frame.next(self, plan: Plan, evening: Evening, occasion: Occasion) -> Frame {
  require @scene.beat < last_beat

  claim follows(plan, self, result) and result.scene.beat == @scene.beat + 1
  claim if occasion == :rehearsal and nobody_is_lost(@scene) { nobody_is_lost(result.scene) }

  turns = per_egg(egg => @next_turn(plan, egg))
  Frame { turns, scene: @scene.advance(per_egg(egg => turns[Int(egg)].deed), evening, occasion) }
}

fn Frame.next_turn(self, plan: Plan, egg: Egg) -> Turn {
  if not @scene.is_in_play(egg) { return Turn {} }
  think(plan.part(egg), @turn(egg).mind, look(@scene, egg))
}

// Whether every egg had run out of orders, or out of luck, before this beat.
fn Frame.is_at_rest(self) -> Bool {
  @turns.all(turn => turn.deed == :idle and turn.wait is none and turn.decisions.is_empty())
}

fn Frame.has_nobody_inside(self) -> Bool {
  Egg.all.all(egg => @scene.is_free(egg) or not @scene.is_in_play(egg))
}

pub fn Drill.last_scene(self) -> Scene { @frames[@frames.size - 1].scene }

pub fn Drill.is_clean(self) -> Bool { Egg.all.all(egg => @last_scene().is_free(egg)) }
