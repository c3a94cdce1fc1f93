// Establishes what the dark kept an egg from seeing, by asking what it would have noticed from the
// same spots with the lights on.
import ./crew { Egg }
import ./drill { Drill }
import ./mind { Evidence, Mind, think }
import ./orders { Cue }
import ./scene { Scene }
import ./senses { View, look }

// Returns the views that the egg would have had with the lights on, up to and including this beat.
fn lit_views(drill: Drill, beat: Size, egg: Egg) -> List<View> {
  drill.frames[..=beat].map(frame => look(Scene { ..frame.scene, lighting: :on }, egg))
}

// Whether the egg missed the cue on this beat only because it was dark.
pub fn hid(drill: Drill, beat: Size, egg: Egg, cue: Cue) -> Bool {
  :about(who, doing) = cue else return false
  frame = drill.frames[beat]
  if frame.scene.lighting == :on { return false }
  views = lit_views(drill, beat, egg)
  views[beat].suggests(views, who, doing)
    and not look(frame.scene, egg).suggests(frame.memory(egg), who, doing)
}

// Returns what the dark hid from an egg that had a mishap on this beat: the cues that it was
// waiting for, or else those that would have called off its order.
pub fn hidden_before_mishap(drill: Drill, beat: Size, egg: Egg) -> List<Evidence> {
  if drill.job.lighting == :on { return [] }
  turn = drill.frames[beat].turn(egg)
  if turn.wait is some(wait) {
    if wait.is_veto { return [] }
    return wait.cues.filter_map(cue => {
      last = try drill.frames[..beat].last_where(frame => hid(drill, frame.scene.beat, egg, cue))
      Evidence { cue, beat: last.scene.beat }
    })
  }

  for earlier in reverse 0..beat {
    if drill.frames[earlier + 1].turn(egg).order != turn.order { break }
    warnings = hidden_warnings(drill, earlier, egg, turn.order)
    if not warnings.is_empty() { return warnings }
  }

  []
}

// Returns the hidden cues of this beat on which the egg would have skipped the order with this
// index, held back from it or stopped it.
fn hidden_warnings(drill: Drill, beat: Size, egg: Egg, index: Size) -> List<Evidence> {
  views = lit_views(drill, beat, egg)
  mind = Mind { ..drill.frames[beat].turn(egg).mind, memory: views[..beat] }
  think(drill.plan.part(egg), mind, views[beat]).decisions
    .filter(decision => decision.order == index and decision.verdict != :began)
    .flat_map(decision => Set.of(decision.evidence).keys())
    .filter(item => hid(drill, beat, egg, item.cue))
}
