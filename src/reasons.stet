// Ties the reasons in a drill's record to its scenes.
import ./clauses { cites, has_part, situation }
import ./crew { Egg }
import ./drill { Drill, is_dutiful, mishaps_are_final }
import ./kitchen { Place }
import ./mind { Evidence }
import ./orders { Cue, Departure }
import ./senses { is_so, look, seems, seems_mimicked, seems_heard }

// Says that the egg noticed the cue on the beat that the evidence names, which was before `beat`.
pub spec fn was_noticed(drill: Drill, egg: Egg, item: Evidence, beat: Int) -> Bool {
  item.beat < beat <= drill.frames.size and match item.cue {
    :about(who, doing) => {
      frame = drill.frames[item.beat]
      seems(look(frame.scene, egg), frame.memory(egg), who, doing)
    }
    :hears(signal) => seems_heard(look(drill.frames[item.beat].scene, egg), signal)
    :noise(signal) => seems_mimicked(look(drill.frames[item.beat].scene, egg), signal)
    :beat_over(number) => item.beat >= number
    :beats_passed(_) => true  // `clauses.Situation.is_ground` says where the count starts.
  }
}

pub spec fn has_true_evidence(drill: Drill, egg: Egg, beat: Int) -> Bool {
  0 <= beat < drill.frames.size and every decision in drill.frames[beat].turn(egg).decisions {
    every item in decision.evidence { was_noticed(drill, egg, item, beat) }
  }
}

// Says that the egg remembers its view of each earlier beat, and nothing else.
pub spec fn has_true_memory(drill: Drill, egg: Egg, beat: Int) -> Bool {
  0 <= beat < drill.frames.size
    and drill.frames[beat].turn(egg).mind.memory.size == beat
    and every at, view in drill.frames[beat].turn(egg).mind.memory {
      view == look(drill.frames[at].scene, egg) and view.beat == at
    }
}

pub proof fn memory_is_true(drill: Drill, egg: Egg, beat: Int) {
  require 0 <= beat < drill.frames.size
  require beat == 0 or drill.frames[beat - 1].scene.is_in_play(egg)
  decreases beat

  claim has_true_memory(drill, egg, beat)

  if beat > 0 {
    memory_is_true(drill, egg, beat - 1)
    prove is_dutiful(drill.plan, drill.frames[beat - 1], drill.frames[beat], egg)
  }
}

// Says that on this beat, the egg was at the place and in the witness's sight.
spec fn was_seen_at(drill: Drill, witness: Egg, egg: Egg, place: Place, beat: Int) -> Bool {
  drill.frames.get(beat) is some(frame)
    and is_so(frame.scene, witness, egg, :at(place))
    and is_so(frame.scene, witness, egg, :in_sight)
}

// A witness takes an egg to have left a place just if it saw the egg there itself, on an earlier
// beat, and can tell that it isn't there now.
pub proof fn leaving_is_witnessed(
  drill: Drill,
  witness: Egg,
  egg: Egg,
  departure: Departure,
  beat: Int,
) {
  require 1 <= beat < drill.frames.size and drill.frames[beat - 1].scene.is_in_play(witness)

  spec now = drill.frames[beat]
  spec place = departure.place()
  claim seems(look(now.scene, witness), now.memory(witness), :egg(egg), :left(departure))
    == ((any earlier in 0..beat { was_seen_at(drill, witness, egg, place, earlier) })
      and is_so(now.scene, witness, egg, :not_at(place))
      and (is_so(now.scene, witness, egg, :in_sight)
        or now.scene.figure(witness).place.sees(place, now.scene.lighting)))

  memory_is_true(drill, witness, beat)
}

// The evidence for a decision is something that the egg really noticed on that beat.
pub proof fn evidence_is_true(drill: Drill, egg: Egg, beat: Int) {
  require 1 <= beat < drill.frames.size and drill.frames[beat - 1].scene.is_in_play(egg)

  claim has_true_evidence(drill, egg, beat)

  memory_is_true(drill, egg, beat)
  (before, turn) = (drill.frames[beat - 1], drill.frames[beat].turn(egg))
  prove is_dutiful(drill.plan, before, drill.frames[beat], egg)
  prove every decision in turn.decisions {
    every item in decision.evidence { was_noticed(drill, egg, item, beat) }
  } by {
    now = situation(
      drill.plan.part(egg),
      before.turn(egg).mind,
      look(before.scene, egg),
      decision.order,
    )
    prove now.is_ground(decision.verdict, item)
    prove any view in now.memory {
      view.beat == item.beat
        and (item.cue is :beats_passed(_) or clauses.shows(view, now.past(), item.cue))
    }

    if item.cue is :about(who, doing) {
      then = drill.frames[item.beat]
      if item.beat > 0 { mishaps_are_final(drill, item.beat - 1, beat - 1, egg) }
      memory_is_true(drill, egg, item.beat)
      senses.hindsight_adds_nothing(look(then.scene, egg), then.memory(egg), now.memory, who, doing)
    }
  }
}

// Says that by this beat, the egg had noticed each part of the order's `when` and `after`.
spec fn had_its_cue(drill: Drill, egg: Egg, index: Int, beat: Int) -> Bool {
  drill.plan.part(egg).get(index) is some(order) and every part: Cue {
    if has_part(order.when, egg, part) or has_part(order.after, egg, part) {
      any item: Evidence { item.cue == part and was_noticed(drill, egg, item, beat) }
    }
  }
}

// No egg lifts a finger for an order before its cue.
pub proof fn nobody_acts_before_its_cue(drill: Drill, egg: Egg, beat: Int) {
  require 0 <= beat < drill.frames.size
  decreases beat

  spec turn = drill.frames[beat].turn(egg)
  claim if drill.frames[beat].scene.figure(egg).deed != :idle {
    had_its_cue(drill, egg, turn.order, beat)
  }

  claim if turn.mind.has_begun and turn.mind.step < drill.plan.part(egg).size {
    had_its_cue(drill, egg, turn.mind.step, beat)
  }

  if beat > 0 and drill.frames[beat - 1].scene.is_in_play(egg) {
    before = drill.frames[beat - 1]
    nobody_acts_before_its_cue(drill, egg, beat - 1)
    evidence_is_true(drill, egg, beat)
    prove is_dutiful(drill.plan, before, drill.frames[beat], egg)
    now = situation(
      drill.plan.part(egg),
      before.turn(egg).mind,
      look(before.scene, egg),
      turn.order,
    )
    if turn.order < drill.plan.part(egg).size {
      prove now.view.viewer == egg and now.order == drill.plan.part(egg)[turn.order]
      prove if now.begins() { had_its_cue(drill, egg, turn.order, beat) } by {
        prove now.is_on_record(turn.order, turn.decisions) and now.calls_for(:began)
        if turn.decisions.first_where(each => each.order == turn.order and each.verdict == :began)
            is some(decision) {
          prove now.warrants(decision)
          prove every part: Cue {
            if now.rests_on(:began, part) { cites(decision.evidence, part) }
          }
        }
      }
    }
  }
}
