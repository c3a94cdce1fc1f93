// What when, after, until and unless mean. `mind.think` is proved to keep to this, and shares no
// code with it but the map of the kitchen.
import ./crew { Egg }
import ./kitchen { Place, Signal, can_hold, is_through_flap }
import ./mind { Decision, Evidence, Mind, Turn, Verdict, Wait }
import ./orders { Cue, Order }
import ./scene { Deed }
import ./senses { View, seems, seems_mimicked, seems_heard }

// What an egg goes by besides a view: the others that it remembers, and the beat from which "3
// beats have passed" is counted.
pub spec data Past { memory: List<View>, since: Int }

pub spec fn shows(view: View, past: Past, cue: Cue) -> Bool {
  match cue {
    :about(who, doing) => seems(view, past.memory, who, doing)
    :hears(signal) => seems_heard(view, signal)
    :noise(signal) => seems_mimicked(view, signal)
    :beats_passed(count) => view.beat >= past.since + count
    :beat_over(beat) => view.beat >= beat
  }
}

pub spec fn shows_all(view: View, past: Past, cues: [Cue]) -> Bool {
  every cue in cues { shows(view, past, cue) }
}

pub spec fn ever_shows(views: [View], past: Past, cue: Cue) -> Bool {
  any view in views { shows(view, past, cue) }
}

// A cue about everybody has a part for each other egg. Any other has one, with a name for "you".
pub spec fn is_part_of(part: Cue, cue: Cue, viewer: Egg) -> Bool {
  match cue {
    :about(:everybody, doing) => part is :about(:egg(egg), same) and egg != viewer and same == doing
    :about(:you, doing) => part == :about(:egg(viewer), doing)
    else => part == cue
  }
}

pub spec fn has_part(cues: [Cue], viewer: Egg, part: Cue) -> Bool {
  any cue in cues { is_part_of(part, cue, viewer) }
}

// Says that the clause calls for this part of a cue, and none of the views has it.
pub spec fn lacks(views: [View], past: Past, cues: [Cue], viewer: Egg, part: Cue) -> Bool {
  has_part(cues, viewer, part) and not ever_shows(views, past, part)
}

proof fn cue_is_its_parts(view: View, past: Past, cue: Cue) {
  claim shows(view, past, cue) == every part: Cue {
    if is_part_of(part, cue, view.viewer) { shows(view, past, part) }
  }

  if cue is :about(who, doing) {
    prove every egg: Egg {
      part = Cue.about(:egg(egg), doing)
      shows(view, past, part) == seems(view, past.memory, :egg(egg), doing)
        and is_part_of(part, cue, view.viewer)
          == (who == :egg(egg)
            or (who == :you and egg == view.viewer)
            or (who == :everybody and egg != view.viewer))
    }
  }
}

pub proof fn clause_is_its_parts(view: View, past: Past, cues: [Cue]) {
  claim shows_all(view, past, cues)
    == every part: Cue { not lacks([view], past, cues, view.viewer, part) }

  prove every cue in cues {
    shows(view, past, cue) == every part: Cue {
      if is_part_of(part, cue, view.viewer) { shows(view, past, part) }
    }
  } by {
    cue_is_its_parts(view, past, cue)
  }
}

// How an egg stands with one of its orders, as a beat begins. `memory` ends with `view`.
pub spec data Situation {
  order: Order,
  view: View,
  memory: List<View>,
  has_begun: Bool,
  since: Int,
}

// An order after the one that the egg had got to comes up afresh on this beat.
pub spec fn situation(orders: [Order], mind: Mind, view: View, index: Int) -> Situation {
  Situation {
    order: orders.get(index) else Order { action: :wait },
    view,
    memory: mind.memory + [view],
    has_begun: index == mind.step and mind.has_begun,
    since: if index == mind.step { mind.since } else { view.beat },
  }
}

pub spec fn Situation.past(self) -> Past { Past { memory: @memory, since: @since } }

// All of `when` is so now, and each part of `after` has been so at some time.
pub spec fn Situation.is_cued(self) -> Bool {
  shows_all(@view, @past(), @order.when) and every part: Cue {
    not lacks(@memory, @past(), @order.after, @view.viewer, part)
  }
}

// The cue has come, but all of `unless` is so.
pub spec fn Situation.is_vetoed(self) -> Bool {
  not @has_begun
    and @is_cued()
    and @order.unless.size > 0
    and shows_all(@view, @past(), @order.unless)
}

pub spec fn Situation.is_skipped(self) -> Bool { @is_vetoed() and @order.when.size == 0 }
pub spec fn Situation.begins(self) -> Bool { not @has_begun and @is_cued() and not @is_vetoed() }
pub spec fn Situation.is_under_way(self) -> Bool { @has_begun or @begins() }

// The beat from which `until` counts.
pub spec fn Situation.began_on(self) -> Int {
  if @has_begun { @since } else { @view.beat }
}

pub spec fn Situation.until_past(self) -> Past { Past { memory: @memory, since: @began_on() } }

pub spec fn Situation.is_fetching(self) -> Bool {
  @order.action is :hold(prop) and not can_hold(@view.place, prop)
}

pub spec fn Situation.is_until_so(self) -> Bool {
  @order.until.size > 0 and shows_all(@view, @until_past(), @order.until)
}

// `until` isn't looked at on the way to a prop, or as the order begins on the same kind of signal.
pub spec fn Situation.stops(self) -> Bool {
  @is_under_way()
    and @is_until_so()
    and not @is_fetching()
    and (@has_begun or not has_one_signal_for_both(@order))
}

pub spec fn has_one_signal_for_both(order: Order) -> Bool {
  any signal: Signal {
    mentions(order.until, signal)
      and (mentions(order.when, signal) or mentions(order.after, signal))
  }
}

pub spec fn mentions(cues: [Cue], signal: Signal) -> Bool {
  any cue in cues {
    cue is :about(_, :signals(heard)) | :hears(heard) | :noise(heard) and heard == signal
  }
}

// Where the order is taking the egg, if anywhere.
pub spec fn Situation.goal(self) -> Place? {
  if not @is_under_way() or @stops() { return none }
  match @order.action {
    :go(place) => place
    :hold(:towel) if @is_fetching() => :counter
    :hold(:flap) if @is_fetching() => :mat
    else => none
  }
}

pub spec fn Situation.finds_no_way(self) -> Bool {
  @goal() is some(goal) and goal.is_high and not @view.place.is_high
}

// Whether the egg is through with the order before this beat, and goes straight on to the next.
pub spec fn Situation.is_over(self) -> Bool {
  @is_skipped() or @stops() or @goal() == @view.place or @finds_no_way()
}

pub spec fn Situation.is_shut_in(self) -> Bool {
  @goal() is some(goal)
    and @view.place.step_toward(goal) is some(next)
    and is_through_flap(@view.place, next)
    and not seems(@view, @memory, :anybody, :holds(:flap))
}

// What the egg does about an order that isn't over.
pub spec fn Situation.deed(self) -> Deed {
  if not @is_under_way() or @is_shut_in() { return :idle }
  if @goal() is some(goal) and @view.place.step_toward(goal) is some(next) { return :roll(next) }
  match @order.action {
    :hold(prop) => :hold(prop)
    :signal(signal) => :signal(signal)
    :go(_) | :wait => :idle
  }
}

// Says how an order that isn't over stands afterward. One that has no `until`, and nowhere to go,
// takes just this beat.
pub spec fn Situation.leaves(self, index: Int, mind: Mind) -> Bool {
  if not @is_under_way() {
    mind.step == index and not mind.has_begun and mind.since == @since
  } else if @goal() is none and @order.until.size == 0 {
    mind.step == index + 1 and not mind.has_begun and mind.since == @view.beat + 1
  } else {
    mind.step == index
      and mind.has_begun
      and mind.since == if @is_fetching() { @view.beat + 1 } else { @began_on() }
  }
}

// Says that the egg passes just the orders that are over, and does what the next one calls for.
pub spec fn obeys(orders: [Order], mind: Mind, view: View, turn: Turn) -> Bool {
  now = situation(orders, mind, view, turn.order)
  min(mind.step, orders.size) <= turn.order <= orders.size
    and (every index in mind.step..turn.order { situation(orders, mind, view, index).is_over() })
    and if turn.order < orders.size {
      not now.is_over() and turn.deed == now.deed() and now.leaves(turn.order, turn.mind)
    } else {
      turn.deed == :idle and turn.mind.step >= orders.size
    }
}

pub proof fn rolls_one_step(orders: [Order], mind: Mind, view: View, turn: Turn) {
  require obeys(orders, mind, view, turn)

  claim if turn.deed is :roll(to) {
    view.place.distance(to) == 1
      and (view.place.is_high == to.is_high or (view.place == :counter and to == :floor))
  }
}

// Says that this part of a cue is one that's holding the egg up, in an order that isn't over.
pub spec fn Situation.is_held_up_by(self, part: Cue) -> Bool {
  if @is_vetoed() { return has_part(@order.unless, @view.viewer, part) }
  if not @is_under_way() {
    return lacks(@memory, @past(), @order.after, @view.viewer, part)
      or lacks([@view], @past(), @order.when, @view.viewer, part)
  }

  if @goal() is not none {
    return @is_shut_in() and part == :about(:anybody, :holds(:flap))
  }

  (@order.action == :wait or @began_on() < @view.beat)
    and lacks([@view], @until_past(), @order.until, @view.viewer, part)
}

// Says that there's a wait just if the egg is held up, and that it lists just what's holding it up.
pub spec fn Situation.has_wait(self, wait: Wait?) -> Bool {
  if wait is some(waiting) {
    waiting.cues.size > 0
      and waiting.is_veto == @is_vetoed()
      and every part: Cue { waiting.cues.has(part) == @is_held_up_by(part) }
  } else {
    every part: Cue { not @is_held_up_by(part) }
  }
}

pub spec fn waits_rightly(orders: [Order], mind: Mind, view: View, turn: Turn) -> Bool {
  if turn.order < orders.size {
    situation(orders, mind, view, turn.order).has_wait(turn.wait)
  } else {
    turn.wait is none
  }
}

pub spec fn cites(evidence: [Evidence], part: Cue) -> Bool {
  any item in evidence { item.cue == part }
}

// Says that the evidence is for a part of the clause, and is in the view of the beat that it names.
pub spec fn backs(item: Evidence, views: [View], past: Past, cues: [Cue], viewer: Egg) -> Bool {
  has_part(cues, viewer, item.cue)
    and any view in views { view.beat == item.beat and shows(view, past, item.cue) }
}

pub spec fn Situation.calls_for(self, verdict: Verdict) -> Bool {
  match verdict {
    :began => @begins()
    :stopped => @stops()
    :skipped => @is_skipped()
    :held_back => @is_vetoed() and not @is_skipped()
    :found_no_way => @finds_no_way()
  }
}

pub spec fn Situation.is_ground(self, verdict: Verdict, item: Evidence) -> Bool {
  viewer = @view.viewer
  match verdict {
    :began => backs(item, @memory, @past(), @order.after, viewer)
      or backs(item, [@view], @past(), @order.when, viewer)
    :stopped => backs(item, [@view], @until_past(), @order.until, viewer)
    :skipped | :held_back => backs(item, [@view], @past(), @order.unless, viewer)
    :found_no_way => false
  }
}

pub spec fn Situation.rests_on(self, verdict: Verdict, part: Cue) -> Bool {
  viewer = @view.viewer
  match verdict {
    :began => has_part(@order.after, viewer, part) or has_part(@order.when, viewer, part)
    :stopped => has_part(@order.until, viewer, part)
    :skipped | :held_back => has_part(@order.unless, viewer, part)
    :found_no_way => false
  }
}

// Says that the decision is the right one, and that its evidence is true and leaves nothing out.
pub spec fn Situation.warrants(self, decision: Decision) -> Bool {
  @calls_for(decision.verdict)
    and (every item in decision.evidence { @is_ground(decision.verdict, item) })
    and every part: Cue {
      if @rests_on(decision.verdict, part) { cites(decision.evidence, part) }
    }
}

// Says that each verdict that the order with this index calls for is among the decisions.
pub spec fn Situation.is_on_record(self, index: Int, decisions: [Decision]) -> Bool {
  every verdict: Verdict {
    if @calls_for(verdict) {
      any decision in decisions { decision.order == index and decision.verdict == verdict }
    }
  }
}

// Says that the turn has every decision about the orders that came up, and only warranted ones.
pub spec fn gives_true_reasons(orders: [Order], mind: Mind, view: View, turn: Turn) -> Bool {
  end = min(turn.order + 1, orders.size)
  (every decision in turn.decisions {
    mind.step <= decision.order < end
      and situation(orders, mind, view, decision.order).warrants(decision)
  })
    and every index in mind.step..end {
      situation(orders, mind, view, index).is_on_record(index, turn.decisions)
    }
}
