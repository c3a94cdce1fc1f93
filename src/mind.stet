// How an egg decides what to do. It's given its own orders and its own view, and never the scene.
import ./clauses {
  Past, Situation, backs, cites, ever_shows, gives_true_reasons, has_one_signal_for_both, has_part,
  is_part_of, lacks, mentions, obeys, shows, shows_all, situation, waits_rightly,
}
import ./crew { Egg }
import ./evening { Beat }
import ./kitchen { Place, Signal, can_hold, is_through_flap, post_for }
import ./orders { Action, Cue, Order }
import ./scene { Deed }
import ./senses { View }

pub data Mind {
  memory: List<View> = [],  // One view for each beat so far.
  step: Size = 0,           // The index of the order that it has got to.
  has_begun: Bool = false,
  since: Int = 0,  // The beat from which "3 beats have passed" is counted.
}

// A cue, and the beat on which the egg noticed it.
pub data Evidence { cue: Cue, beat: Beat }

pub type Verdict = began | stopped | skipped | held_back | found_no_way

// Something that an egg decided about the order with this index, and on what evidence.
pub data Decision { order: Size, verdict: Verdict, evidence: List<Evidence> = [] }

// An egg is waiting for all of the cues to be so, or if `is_veto`, for that to end.
pub data Wait { cues: List<Cue>, is_veto: Bool = false }

// What an egg does on one beat, and why.
pub data Turn {
  mind: Mind = Mind {},  // Its mind afterward.
  order: Size = 0,       // The index of the order that it's following, unless it has run out.
  deed: Deed = :idle,
  wait: Wait? = none,
  decisions: List<Decision> = [],
}

// Whether doing the deed is a way to carry out the action.
pub spec fn serves(deed: Deed, action: Action) -> Bool {
  match deed {
    :idle => true
    :roll(_) => action is :go(_) | :hold(_)
    :hold(prop) => action == :hold(prop)
    :signal(signal) => action == :signal(signal)
  }
}

// Decides on the next beat's deed, from the view of the beat that has just ended.
pub fn think(orders: [Order], mind: Mind, view: View) -> Turn {
  claim result.deed == :idle
    or (result.order < orders.size and serves(result.deed, orders[result.order].action))
  claim result.mind.memory == mind.memory + [view]

  // It does just what the clauses of its orders call for, and neither early nor late.
  claim obeys(orders, mind, view, result)

  // An egg that's held up has a wait, which lists just the cues that are holding it up.
  claim waits_rightly(orders, mind, view, result)

  // The evidence for each decision is what the egg noticed, on the beat that it names.
  claim gives_true_reasons(orders, mind, view, result)

  // No egg stands idle without saying what for, unless it has run out of orders or been told to
  // wait.
  claim if result.deed == :idle and result.wait is none and result.order < orders.size {
    orders[result.order].action == :wait
  }

  var turn = Turn { mind: Mind { ..mind, memory: mind.memory + [view] } }

  // An order that's skipped or already done takes no time, so the egg goes straight to the next.
  for index in mind.step..orders.size {
    invariant turn.mind.step == index and turn.deed == :idle and turn.wait is none

    // Only an order that's over is passed.
    invariant every done in mind.step..index { situation(orders, mind, view, done).is_over() }

    invariant every decision in turn.decisions {
      mind.step <= decision.order < index
        and situation(orders, mind, view, decision.order).warrants(decision)
    }

    invariant every done in mind.step..index {
      situation(orders, mind, view, done).is_on_record(done, turn.decisions)
    }

    prove turn.mind.facing(orders[index], view) == situation(orders, mind, view, index)
    turn.order = index
    if turn.follow(orders[index], view) == :busy { return turn }
    turn.mind.move_on(view.beat)
  }

  turn.order = orders.size
  turn
}

// Whether an order takes up this beat, or is over before it.
type Progress = busy | over

spec fn Mind.past(self) -> Past { Past { memory: @memory, since: @since } }

spec fn Mind.facing(self, order: Order, view: View) -> Situation {
  Situation { order, view, memory: @memory, has_begun: @has_begun, since: @since }
}

// Says that `after` has the decisions of `before`, and warranted ones about the order at `index`.
spec fn adds_warranted(before: [Decision], after: [Decision], index: Int, now: Situation) -> Bool {
  (every decision in before { after.has(decision) }) and every decision in after {
    before.has(decision) or (decision.order == index and now.warrants(decision))
  }
}

fn Turn.follow(edit self, order: Order, view: View) -> Progress {
  claim if old @deed == :idle {
    serves(@deed, order.action) and (result == :busy or @deed == :idle)
  }

  claim @mind.memory == old @mind.memory and @order == old @order

  spec now = (old @mind).facing(order, view)
  claim (result == :over) == now.is_over()
  claim if result == :over { @mind.step == old @mind.step }
  claim if result == :busy { now.leaves(old @mind.step, @mind) }
  claim if result == :busy and old @deed == :idle { @deed == now.deed() }
  claim if old @wait is none {
    if result == :busy { now.has_wait(@wait) } else { @wait is none }
  }

  claim if result == :busy and @deed == :idle and @wait is none { order.action == :wait }
  claim adds_warranted(old @decisions, @decisions, @order, now)
  claim now.is_on_record(@order, @decisions)

  is_new = not @mind.has_begun
  if is_new and @try_to_begin(order, view) is some(progress) { return progress }
  if order.action is :hold(prop) and not can_hold(view.place, prop) {
    @mind.since = view.beat + 1  // The way there doesn't count toward "for 3 beats".
    return @head_for(post_for(prop), view)
  }

  until = @mind.assess(order.until, view)
  if until.is_met() and not (is_new and starts_and_stops_alike(order)) {
    @decide(:stopped, until.found)
    return :over
  }

  match order.action {
    :go(goal) => return @head_for(goal, view)
    :hold(prop) => @deed = :hold(prop)
    :signal(signal) => @deed = :signal(signal)
    :wait => {}
  }

  if order.until.is_empty() {
    @mind.move_on(view.beat + 1)
  } else if not until.is_met() and (order.action == :wait or @mind.since < view.beat) {
    // On its first beat of holding or signaling, an egg is doing something new and not yet waiting.
    @wait = Wait { cues: until.missing }
  }

  :busy
}

// In "when Meg hums, knock until Meg hums", the hum that starts the order mustn't also stop it.
pub fn starts_and_stops_alike(order: Order) -> Bool {
  claim result == has_one_signal_for_both(order)

  starts = order.when + order.after
  Signal.all.any(signal => listens_for(starts, signal) and listens_for(order.until, signal))
}

fn listens_for(cues: [Cue], signal: Signal) -> Bool {
  claim result == mentions(cues, signal)

  cues.any(cue => match cue {
    :about(_, doing) => doing == :signals(signal)
    :hears(sound) | :noise(sound) => sound == signal
    :beats_passed(_) | :beat_over(_) => false
  })
}

// Returns none if the order has now begun.
fn Turn.try_to_begin(edit self, order: Order, view: View) -> Progress? {
  require not @mind.has_begun

  spec now = (old @mind).facing(order, view)
  claim (result is none) == now.begins() and (result == :over) == now.is_skipped()
  claim @mind
    == if result is none {
      Mind { ..old @mind, has_begun: true, since: view.beat }
    } else {
      old @mind
    }

  claim @deed == old @deed and @order == old @order
  claim if result == :busy { @wait is not none and now.has_wait(@wait) } else { @wait == old @wait }
  claim adds_warranted(old @decisions, @decisions, @order, now)
  claim every verdict: Verdict {
    if verdict is :began | :skipped | :held_back and now.calls_for(verdict) {
      any decision in @decisions { decision.order == @order and decision.verdict == verdict }
    }
  }

  after = @mind.recall(order.after, view)
  when = @mind.assess(order.when, view)
  if not after.missing.is_empty() or not when.missing.is_empty() {
    @wait = Wait { cues: after.missing + when.missing }
    return :busy
  }

  unless = @mind.assess(order.unless, view)
  if unless.is_met() and order.when.is_empty() {
    @decide(:skipped, unless.found)
    return :over
  }

  if unless.is_met() {
    @decide(:held_back, unless.found)
    @wait = Wait { cues: unless.found.map(evidence => evidence.cue), is_veto: true }
    return :busy
  }

  @decide(:began, after.found + when.found)
  @mind.has_begun = true
  @mind.since = view.beat
  none
}

fn Turn.head_for(edit self, goal: Place, view: View) -> Progress {
  next = view.place.step_toward(goal) else {
    if view.place != goal { @decide(:found_no_way, []) }
    return :over
  }

  if is_through_flap(view.place, next)
      and not view.suggests(@mind.memory, :anybody, :holds(:flap)) {
    @wait = Wait { cues: [:about(:anybody, :holds(:flap))] }
  } else {
    @deed = :roll(next)
  }

  :busy
}

fn Turn.decide(edit self, verdict: Verdict, take evidence: List<Evidence>) {
  @decisions.push(Decision { order: @order, verdict, evidence })
}

fn Mind.move_on(edit self, beat: Int) {
  @step += 1
  @has_begun = false
  @since = beat
}

// A clause's cues, sorted into those that the egg has noticed and those that it hasn't.
type Assessment { found: List<Evidence>, missing: List<Cue> }

// A clause that the order doesn't have is never met.
fn Assessment.is_met(self) -> Bool { @missing.is_empty() and not @found.is_empty() }

// Says that each part of the clause is found if one of the views has it, and is missing if none
// has.
spec fn Assessment.sorts(self, views: [View], past: Past, cues: [Cue], viewer: Egg) -> Bool {
  (every part: Cue { @missing.has(part) == lacks(views, past, cues, viewer, part) })
    and (every item in @found { backs(item, views, past, cues, viewer) })
    and every part: Cue {
      cites(@found, part) == (has_part(cues, viewer, part) and ever_shows(views, past, part))
    }
}

fn Mind.assess(self, cues: [Cue], view: View) -> Assessment {
  claim result.sorts([view], @past(), cues, view.viewer)
  claim result.missing.is_empty() == shows_all(view, @past(), cues)
  claim result.is_met() == (cues.size > 0 and shows_all(view, @past(), cues))

  proof clauses.clause_is_its_parts(view, @past(), cues)
  @search(cues, view.viewer, [view])
}

// Returns the parts of the clause that aren't so in this view.
pub fn Mind.misses(self, cues: [Cue], view: View) -> List<Cue> { @assess(cues, view).missing }

fn Mind.recall(self, cues: [Cue], view: View) -> Assessment {
  claim result.sorts(@memory, @past(), cues, view.viewer)
  claim result.missing.is_empty()
    == every part: Cue { not lacks(@memory, @past(), cues, view.viewer, part) }

  @search(cues, view.viewer, @memory)
}

fn Mind.search(self, cues: [Cue], viewer: Egg, views: [View]) -> Assessment {
  claim result.sorts(views, @past(), cues, viewer)
  claim (result.found.is_empty() and result.missing.is_empty()) == cues.is_empty()

  var found = List<Evidence>(), missing = Set<Cue>()
  parts = cues.flat_map(cue => one_by_one(cue, viewer))
  prove parts.is_empty() == cues.is_empty()
  for at, cue in parts {
    invariant (found.is_empty() and missing.is_empty()) == (at == 0)
    invariant every part: Cue {
      missing.has(part) == (parts[..at].has(part) and not ever_shows(views, @past(), part))
    }

    invariant every part: Cue {
      cites(found, part) == (parts[..at].has(part) and ever_shows(views, @past(), part))
    }

    invariant every item in found { backs(item, views, @past(), cues, viewer) }

    if views.last_where(view => @notices(cue, view)) is some(view) {
      found.push(Evidence { cue, beat: view.beat })
    } else {
      missing.add(cue)
    }
  }

  Assessment { found, missing: missing.keys() }
}

// Puts names in place of "you" and "everybody", so that a wait says who is still missing.
fn one_by_one(cue: Cue, viewer: Egg) -> List<Cue> {
  claim result.size > 0
  claim every part: Cue { result.has(part) == is_part_of(part, cue, viewer) }

  match cue {
    :about(:everybody, doing) => viewer.others().map(egg => :about(:egg(egg), doing))
    :about(:you, doing) => [:about(:egg(viewer), doing)]
    else => [cue]
  }
}

pub fn Mind.notices(self, cue: Cue, view: View) -> Bool {
  claim result == shows(view, @past(), cue)

  match cue {
    :about(who, doing) => view.suggests(@memory, who, doing)
    :hears(signal) => view.hears(signal)
    :noise(signal) => view.suggests_noise(signal)
    :beats_passed(count) => view.beat - @since >= count
    :beat_over(beat) => view.beat >= beat
  }
}
