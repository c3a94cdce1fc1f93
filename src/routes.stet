// Where an egg's orders could take it.
import ./kitchen { Place, can_hold, post_for }
import ./orders { Action, Order }

pub data Step { from: Place, to: Place }

// Returns each step that an egg at `from` could take, if its cues came. An `unless` may call off an
// order and an `until` may cut a walk short, so the next order can start from several places.
pub fn steps_ahead(orders: [Order], from: Place) -> List<Step> {
  var starts: List<Place> = [from], steps = List<Step>()
  for order in orders {
    if order.action is not :go(_) | :hold(_) { continue }
    may_be_skipped = order.when.is_empty() and not order.unless.is_empty()
    may_stop_short = order.action is :go(_) and not order.until.is_empty()
    var ends = List<Place>()
    for start in starts {
      if may_be_skipped { ends.push_unique(start) }
      var place = start
      while next_step(order.action, place) is some(next) {
        if may_stop_short { ends.push_unique(place) }
        steps.push_unique(Step { from: place, to: next })
        place = next
      }

      ends.push_unique(place)
    }

    starts = ends
  }

  steps
}

fn next_step(action: Action, place: Place) -> Place? {
  match action {
    :go(goal) => place.step_toward(goal)
    :hold(prop) if not can_hold(place, prop) => place.step_toward(post_for(prop))
    else => none
  }
}
