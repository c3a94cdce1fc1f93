// What one egg can see and hear of a scene, and which cues that amounts to.
import ./crew { Egg, crew_size, per_egg }
import ./evening { Beat }
import ./kitchen { Lighting, Place, Signal }
import ./orders { Doing, Who }
import ./scene { Deed, Mishap, Scene }

pub data Sighting { place: Place, deed: Deed, mishap: Mishap? }

pub data View {
  viewer: Egg,
  beat: Beat,
  place: Place,
  lighting: Lighting,
  eggs: [Sighting?; crew_size],  // This includes the viewer.
  cat: Place?,
  mimic: Signal?,            // The viewer saw the kettle, the pipes or the fridge make this.
  unseen_sounds: [Bool; 3],  // For each signal, whether it was heard from out of sight.
}

pub fn View.sighting(self, egg: Egg) -> Sighting? { @eggs[Int(egg)] }
pub fn View.heard_unseen(self, signal: Signal) -> Bool { @unseen_sounds[Int(signal)] }

// The number of places from one to the other, going along a row or between the rows.
pub spec fn apart(a: Place, b: Place) -> Int {
  max(a.column - b.column, b.column - a.column) + if a.is_high == b.is_high { 0 } else { 1 }
}

// With the lights off, only the basket, the mat and the garden can be seen from next door.
pub spec fn is_visible(there: Place, here: Place, lighting: Lighting) -> Bool {
  reach = if lighting == :on or there is :basket | :mat | :garden { 1 } else { 0 }
  apart(here, there) <= reach
}

// Says that the view has all that the egg could see or hear of the scene, and nothing else.
pub spec fn is_true_view(view: View, scene: Scene, viewer: Egg) -> Bool {
  (here, lighting) = (scene.figure(viewer).place, scene.lighting)
  view.viewer == viewer
    and view.beat == scene.beat
    and view.place == here
    and view.lighting == lighting
    and view.cat == (if is_visible(scene.cat, here, lighting) { some(scene.cat) } else { none })
    and (every egg: Egg {
      figure = scene.figure(egg)
      if scene.is_present(egg) and is_visible(figure.place, here, lighting) {
        view.sighting(egg)
          == Sighting { place: figure.place, deed: figure.deed, mishap: scene.fresh_mishap(egg) }
      } else {
        view.sighting(egg) is none
      }
    })
    and (every signal: Signal {
      is_mimicked = scene.noise == signal
      (view.mimic == signal) == (is_mimicked and is_visible(signal.mimic_place, here, lighting))
        and view.heard_unseen(signal)
          == ((is_mimicked and is_only_audible(signal, signal.mimic_place, here, lighting))
            or any egg: Egg {
              scene.figure(egg).deed == :signal(signal)
                and is_only_audible(signal, scene.figure(egg).place, here, lighting)
            })
    })
}

spec fn is_only_audible(signal: Signal, there: Place, here: Place, lighting: Lighting) -> Bool {
  apart(here, there) <= signal.carries and not is_visible(there, here, lighting)
}

pub fn look(scene: Scene, viewer: Egg) -> View {
  claim is_true_view(result, scene, viewer)

  place = scene.figure(viewer).place
  prove every there: Place {
    place.sees(there, scene.lighting) == is_visible(there, place, scene.lighting)
  }

  View {
    viewer,
    beat: scene.beat,
    place,
    lighting: scene.lighting,
    eggs: per_egg(egg => sight(scene, place, egg)),
    cat: if place.sees(scene.cat, scene.lighting) { scene.cat } else { none },
    mimic: if scene.noise is some(signal) and place.sees(signal.mimic_place, scene.lighting) {
      signal
    } else {
      none
    },
    unseen_sounds: [
      hears_unseen(scene, place, :whistle),
      hears_unseen(scene, place, :knock),
      hears_unseen(scene, place, :hum),
    ],
  }
}

fn sight(scene: Scene, from: Place, egg: Egg) -> Sighting? {
  figure = scene.figure(egg)
  if not scene.is_present(egg) or not from.sees(figure.place, scene.lighting) { return none }
  Sighting { place: figure.place, deed: figure.deed, mishap: scene.fresh_mishap(egg) }
}

fn hears_unseen(scene: Scene, from: Place, signal: Signal) -> Bool {
  hears_mimic(scene, from, signal) or Egg.all.any(egg => hears_egg(scene, from, signal, egg))
}

// Whether the signal's mimic is heard at `from`, and is out of sight.
fn hears_mimic(scene: Scene, from: Place, signal: Signal) -> Bool {
  scene.noise == signal and is_heard_unseen(scene, from, signal, signal.mimic_place)
}

// Whether the egg's signal is heard at `from`, while the egg is out of sight.
fn hears_egg(scene: Scene, from: Place, signal: Signal, egg: Egg) -> Bool {
  figure = scene.figure(egg)
  figure.deed == :signal(signal) and is_heard_unseen(scene, from, signal, figure.place)
}

fn is_heard_unseen(scene: Scene, from: Place, signal: Signal, source: Place) -> Bool {
  claim result == is_only_audible(signal, source, from, scene.lighting)

  from.hears(signal, source) and not from.sees(source, scene.lighting)
}

// What a cue means to an egg that has this view, and remembers those in `memory`.
pub spec fn seems(view: View, memory: [View], who: Who, doing: Doing) -> Bool {
  match who {
    :egg(egg) => egg_seems(view, memory, egg, doing)
    :you => egg_seems(view, memory, view.viewer, doing)
    :anybody => any egg: Egg { egg != view.viewer and egg_seems(view, memory, egg, doing) }
    :everybody => every egg: Egg { egg == view.viewer or egg_seems(view, memory, egg, doing) }
    :cat => if doing is :left(departure) {
      seems_placed(view, view.cat, :not_at(departure.place()))
        and saw_cat(memory, view.beat, departure.place())
    } else {
      seems_placed(view, view.cat, doing)
    }
  }
}

spec fn saw_cat(memory: [View], before: Int, place: Place) -> Bool {
  any earlier in memory { earlier.beat < before and earlier.cat == place }
}

spec fn saw_egg(memory: [View], before: Int, egg: Egg, place: Place) -> Bool {
  any earlier in memory {
    earlier.beat < before and earlier.sighting(egg)?.place == place
  }
}

spec fn egg_seems(view: View, memory: [View], egg: Egg, doing: Doing) -> Bool {
  match (view.sighting(egg), doing) {
    (seen, :left(departure)) => seems_placed(view, seen?.place, :not_at(departure.place()))
      and saw_egg(memory, view.beat, egg, departure.place())
    (some(seen), :signals(signal)) => seen.deed == :signal(signal)
    (some(seen), :holds(prop)) => seen.deed == :hold(prop)
    (some(seen), _) => seems_placed(view, seen.place, doing)
    (none, :signals(signal)) => view.heard_unseen(signal)
    (none, _) => seems_placed(view, none, doing)
  }
}

// `seen_at` is none for somebody who is out of sight.
spec fn seems_placed(view: View, seen_at: Place?, doing: Doing) -> Bool {
  if seen_at is some(there) {
    doing == :in_sight
      or doing == :at(there)
      or (doing is :not_at(place) and place != there)
      or doing == if there == view.place { Doing.here } else { Doing.away }
  } else {
    doing is :away | :out_of_sight
      or (doing is :not_at(place) and is_visible(place, view.place, view.lighting))
  }
}

// What a view seems to show doesn't change with what the egg sees afterward.
pub proof fn hindsight_adds_nothing(view: View, then: [View], now: [View], who: Who, doing: Doing) {
  require then.size == view.beat <= now.size
  require every at, each in now { each.beat == at and (at >= then.size or each == then[at]) }

  claim seems(view, then, who, doing) == seems(view, now, who, doing)

  // The memory is asked only where the cat and the eggs were seen on earlier beats.
  prove every place: Place {
    saw_cat(then, view.beat, place) == saw_cat(now, view.beat, place)
  }

  prove every egg: Egg, place: Place {
    saw_egg(then, view.beat, egg, place) == saw_egg(now, view.beat, egg, place)
  }
}

// Says that the egg really is doing this. "Here" and "in sight" are as the viewer stands, and of
// leaving, one scene shows only that the egg isn't there.
pub spec fn is_so(scene: Scene, viewer: Egg, egg: Egg, doing: Doing) -> Bool {
  here = scene.figure(viewer).place
  figure = scene.figure(egg)
  is_present = scene.is_present(egg)
  match doing {
    :signals(signal) => figure.deed == :signal(signal)
    :holds(prop) => figure.deed == :hold(prop)
    :at(place) => is_present and figure.place == place
    :not_at(place) => not is_present or figure.place != place
    :left(departure) => not is_present or figure.place != departure.place()
    :here => is_present and figure.place == here
    :away => not is_present or figure.place != here
    :in_sight => is_present and is_visible(figure.place, here, scene.lighting)
    :out_of_sight => not is_present or not is_visible(figure.place, here, scene.lighting)
  }
}

// An egg is never wrong about another, except in who made a sound from out of sight. And it misses
// nothing about one that's in sight, except that it left a place where it was never seen.
pub proof fn only_sounds_mislead(
  view: View,
  memory: [View],
  scene: Scene,
  viewer: Egg,
  egg: Egg,
  doing: Doing,
) {
  require is_true_view(view, scene, viewer)

  spec is_seen = is_so(scene, viewer, egg, :in_sight)
  claim if seems(view, memory, :egg(egg), doing) and not is_so(scene, viewer, egg, doing) {
    not is_seen and doing is :signals(signal) and view.heard_unseen(signal)
  }

  claim if is_seen and is_so(scene, viewer, egg, doing) {
    seems(view, memory, :egg(egg), doing)
      or (doing is :left(departure) and not saw_egg(memory, view.beat, egg, departure.place()))
  }
}

// Whether the viewer believes that `who` is doing this.
pub fn View.suggests(self, memory: [View], who: Who, doing: Doing) -> Bool {
  claim result == seems(self, memory, who, doing)

  match who {
    :egg(egg) => @suggests_of(memory, egg, doing)
    :you => @suggests_of(memory, @viewer, doing)
    :anybody => @viewer.others().any(egg => @suggests_of(memory, egg, doing))
    :everybody => @viewer.others().all(egg => @suggests_of(memory, egg, doing))
    :cat => @shows(@cat, :idle, doing) and @recalls(memory, doing, earlier => earlier.cat)
  }
}

fn View.suggests_of(self, memory: [View], egg: Egg, doing: Doing) -> Bool {
  @shows_egg(egg, doing) and @recalls(memory, doing, earlier => earlier.sighting(egg)?.place)
}

// Only leaving asks anything of the memory: that somebody was seen there on an earlier beat.
fn View.recalls(self, memory: [View], doing: Doing, seen_at: fn(View) -> Place?) -> Bool {
  :left(departure) = doing else return true
  memory.any(earlier => earlier.beat < @beat and seen_at(earlier) == departure.place())
}

fn View.shows_egg(self, egg: Egg, doing: Doing) -> Bool {
  if @sighting(egg) is some(seen) { return @shows(seen.place, seen.deed, doing) }

  // A sound from out of sight could be from any egg that's out of sight.
  if doing is :signals(signal) { @heard_unseen(signal) } else { @shows(none, :idle, doing) }
}

// `seen_at` is none for somebody who is out of sight.
fn View.shows(self, seen_at: Place?, deed: Deed, doing: Doing) -> Bool {
  match doing {
    :signals(signal) => deed == :signal(signal)
    :holds(prop) => deed == :hold(prop)
    :at(place) => seen_at == place
    :not_at(place) => @rules_out(seen_at, place)
    :left(departure) => @rules_out(seen_at, departure.place())
    :here => seen_at == @place
    :away => seen_at != @place
    :in_sight => seen_at is not none
    :out_of_sight => seen_at is none
  }
}

fn View.rules_out(self, seen_at: Place?, place: Place) -> Bool {
  seen_at != place and (seen_at is not none or @place.sees(place, @lighting))
}

// What "you hear a knock" means to an egg that has this view.
pub spec fn seems_heard(view: View, signal: Signal) -> Bool {
  view.heard_unseen(signal) or view.mimic == signal or any egg: Egg {
    egg != view.viewer and view.sighting(egg)?.deed == :signal(signal)
  }
}

// An egg hears every sound within earshot but its own, whatever made it, in sight or not.
pub proof fn hears_all_within_earshot(view: View, scene: Scene, viewer: Egg, signal: Signal) {
  require is_true_view(view, scene, viewer)
  require every egg: Egg { scene.is_present(egg) or scene.figure(egg).deed == :idle }

  spec here = scene.figure(viewer).place
  claim seems_heard(view, signal)
    == ((scene.noise == signal and apart(here, signal.mimic_place) <= signal.carries)
      or any egg: Egg {
        egg != viewer
          and scene.figure(egg).deed == :signal(signal)
          and apart(here, scene.figure(egg).place) <= signal.carries
      })
}

pub fn View.hears(self, signal: Signal) -> Bool {
  claim result == seems_heard(self, signal)

  @heard_unseen(signal)
    or @mimic == signal
    or @viewer.others().any(egg => @sighting(egg)?.deed == :signal(signal))
}

// What "the kettle whistles" means to an egg that has this view.
pub spec fn seems_mimicked(view: View, signal: Signal) -> Bool {
  is_in_sight = is_visible(signal.mimic_place, view.place, view.lighting)
  (is_in_sight and view.mimic == signal) or (not is_in_sight and view.heard_unseen(signal))
}

// Whether the viewer believes that the signal's mimic is making it.
pub fn View.suggests_noise(self, signal: Signal) -> Bool {
  claim result == seems_mimicked(self, signal)

  if @place.sees(signal.mimic_place, @lighting) { @mimic == signal } else { @heard_unseen(signal) }
}

// An egg never misses a noise within earshot. It takes nothing else for one but an egg's signal
// within earshot, and only if it can see neither that egg nor the mimic.
pub proof fn only_unseen_eggs_pass_for_a_noise(
  view: View,
  scene: Scene,
  viewer: Egg,
  signal: Signal,
) {
  require is_true_view(view, scene, viewer)

  spec here = scene.figure(viewer).place
  spec is_real = scene.noise == signal and apart(here, signal.mimic_place) <= signal.carries
  claim if is_real { seems_mimicked(view, signal) }
  claim if seems_mimicked(view, signal) and not is_real {
    not is_visible(signal.mimic_place, here, scene.lighting) and any egg: Egg {
      egg != viewer
        and scene.figure(egg).deed == :signal(signal)
        and is_only_audible(signal, scene.figure(egg).place, here, scene.lighting)
    }
  }
}

// Whatever an egg does out of sight and out of earshot, the view is the same.
pub proof fn distant_egg_is_unnoticed(a: Scene, b: Scene, viewer: Egg, distant: Egg) {
  require a.beat == b.beat and a.cat == b.cat and a.noise == b.noise and a.lighting == b.lighting
  require every egg: Egg { egg == distant or a.figure(egg) == b.figure(egg) }
  require is_beyond_notice(a, viewer, distant) and is_beyond_notice(b, viewer, distant)

  claim look(a, viewer) == look(b, viewer)
}

spec fn is_beyond_notice(scene: Scene, viewer: Egg, distant: Egg) -> Bool {
  (here, figure) = (scene.figure(viewer).place, scene.figure(distant))
  not is_visible(figure.place, here, scene.lighting)
    and if figure.deed is :signal(signal) { apart(here, figure.place) > signal.carries }
}
