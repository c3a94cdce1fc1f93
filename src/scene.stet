// The state of the kitchen at the end of a beat, and how the eggs' deeds change it.
import ./crew { Egg, crew_size, per_egg }
import ./decoy { Interest, listens_rightly, moves_rightly }
import ./evening { Beat, Evening, cat_place, early_cat_place, last_beat, noise }
import ./job { Job }
import ./kitchen { Lighting, Place, Prop, Signal, can_hold, is_through_flap }

pub type Occasion = rehearsal | real_night
pub type Deed = idle | roll(Place) | hold(Prop) | signal(Signal)
pub type Mishap = fell | collided | caught
pub type Fate = in_play | benched(Mishap, Beat) | lost(Mishap, Beat)

// Where an egg is, and what it did or tried to do on this beat.
pub data Figure { place: Place = :carton, deed: Deed = :idle, fate: Fate = :in_play }

pub data Scene {
  beat: Beat,
  figures: [Figure; crew_size],
  cat: Place,
  noise: Signal?,
  lighting: Lighting,
  interest: Interest = Interest {},  // Only the cat of The Decoy takes any.
}

pub fn Scene.opening(job: Job, evening: Evening) -> Scene {
  Scene {
    beat: 0,
    figures: [Figure {}; crew_size],
    cat: if job == :decoy { decoy.post } else { cat_place(evening, 0) },
    noise: none,
    lighting: job.lighting,
  }
}

pub fn Scene.figure(self, egg: Egg) -> Figure { @figures[Int(egg)] }
pub fn Scene.is_in_play(self, egg: Egg) -> Bool { @figure(egg).fate == :in_play }
pub fn Scene.is_free(self, egg: Egg) -> Bool { @is_in_play(egg) and @figure(egg).place == :garden }

// Returns what went wrong for the egg on this very beat.
pub fn Scene.fresh_mishap(self, egg: Egg) -> Mishap? {
  match @figure(egg).fate {
    :benched(mishap, beat) | :lost(mishap, beat) if beat == @beat => mishap
    else => none
  }
}

// An egg is there to see and be seen up to the beat of its mishap, and no longer.
pub fn Scene.is_present(self, egg: Egg) -> Bool {
  @is_in_play(egg) or @fresh_mishap(egg) is not none
}

// Says that one scene leads to the other by the rules of the kitchen, given the deeds in the
// second.
pub spec fn leads_to(
  before: Scene,
  after: Scene,
  job: Job,
  evening: Evening,
  occasion: Occasion,
) -> Bool {
  after.beat == before.beat + 1
    and cat_keeps_its_rules(before, after, job, evening)
    and after.noise == noise(evening, after.beat)
    and after.lighting == job.lighting
    and eggs_keep_their_rules(before, after, occasion)
}

spec fn eggs_keep_their_rules(before: Scene, after: Scene, occasion: Occasion) -> Bool {
  every egg: Egg {
    if before.is_in_play(egg) {
      after.figure(egg).place == place_reached(before, after, egg)
        and after.figure(egg).fate == match (mishap_met(before, after, egg), occasion) {
          (none, _) => Fate.in_play
          (some(mishap), :rehearsal) => Fate.benched(mishap, after.beat)
          (some(mishap), :real_night) => Fate.lost(mishap, after.beat)
        }
    } else {
      after.figure(egg) == Figure { ..before.figure(egg), deed: :idle }
    }
  }
}

spec fn cat_keeps_its_rules(before: Scene, after: Scene, job: Job, evening: Evening) -> Bool {
  match job {
    :breakout => after.cat == cat_place(evening, after.beat) and after.interest == Interest {}
    :lights_out => after.cat == early_cat_place(evening, after.beat)
      and after.interest == Interest {}
    :decoy => moves_rightly(before.interest, before.cat, after.cat, after.beat)
      and listens_rightly(before.interest, after, after.interest)
  }
}

spec fn is_held(before: Scene, after: Scene, prop: Prop) -> Bool {
  any egg: Egg {
    after.figure(egg).deed == :hold(prop) and can_hold(before.figure(egg).place, prop)
  }
}

spec fn place_reached(before: Scene, after: Scene, egg: Egg) -> Place {
  from = before.figure(egg).place
  :roll(to) = after.figure(egg).deed else return from
  if is_through_flap(from, to) and not is_held(before, after, :flap) { from } else { to }
}

spec fn goes_down(before: Scene, after: Scene, egg: Egg) -> Bool {
  before.figure(egg).place == :counter and after.figure(egg).deed == :roll(:floor)
}

spec fn mishap_met(before: Scene, after: Scene, egg: Egg) -> Mishap? {
  if goes_down(before, after, egg) and egg != :scotch {
    if not is_held(before, after, :towel) { return :fell }
    if (any other: Egg { other != egg and goes_down(before, after, other) }) { return :collided }
  }

  (from, to) = (before.figure(egg).place, after.figure(egg).place)
  if to == after.cat or (from == after.cat and to == before.cat) { :caught } else { none }
}

// The same deeds lead to the same scene on either occasion, if they lead to no mishap on one.
pub proof fn occasion_only_matters_in_mishaps(
  before: Scene,
  a: Scene,
  b: Scene,
  job: Job,
  evening: Evening,
  first: Occasion,
  second: Occasion,
) {
  require leads_to(before, a, job, evening, first) and leads_to(before, b, job, evening, second)
  require every egg: Egg {
    a.is_in_play(egg) and a.figure(egg).deed == b.figure(egg).deed
  }

  claim every egg: Egg { a.figure(egg) == b.figure(egg) }
  claim a.cat == b.cat and a.interest == b.interest
}

// Plays one beat, in which all the eggs act at once.
pub fn Scene.advance(
  self,
  deeds: [Deed; crew_size],
  job: Job,
  evening: Evening,
  occasion: Occasion,
) -> Scene {
  require @beat < last_beat

  claim result.beat == @beat + 1
  claim leads_to(self, result, job, evening, occasion)
  claim every egg: Egg {
    result.figure(egg).deed == if @is_in_play(egg) { deeds[Int(egg)] } else { :idle }
  }

  // No egg is lost in a rehearsal.
  claim every egg: Egg {
    if occasion == :rehearsal and result.figure(egg).fate is :lost(_, _) {
      @figure(egg).fate is :lost(_, _)
    }
  }

  beat = @beat + 1
  cat = match job {
    :breakout => cat_place(evening, beat)
    :lights_out => early_cat_place(evening, beat)
    :decoy => @interest.step(@cat, beat)
  }

  figures = @play_out(deeds, cat, occasion)
  scene = Scene { beat, figures, cat, noise: noise(evening, beat), lighting: job.lighting }
  if job == :decoy { Scene { ..scene, interest: @interest.after(scene) } } else { scene }
}

// Returns what comes of the deeds, on a beat that ends with the cat at `cat`.
fn Scene.play_out(
  self,
  deeds: [Deed; crew_size],
  cat: Place,
  occasion: Occasion,
) -> [Figure; crew_size] {
  require @beat < last_beat

  claim eggs_keep_their_rules(
    self,
    Scene { ..self, beat: @beat + 1, figures: result, cat },
    occasion,
  )

  surroundings = Surroundings {
    beat: @beat + 1,
    occasion,
    cat_from: @cat,
    cat_to: cat,
    is_towel_held: Egg.all.any(egg => @is_holding(egg, deeds[Int(egg)], :towel)),
    is_flap_held: Egg.all.any(egg => @is_holding(egg, deeds[Int(egg)], :flap)),
    going_down: Egg.all.count(egg => @is_in_play(egg) and @figure(egg).drops(deeds[Int(egg)])),
  }

  per_egg(egg => surroundings.apply(egg, @figure(egg), deeds[Int(egg)]))
}

fn Scene.is_holding(self, egg: Egg, deed: Deed, prop: Prop) -> Bool {
  @is_in_play(egg) and deed == :hold(prop) and can_hold(@figure(egg).place, prop)
}

fn Figure.drops(self, deed: Deed) -> Bool { @place == :counter and deed == :roll(:floor) }

// What's going on around the eggs during one beat.
type Surroundings {
  beat: Beat,
  occasion: Occasion,
  cat_from: Place,
  cat_to: Place,
  is_towel_held: Bool,
  is_flap_held: Bool,
  going_down: Int,
}

fn Surroundings.apply(self, egg: Egg, figure: Figure, deed: Deed) -> Figure {
  if figure.fate != :in_play { return Figure { ..figure, deed: :idle } }
  place = match deed {
    :roll(next) if @is_flap_held or not is_through_flap(figure.place, next) => next
    else => figure.place
  }

  mishap = @mishap(egg, figure, deed, place) else return Figure { place, deed }
  fate: Fate = match @occasion {
    :rehearsal => :benched(mishap, @beat)
    :real_night => :lost(mishap, @beat)
  }

  Figure { place, deed, fate }
}

fn Surroundings.mishap(self, egg: Egg, figure: Figure, deed: Deed, place: Place) -> Mishap? {
  if figure.drops(deed) and egg != :scotch {
    if not @is_towel_held { return :fell }
    if @going_down > 1 { return :collided }
  }

  meets_head_on = figure.place == @cat_to and place == @cat_from
  if place == @cat_to or meets_head_on { :caught } else { none }
}
