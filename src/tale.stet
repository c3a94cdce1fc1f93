// Tells a drill as a caper. Only what changes from one beat to the next is told.
import ./crew { Egg }
import ./decoy
import ./drill { Drill }
import ./evening { last_beat }
import ./inquiry
import ./job { Job }
import ./kitchen { Place, Prop, Signal }
import ./phrases { names, subject }
import ./prose
import ./scene { Deed, Figure, Mishap, Occasion, Scene }
import ./sounds { Sound }

// Returns the tale with its heading, its roll call and the closing words.
pub fn whole(drill: Drill, closing: Str) -> Text {
  var ending = roll_call(drill)
  if drill.last_scene().beat == last_beat {
    stuck = inquiry.circles_on(drill, drill.frames.size - 1)
    waiting = stuck.map(members => " {subject(members, "is", "are")} waiting still.").join("")
    ending.insert(0, prose.paragraph("{out_of_time(drill.occasion, drill.job)}{waiting}"))
  }

  sections = [heading(drill), tell(drill).join("\n"), ending.join("\n"), prose.paragraph(closing)]
  sections.filter(section => not section.is_empty()).join("\n\n")
}

fn heading(drill: Drill) -> Text {
  cat = drill.frames[0].scene.cat.phrase()
  match drill.occasion {
    :rehearsal => "A REHEARSAL, for {drill.evening.title}\n" + prose.paragraph(
      "There is a cushion under the counter. "
        + "The cat, played by an oven glove on a string, is {cat}."
    )
    :real_night => "THE REAL NIGHT, and it's {drill.evening.title}\n"
      + "No cushion. No oven glove. The cat is {cat}, playing itself."
  }
}

table out_of_time(occasion: Occasion, job: Job) -> Str {
  :rehearsal  | _                        => "The egg timer runs out. On the night, that would be the cook."
  :real_night | :breakout or :lights_out => "The light goes on. It's the cook."
  :real_night | :decoy                   => "The door opens. It's the cook."
}

fn tell(drill: Drill) -> List<Text> {
  var lines = List<Text>(), background = List<Text>()
  for beat in 1..drill.frames.size {
    episode = Episode {
      drill,
      beat,
      before: drill.frames[beat - 1].scene,
      now: drill.frames[beat].scene,
    }

    action = episode.mix_ups() + episode.second_thoughts() + episode.deeds()
    outcome = episode.lures() + episode.mishaps() + episode.standoffs()
    sentences = action + episode.household() + outcome
    if sentences.is_empty() { continue }

    // The cat's rounds are only worth telling if the eggs have more to do afterward. In The Decoy
    // it has none, and each move is the answer to a sound.
    background.push(prose.numbered(beat, sentences.join(" ")))
    if not action.is_empty() or not outcome.is_empty() or drill.job == :decoy {
      lines.append(replace(edit background, []))
    }
  }

  lines
}

// One beat of the drill, with the scenes on either side of it.
type Episode { drill: read Drill, beat: Size, before: Scene, now: Scene }

// Picks one of several wordings, so that a tale doesn't repeat itself but is the same each time.
fn Episode.vary(self, wordings: [Str]) -> Str { wordings[@beat % wordings.size] }

fn Episode.mix_ups(self) -> List<Text> {
  Egg.all.flat_map(egg => inquiry.mix_ups(@drill, @beat, egg)).map(mix_up => {
    verb = if mix_up.heard_on == @beat - 1 { "hears" } else { "remembers" }
    "{mix_up.listener.title} {verb} a {mix_up.signal.name}, and takes it for "
      + "{phrases.belief(mix_up)}. It was {sounds.titles(mix_up.makers, mix_up.signal)}."
  })
}

fn Episode.second_thoughts(self) -> List<Text> {
  var sentences = List<Text>()
  for egg in Egg.all {
    earlier = @drill.frames[@beat - 1].turn(egg).decisions
    for decision in @drill.frames[@beat].turn(egg).decisions {
      number = decision.order + 1
      match decision.verdict {
        :skipped => sentences.push("{egg.title} thinks better of order {number}.")
        :held_back
          if not earlier.any(each => each.order == decision.order and each.verdict == :held_back) =>
            sentences.push("{egg.title} has the cue for order {number}, but holds back.")
        :found_no_way =>
          sentences.push("{egg.title} looks up at the counter. So much for order {number}.")
        :held_back | :began | :stopped => {}
      }
    }
  }

  sentences
}

// Returns the eggs in play for which `changed` is true of how they stood before, and stand now.
fn Episode.eggs_where(self, changed: fn(Figure, Figure) -> Bool) -> List<Egg> {
  Egg.all.filter(egg => @before.is_in_play(egg) and changed(@before.figure(egg), @now.figure(egg)))
}

fn Episode.deeds(self) -> List<Text> {
  var sentences = List<Text>()
  for prop in Prop.all {
    deed = Deed.hold(prop)
    quitters = @eggs_where((was, now) => was.deed == deed and now.deed != deed)
    if not quitters.is_empty() {
      sentences.push("{subject(quitters, "lets", "let")} go of the {prop.name}.")
    }

    holders = @eggs_where((was, now) => was.deed != deed and now.deed == deed)
    if not holders.is_empty() { sentences.push(holding(holders, prop)) }
  }

  for signal in Signal.all {
    deed = Deed.signal(signal)
    signalers = @eggs_where((was, now) => was.deed != deed and now.deed == deed)
    sentences.append(@signaling(signalers, signal))
  }

  for place in Place.all {
    movers = @eggs_where((was, now) => was.place != place and now.place == place)
    droppers = movers.filter(egg => @before.figure(egg).place.is_high != place.is_high)
    rollers = movers.filter(egg => not droppers.has(egg))
    if not droppers.is_empty() { sentences.push(@dropping(droppers)) }
    if not rollers.is_empty() { sentences.push(@rolling(rollers, place)) }
  }

  shut_out = @eggs_where((_, now) => now.deed is :roll(place) and place != now.place)
  if not shut_out.is_empty() { sentences.push("The flap swings shut on {names(shut_out)}.") }
  sentences
}

fn holding(eggs: [Egg], prop: Prop) -> Text {
  match prop {
    :towel => "{subject(eggs, "takes", "take")} a grip on the towel."
    :flap => "{subject(eggs, "shoulders", "shoulder")} the flap open."
  }
}

// Tells of the eggs that give the signal just once, and then of those that keep it up.
fn Episode.signaling(self, eggs: [Egg], signal: Signal) -> List<Text> {
  manner = match signal {
    :whistle => @vary(["like a professional", "two notes, rising", "no mean feat without lips"])
    :knock => @vary(["as hard as an egg dares", "using the only thing to hand", "with a wince"])
    :hum => @vary(["innocently", "a shade flat", "as if it meant nothing"])
  }

  [false, true].filter_map(goes_on => {
    group = eggs.filter(egg => @goes_on(egg, signal) == goes_on)
    if group.is_empty() { return none }
    how = if goes_on { "over and over" } else { manner }
    "{subject(group, "{signal.name}s", signal.name)}, {how}."
  })
}

fn Episode.goes_on(self, egg: Egg, signal: Signal) -> Bool {
  @drill.frames.get(@beat + 1) is some(next) and next.turn(egg).deed == :signal(signal)
}

fn Episode.dropping(self, eggs: [Egg]) -> Text {
  if Egg.all.any(egg => @now.figure(egg).deed == :hold(:towel)) {
    "{subject(eggs, "rides", "ride")} the towel down to the floor."
  } else if eggs == [Egg.scotch] {
    "Scotch steps off the counter, hits the floor, and bounces."
  } else {
    "{subject(eggs, "steps", "step")} smartly off the counter."
  }
}

fn Episode.rolling(self, eggs: [Egg], place: Place) -> Text {
  if place == :garden {
    flourish = @vary(["out", "away", "breathing night air"])
    return "{subject(eggs, "is", "are")} through the flap, and {flourish}."
  }

  verb = @vary(["creep", "roll", "sidle", "wobble", "steal"])
  "{subject(eggs, "{verb}s", verb)} to the {place.name}."
}

fn Episode.household(self) -> List<Text> {
  var sentences = List<Text>()
  if @now.noise is some(signal) { sentences.push(mimicry(signal)) }
  if @now.cat != @before.cat {
    sentences.push(
      if @now.cat == :basket {
        "The cat turns round twice in its basket, and sleeps."
      } else if @before.cat == :basket {
        verb = if @drill.job == :decoy { "pads to" } else { "makes for" }
        "The cat wakes, and {verb} the {@now.cat.name}."
      } else {
        "The cat {@vary(["pads", "strolls", "drifts"])} to the {@now.cat.name}."
      }
    )
  }

  sentences
}

// Tells what the cat of The Decoy makes of this beat's sounds.
fn Episode.lures(self) -> List<Text> {
  var sentences = List<Text>()
  if @now.interest.lure is some(lure) and lure.beat == @beat {
    sentences.push("{prose.capitalized(phrases.whose(lure))} draws the cat.")
    for signal in Signal.all.filter(signal => signal != lure.signal) {
      if @now.interest.is_used_up(signal) and not @before.interest.is_used_up(signal) {
        sentences.push("The {signal.name} is used up too.")
      }
    }
  }

  for signal in Signal.all {
    stale = ignored(@drill, @beat, signal)
    if stale.is_empty() { continue }
    if (every earlier in 1..@beat { ignored(@drill, earlier, signal).is_empty() }) {
      culprits = stale.map(sound => phrases.whose(sound))
      sentences.push("The cat ignores {prose.listed(culprits)}. It has heard that one before.")
    }
  }

  sentences
}

// Returns the sounds of this kind that carried to the cat on this beat, and were already used up.
fn ignored(drill: Drill, beat: Size, signal: Signal) -> List<Sound> {
  if not drill.frames[beat - 1].scene.interest.is_used_up(signal) { return [] }
  decoy.overheard(drill.frames[beat].scene).filter(sound => sound.signal == signal)
}

table mimicry(signal: Signal) -> Str {
  :whistle => "The kettle, which nobody has briefed, whistles."
  :knock   => "Somewhere behind the basket, the pipes knock."
  :hum     => "The fridge shudders, and hums."
}

fn Episode.mishaps(self) -> List<Text> {
  Egg.all.filter_map(egg => {
    misfortune(try @now.fresh_mishap(egg), @drill.occasion).replace("EGG", egg.title)
  })
}

table misfortune(mishap: Mishap, occasion: Occasion) -> Str {
  :fell     | :rehearsal  => "Nobody has the towel. EGG hits the cushion, and is benched."
  :fell     | :real_night => "Nobody has the towel. There is no cushion tonight, and no more EGG."
  :collided | :rehearsal  => "The towel takes one at a time. EGG hits the cushion, and is benched."
  :collided | :real_night => "The towel takes one at a time. It was EGG that cracked."
  :caught   | :rehearsal  => "A paw comes down on EGG. It's only the oven glove, but EGG is benched."
  :caught   | :real_night => "A paw comes down on EGG, who is last seen going under the fridge."
}

fn Episode.standoffs(self) -> List<Text> {
  standing = inquiry.circles_on(@drill, @beat)
  earlier = inquiry.circles_on(@drill, @beat - 1)
  broken =
    earlier.filter(members => not standing.any(others => members.all(egg => others.has(egg))))
  broken.map(members => "The standoff is over for {names(members)}.")
    + standing.filter(members => not earlier.has(members)).map(members => @standoff(members))
}

fn Episode.standoff(self, members: [Egg]) -> Text {
  waits = members.map(egg => {
    wait = @drill.frames[@beat].turn(egg).wait else panic("an egg in a circle is waiting")
    "{egg.title} is {phrases.waiting(wait)}."
  })

  remark = if members.size == 1 {
    "It may be a while."
  } else {
    @vary(["It is all very polite.", "Nobody blinks. Nobody can.", "Each is sure of the plan."])
  }

  "STANDOFF: {names(members)}. {waits.join(" ")} {remark}"
}

// Says how the drill ended, and accounts for every egg.
fn roll_call(drill: Drill) -> List<Text> {
  scene = drill.last_scene()
  var groups = Map<Text, List<Text>>()
  for egg in Egg.all {
    figure = scene.figure(egg)
    (group, detail): (Text, Text) = match figure.fate {
      :benched(mishap, _) => ("Benched", " ({mishap.name})")
      :lost(mishap, _) => ("Lost", " ({mishap.name})")
      :in_play if scene.is_free(egg) => ("In the garden", "")
      :in_play => ("Still inside", " ({figure.place.name})")
    }

    groups.get_or_insert(group, []).push("{egg.title}{detail}")
  }

  groups.map((group, eggs) => prose.paragraph("{group}: {prose.listed(eggs)}."))
}
