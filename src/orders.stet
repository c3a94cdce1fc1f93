// What an egg can be told, and how an order is written out.
import ./crew { Egg }
import ./cue_words
import ./kitchen { Lighting, Place, Prop, Signal }

pub type Action = go(Place) | hold(Prop) | signal(Signal) | wait

// `anybody` and `everybody` leave out the egg that has the order.
pub type Who = egg(Egg) | you | anybody | everybody | cat

pub type Doing =
  | signals(Signal)
  | holds(Prop)
  | at(Place)
  | not_at(Place)
  | left(Departure)
  | here
  | away
  | in_sight
  | out_of_sight

// These differ only in how they are read back.
pub type Departure = leaves(Place) | has_left(Place) | wakes_up

pub fn Departure.place(self) -> Place {
  match self {
    :leaves(place) | :has_left(place) => place
    :wakes_up => :basket
  }
}

// Whether a step to `there` is all that it takes, for somebody who is watched from `here`.
pub fn Doing.is_met_by_step(
  self,
  from: Place,
  there: Place,
  here: Place,
  lighting: Lighting,
) -> Bool {
  match self {
    :signals(_) | :holds(_) => false
    :at(place) => there == place
    :not_at(place) => there != place
    :left(departure) => from == departure.place()
    :here => there == here
    :away => there != here
    :in_sight => here.sees(there, lighting)
    :out_of_sight => not here.sees(there, lighting)
  }
}

pub type Count = Int where it >= 1

// Something that an egg can notice. `hears` is any such sound but its own, whatever made it, and
// `noise` is the one that the signal's mimic makes.
pub type Cue =
  | about(Who, Doing)
  | hears(Signal)
  | noise(Signal)
  | beats_passed(Count)
  | beat_over(Count)

// Returns the kind of sound that the cue is about, if it's about one.
pub fn Cue.signal(self) -> Signal? {
  match self {
    :about(_, :signals(signal)) | :hears(signal) | :noise(signal) => signal
    else => none
  }
}

// Returns what an egg that waits for this cue needs "somebody" to do, if anything.
pub fn Cue.for_somebody(self) -> Doing? {
  match self {
    :about(:anybody, doing) => doing
    :hears(signal) => :signals(signal)
    else => none
  }
}

// Each clause lists cues that are joined by "and", and is empty if the order hasn't that clause.
pub data Order {
  action: Action,
  after: List<Cue> = [],
  when: List<Cue> = [],
  until: List<Cue> = [],
  unless: List<Cue> = [],
}

pub fn Order.text(self) -> Text {
  var text = ""
  if not @after.is_empty() { text.add("after {all_of(@after)}, ") }
  if not @when.is_empty() { text.add("when {all_of(@when)}, ") }
  text.add(@action.text())
  match @until[..] {
    [] => {}
    [:beats_passed(count)] => text.add(" for {beats(count)}")
    else => text.add(" until {all_of(@until)}")
  }

  if not @unless.is_empty() { text.add(", unless {all_of(@unless)}") }
  text
}

pub fn Action.text(self) -> Text {
  match self {
    :go(place) => "go to the {place.name}"
    :hold(prop) => "hold the {prop.name}"
    :signal(signal) => signal.name
    :wait => "wait"
  }
}

pub fn beats(count: Int) -> Text {
  if count == 1 { "1 beat" } else { "{count} beats" }
}

pub fn all_of(cues: [Cue]) -> Text { cues.map(cue => cue.text()).join(" and ") }

pub fn Cue.text(self) -> Text { cue_words.as_ordered(self) }

pub fn Who.title(self) -> Str {
  match self {
    :egg(egg) => egg.title
    :you => "you"
    :anybody => "somebody"
    :everybody => "everybody"
    :cat => "the cat"
  }
}

test "an order is written with its clauses in a fixed order" {
  order = Order {
    action: :hold(:flap),
    after: [:beat_over(4)],
    when: [:about(:egg(:meg), :signals(:hum)), :about(:cat, :at(:basket))],
    until: [:about(:everybody, :at(:garden))],
    unless: [:about(:everybody, :away)],
  }

  expect order.text()
    == "after beat 4 is over, when Meg hums and the cat is asleep, hold the flap until everybody "
      + "is in the garden, unless you are alone"
}

expect Order { action: :wait, until: [:beats_passed(1)] }.text() == "wait for 1 beat"
