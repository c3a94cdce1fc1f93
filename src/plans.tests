// Plans and helpers that several modules' tests use.
import ./briefing { written_plan }
import ./crew { Egg }
import ./drill { Drill }
import ./evening { Evening }
import ./job { Job }
import ./kitchen { Place, Signal }
import ./orders { Action, Cue, Order, Who }
import ./parser
import ./plan { Plan }
import ./scene { Scene }

pub fn rehearse(lines: Str, evening: Evening = :ordinary, job: Job = :breakout) -> Drill {
  Drill.run(written_plan(lines), job, evening, :rehearsal)
}

// Undoes the wrapping of lines.
pub fn flat(text: Str) -> Text { text.words().list().join(" ") }

// The rule of sight as each job's map gives it, for tests that work out what an egg should have
// seen.
pub fn can_see(scene: Scene, here: Place, there: Place) -> Bool {
  is_lit = scene.lighting == :on or [Place.basket, Place.mat, Place.garden].has(there)
  here == there or (is_lit and here.distance(there) == 1)
}

// Dippy stays in the carton, where he sees who whistles and the counter sees him pass it on.
pub const breakout_orders = """
  Florence: go to the stove. When the cat is asleep, whistle. Go to the counter.
  Florence: when Dippy is on the floor, go to the garden
  Dippy: when Florence whistles, hum. Go to the counter. When Pickle is on the floor, escape
  Scotch: hold the towel until Florence is on the floor, then go to the garden
  Benedict, Meg and Pickle: go to the counter
  Benedict: when Dippy hums, hold the flap until Meg holds the flap, then go to the garden
  Meg: when Benedict is on the floor, go to the garden. Hold the flap until everybody is out
  Pickle: when Meg is on the floor, go to the garden
  """

// Nobody on the counter can see the floor, so each egg goes when the one before it has left.
pub const lights_out_orders = """
  Florence: go to the stove. when the cat is asleep, hum. go to the counter
  Florence: when Pickle leaves the counter, go to the garden
  Scotch: hold the towel until Florence leaves the counter. go to the garden
  Dippy: go to the counter
  Dippy: after beat 5 is over, when Florence hums, hold the flap until Meg holds the flap
  Dippy: go to the garden
  Meg: go to the counter. when Dippy leaves the counter, go to the garden
  Meg: hold the flap until everybody is in the garden
  Benedict: go to the counter. when Meg leaves the counter, go to the garden
  Pickle: go to the counter. when Benedict leaves the counter, go to the garden
  """

// Florence keeps the cat in its basket with each of the three sounds in turn.
pub const decoy_orders = """
  Florence: go to the stove. whistle. knock. hum. go to the counter
  Florence: when Pickle is on the floor, go to the garden
  Scotch: hold the towel until Florence is on the floor. go to the garden
  Dippy: go to the counter. when Florence whistles, hold the flap until Meg holds the flap
  Dippy: go to the garden
  Meg: go to the counter. when Dippy is on the floor, go to the garden
  Meg: hold the flap until everybody is in the garden
  Benedict: go to the counter. when Meg is on the floor, go to the garden
  Pickle: go to the counter. when Benedict is on the floor, go to the garden
  """

// Freely generated orders mostly wait for something that never comes. These are drawn from few
// choices, so that the eggs move, signal, wait for each other and come to grief.
pub data Sketch { action: u8, clause: u8, who: u8, doing: u8 }
pub type Sketches = [[Sketch; 4]; 6]

const actions: List<Action> = [
  :go(:counter),
  :go(:stove),
  :go(:garden),
  :go(:floor),
  :go(:sink),
  :hold(:towel),
  :hold(:flap),
  :signal(:whistle),
  :signal(:knock),
  :signal(:hum),
  :wait,
]

// A sketch's `doing` picks one of these.
type CueKind =
  | whistles
  | knocks
  | hums
  | on_counter
  | on_floor
  | holds_towel
  | away
  | in_sight
  | cat_off_floor
  | beat_over
  | here
  | out_of_sight
  | out_of_carton
  | holds_flap
  | cat_asleep
  | somebody_signals
  | beats_passed
  | leaves_carton
  | has_left_counter
  | cat_leaves
  | hears
  | noise

fn Sketch.cue(self) -> Cue {
  crowd: List<Who> = Egg.all.map(egg => Who.egg(egg)) + [Who.anybody, Who.everybody, Who.you]
  who = crowd[Int(@who) % crowd.size]
  signal = Signal.all[Int(@who) % Signal.all.size]
  match CueKind.all[Int(@doing) % CueKind.all.size] {
    :whistles => :about(who, :signals(:whistle))
    :knocks => :about(who, :signals(:knock))
    :hums => :about(who, :signals(:hum))
    :on_counter => :about(who, :at(:counter))
    :on_floor => :about(who, :at(:floor))
    :holds_towel => :about(who, :holds(:towel))
    :away => :about(who, :away)
    :in_sight => :about(who, :in_sight)
    :cat_off_floor => :about(:cat, :not_at(:floor))
    :beat_over => :beat_over(Int(@who % 20) + 1)
    :here => :about(who, :here)
    :out_of_sight => :about(who, :out_of_sight)
    :out_of_carton => :about(who, :not_at(:carton))
    :holds_flap => :about(who, :holds(:flap))
    :cat_asleep => :about(:cat, :at(:basket))
    :somebody_signals => :about(:anybody, :signals(signal))
    :beats_passed => :beats_passed(Int(@who % 4) + 1)
    :leaves_carton => :about(who, :left(:leaves(:carton)))
    :has_left_counter => :about(who, :left(:has_left(:counter)))
    :cat_leaves => :about(:cat, :left(if @who % 2 == 0 { :wakes_up } else { :leaves(:floor) }))
    :hears => :hears(signal)
    :noise => :noise(signal)
  }
}

// Returns the sketch with the clock for its main cue.
pub fn on_the_clock(sketch: Sketch) -> Sketch {
  kind: CueKind = if sketch.doing % 2 == 0 { :beat_over } else { :beats_passed }
  Sketch { ..sketch, doing: u8(Int(kind)) }
}

fn Sketch.order(self) -> Order {
  var order = Order { action: actions[Int(@action) % actions.size] }
  second = Sketch { ..self, who: @who / 9, doing: @doing / 12 }.cue()
  match @clause % 12 {
    0 => order.when = [@cue()]
    1 => order.after = [@cue()]
    2 => order.until = [@cue()]
    3 => order.unless = [@cue()]
    4 => order = Order { ..order, when: [@cue()], unless: [:about(:cat, :in_sight)] }
    5 => order = Order { ..order, when: [@cue()], unless: [second] }
    6 => order = Order { ..order, when: [@cue()], until: [second] }
    7 => order.after = [@cue(), second]
    else => {}
  }

  if parser.objection(order) is not none { order.until = [:beats_passed(Int(@doing % 6) + 1)] }
  order
}

pub fn sketched(sketches: Sketches) -> Plan {
  var plan = Plan.new()
  for egg in Egg.all {
    plan.splice(egg, 0, 0, sketches[Int(egg)].map(sketch => sketch.order()))
  }

  plan
}
