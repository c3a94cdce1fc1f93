// Plans and helpers that several modules' tests use.
import ./briefing { written_plan }
import ./crew { Egg }
import ./drill { Drill }
import ./evening { Evening }
import ./job { Job }
import ./kitchen { Place, Signal }
import ./orders { Action, Cue, Order, Who }
import ./parser
import ./plan { Plan }
import ./scene { Scene }

pub fn rehearse(lines: Str, evening: Evening = :ordinary, job: Job = :breakout) -> Drill {
  Drill.run(written_plan(lines), job, evening, :rehearsal)
}

// Undoes the wrapping of lines.
pub fn flat(text: Str) -> Text { text.words().list().join(" ") }

// The rule of sight as each job's map gives it, for tests that work out what an egg should have
// seen.
pub fn can_see(scene: Scene, here: Place, there: Place) -> Bool {
  is_lit = scene.lighting == :on or [Place.basket, Place.mat, Place.garden].has(there)
  here == there or (is_lit and here.distance(there) == 1)
}

// Dippy stays in the carton, where he sees who whistles and the counter sees him pass it on.
pub const breakout_orders = """
  Florence: go to the stove. When the cat is asleep, whistle. Go to the counter.
  Florence: when Dippy is on the floor, go to the garden
  Dippy: when Florence whistles, hum. Go to the counter. When Pickle is on the floor, escape
  Scotch: hold the towel until Florence is on the floor, then go to the garden
  Benedict, Meg and Pickle: go to the counter
  Benedict: when Dippy hums, hold the flap until Meg holds the flap, then go to the garden
  Meg: when Benedict is on the floor, go to the garden. Hold the flap until everybody is out
  Pickle: when Meg is on the floor, go to the garden
  """

// Nobody on the counter can see the floor, so each egg goes when the one before it has left.
pub const lights_out_orders = """
  Florence: go to the stove. when the cat is asleep, hum. go to the counter
  Florence: when Pickle leaves the counter, go to the garden
  Scotch: hold the towel until Florence leaves the counter. go to the garden
  Dippy: go to the counter
  Dippy: after beat 5 is over, when Florence hums, hold the flap until Meg holds the flap
  Dippy: go to the garden
  Meg: go to the counter. when Dippy leaves the counter, go to the garden
  Meg: hold the flap until everybody is in the garden
  Benedict: go to the counter. when Meg leaves the counter, go to the garden
  Pickle: go to the counter. when Benedict leaves the counter, go to the garden
  """

// Florence keeps the cat in its basket with each of the three sounds in turn.
pub const decoy_orders = """
  Florence: go to the stove. whistle. knock. hum. go to the counter
  Florence: when Pickle is on the floor, go to the garden
  Scotch: hold the towel until Florence is on the floor. go to the garden
  Dippy: go to the counter. when Florence whistles, hold the flap until Meg holds the flap
  Dippy: go to the garden
  Meg: go to the counter. when Dippy is on the floor, go to the garden
  Meg: hold the flap until everybody is in the garden
  Benedict: go to the counter. when Meg is on the floor, go to the garden
  Pickle: go to the counter. when Benedict is on the floor, go to the garden
  """

// Freely generated orders mostly wait for something that never comes. These are drawn from few
// choices, so that the eggs move, signal, wait for each other and come to grief.
pub data Sketch { action: u8, clause: u8, who: u8, doing: u8 }
pub type Sketches = [[Sketch; 4]; 6]

const actions: List<Action> = [
  :go(:counter),
  :go(:stove),
  :go(:garden),
  :go(:floor),
  :go(:sink),
  :hold(:towel),
  :hold(:flap),
  :signal(:whistle),
  :signal(:knock),
  :signal(:hum),
  :wait,
]

fn Sketch.cue(self) -> Cue {
  crowd: List<Who> = Egg.all.map(egg => Who.egg(egg)) + [Who.anybody, Who.everybody, Who.you]
  who = crowd[Int(@who) % crowd.size]
  match @doing % 22 {
    0 => :about(who, :signals(:whistle))
    1 => :about(who, :signals(:knock))
    2 => :about(who, :signals(:hum))
    3 => :about(who, :at(:counter))
    4 => :about(who, :at(:floor))
    5 => :about(who, :holds(:towel))
    6 => :about(who, :away)
    7 => :about(who, :in_sight)
    8 => :about(:cat, :not_at(:floor))
    9 => :beat_over(Int(@who % 20) + 1)
    10 => :about(who, :here)
    11 => :about(who, :out_of_sight)
    12 => :about(who, :not_at(:carton))
    13 => :about(who, :holds(:flap))
    14 => :about(:cat, :at(:basket))
    15 => :about(:anybody, :signals(Signal.all[Int(@who) % Signal.all.size]))
    17 => :about(who, :left(:leaves(:carton)))
    18 => :about(who, :left(:has_left(:counter)))
    19 => :about(:cat, :left(if @who % 2 == 0 { :wakes_up } else { :leaves(:floor) }))
    20 => :hears(Signal.all[Int(@who) % Signal.all.size])
    21 => :noise(Signal.all[Int(@who) % Signal.all.size])
    else => :beats_passed(Int(@who % 4) + 1)
  }
}

fn Sketch.order(self) -> Order {
  var order = Order { action: actions[Int(@action) % actions.size] }
  second = Sketch { ..self, who: @who / 9, doing: @doing / 12 }.cue()
  match @clause % 12 {
    0 => order.when = [@cue()]
    1 => order.after = [@cue()]
    2 => order.until = [@cue()]
    3 => order.unless = [@cue()]
    4 => order = Order { ..order, when: [@cue()], unless: [:about(:cat, :in_sight)] }
    5 => order = Order { ..order, when: [@cue()], unless: [second] }
    6 => order = Order { ..order, when: [@cue()], until: [second] }
    7 => order.after = [@cue(), second]
    else => {}
  }

  if parser.objection(order) is not none { order.until = [:beats_passed(Int(@doing % 6) + 1)] }
  order
}

pub fn sketched(sketches: Sketches) -> Plan {
  var plan = Plan.new()
  for egg in Egg.all {
    plan.splice(egg, 0, 0, sketches[Int(egg)].map(sketch => sketch.order()))
  }

  plan
}
