// The lie of the land: what is next to what, and how far a sound carries.

// The places lie on a grid of two rows, as `drawing` shows.
pub table Place | column: Int | is_high: Bool | preposition: Str {
  stove         | 0           | true          | "on"
  carton        | 1           | true          | "in"
  counter       | 2           | true          | "on"
  sink          | 3           | true          | "by"
  basket        | 0           | false         | "in"
  bowl          | 1           | false         | "by"
  floor         | 2           | false         | "on"
  mat           | 3           | false         | "on"
  garden        | 4           | false         | "in"
}

pub const drawing = """
    stove ---- carton ---- counter ---- sink
   (kettle)                   |
                            towel
   (pipes)    (fridge)        v
    basket ---- bowl ------ floor ----- mat --flap-- garden
  """

// Each signal has something in the kitchen that makes the same sound.
pub table Signal | carries: Int | mimic: Str   | mimic_place: Place {
  whistle        | 5            | "the kettle" | :stove
  knock          | 3            | "the pipes"  | :basket
  hum            | 2            | "the fridge" | :bowl
}

pub type Prop = towel | flap

// Returns a phrase such as "on the floor".
pub fn Place.phrase(self) -> Text { "{@preposition} the {@name}" }

pub fn Place.distance(self, other: Place) -> Int {
  (@column - other.column).abs() + if @is_high == other.is_high { 0 } else { 1 }
}

pub type Lighting = on | off

pub fn Place.is_lit(self, lighting: Lighting) -> Bool {
  lighting == :on or self is :basket | :mat | :garden
}

// An egg sees its own place, and those of the places beside, above and below it that are lit.
pub fn Place.sees(self, other: Place, lighting: Lighting) -> Bool {
  self == other or (@distance(other) <= 1 and other.is_lit(lighting))
}

pub fn Place.hears(self, signal: Signal, source: Place) -> Bool {
  @distance(source) <= signal.carries
}

// Returns the next place on the way to `goal`. It's none at the goal, and where the way leads up.
pub fn Place.step_toward(self, goal: Place) -> Place? {
  claim (result is none) == (self == goal or (goal.is_high and not @is_high))
  claim if result is some(next) { @distance(next) == 1 }

  // The only way down is from the counter.
  claim if result is some(next) and next.is_high != @is_high { self == :counter and next == :floor }

  if self == goal or (goal.is_high and not @is_high) { return none }
  if self == :counter and not goal.is_high { return :floor }
  column = if goal.is_high == @is_high { goal.column } else { Place.counter.column }
  if column < @column { left_of(self) } else { right_of(self) }
}

table left_of(place: Place) -> Place? {
  :carton           => :stove
  :counter          => :carton
  :sink             => :counter
  :bowl             => :basket
  :floor            => :bowl
  :mat              => :floor
  :garden           => :mat
  :stove or :basket => none
}

table right_of(place: Place) -> Place? {
  :stove           => :carton
  :carton          => :counter
  :counter         => :sink
  :basket          => :bowl
  :bowl            => :floor
  :floor           => :mat
  :mat             => :garden
  :sink or :garden => none
}

// Where an egg goes to hold it.
pub table post_for(prop: Prop) -> Place {
  :towel => :counter
  :flap  => :mat
}

// The flap can be held from either side.
pub table can_hold(place: Place, prop: Prop) -> Bool {
  :counter        | :towel => true
  :mat or :garden | :flap  => true
  _               | _      => false
}

pub table is_through_flap(from: Place, to: Place) -> Bool {
  :mat    | :garden => true
  :garden | :mat    => true
  _       | _       => false
}
