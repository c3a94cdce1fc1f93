// The cat's rounds and the appliances' noises, which are the same whatever the eggs get up to.
import ./kitchen { Place, Signal }

// The cook comes in after this beat.
pub const last_beat = 40

// Beat 0 is the moment before anybody moves.
pub type Beat = Int where 0 <= it <= last_beat

// No beat falls in all three naps, so a plan does better to watch the cat than to count beats.
pub table Evening | title: Str {
  ordinary        | "an ordinary evening"
  chilly          | "a chilly evening"
  restless        | "a restless evening"
}

pub table cat_place(evening: Evening, beat: Size) -> Place {
  :ordinary | 0..=2   => :bowl
  :ordinary | 3..=8   => :floor
  :ordinary | 9..=10  => :mat
  :ordinary | 11      => :floor
  :ordinary | 12..=13 => :bowl
  :ordinary | 14..=29 => :basket
  :ordinary | 30..=31 => :bowl
  :ordinary | 32..=35 => :floor
  :ordinary | _       => :mat
  :chilly   | 0..=3   => :floor
  :chilly   | 4..=5   => :mat
  :chilly   | 6..=7   => :floor
  :chilly   | 8       => :bowl
  :chilly   | 9..=19  => :basket
  :chilly   | 20      => :bowl
  :chilly   | 21..=26 => :floor
  :chilly   | 27..=32 => :mat
  :chilly   | _       => :floor
  :restless | 0..=2   => :mat
  :restless | 3..=6   => :floor
  :restless | 7..=9   => :bowl
  :restless | 10..=11 => :floor
  :restless | 12..=15 => :mat
  :restless | 16..=19 => :floor
  :restless | 20      => :bowl
  :restless | 21..=29 => :basket
  :restless | 30      => :bowl
  :restless | 31      => :floor
  :restless | _       => :mat
}

// The same rounds, for a cat that wakes two beats sooner and makes each later move sooner too.
pub fn early_cat_place(evening: Evening, beat: Beat) -> Place {
  has_lain_down = any earlier in 0..=beat { cat_place(evening, earlier) == :basket }
  cat_place(evening, if has_lain_down { beat + 2 } else { beat })
}

// Returns the signal that its mimic happens to make on this beat.
pub table noise(evening: Evening, beat: Beat) -> Signal? {
  :ordinary | 5  => :whistle
  :chilly   | 3  => :knock
  :chilly   | 24 => :knock
  :restless | 4  => :hum
  :restless | 15 => :whistle
  _         | _  => none
}
