// The jobs that can be played. They are all in the same kitchen.
import ./kitchen { Lighting }

pub table Job | number: Str | title: Str     | lighting: Lighting | about: Str {
  breakout    | "1"         | "The Breakout" | :on                | "The cat keeps to its rounds."
  lights_out  | "2"         | "Lights Out"   | :off               | "It's dark, and the cat wakes early."
  decoy       | "3"         | "The Decoy"    | :on                | "The cat goes after any new sound."
}
