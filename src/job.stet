// The jobs that can be played. They are all in the same kitchen.
import ./kitchen { Lighting }

pub table Job | lighting: Lighting {
  breakout    | :on
  lights_out  | :off
  decoy       | :on
}
