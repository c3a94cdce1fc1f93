// The cat of The Decoy, which has no rounds, and goes after sounds.
import ./crew { Egg }
import ./evening { Beat }
import ./kitchen { Place, Signal }
import ./scene { Scene }

pub const post = Place.floor

const beats_drawn = 3

// `maker` is none for the kettle, the pipes or the fridge.
pub data Sound { maker: Egg?, signal: Signal, place: Place, beat: Beat }

// What the cat has made of the sounds so far.
pub data Interest {
  lure: Sound? = none,              // The last sound that drew it.
  used_up: [Bool; 3] = [false; 3],  // For each signal, whether it has had its one chance.
}

pub fn Interest.is_used_up(self, signal: Signal) -> Bool { @used_up[Int(signal)] }

// Returns the sound that the cat is following on this beat, which is after those that it has heard.
pub fn Interest.followed_on(self, beat: Beat) -> Sound? {
  lure = try @lure
  if beat <= lure.beat + beats_drawn { lure } else { none }
}

// Returns where the cat is at the end of this beat.
pub fn Interest.step(self, from: Place, beat: Beat) -> Place {
  goal = haunt((@followed_on(beat)?.place else post).column)
  haunt(from.column + (goal.column - from.column).sign())
}

// The cat keeps to the lower row, and stays indoors.
table haunt(column: Int) -> Place {
  0 => :basket
  1 => :bowl
  2 => :floor
  _ => :mat
}

// Returns the scene's sounds that carry to the cat: the eggs' in turn, and then the kitchen's.
pub fn overheard(scene: Scene) -> List<Sound> {
  var sounds = Egg.all.filter_map(egg => {
    figure = scene.figure(egg)
    :signal(signal) = figure.deed else return none
    Sound { maker: egg, signal, place: figure.place, beat: scene.beat }
  })

  if scene.noise is some(signal) {
    sounds.push(Sound { maker: none, signal, place: signal.mimic_place, beat: scene.beat })
  }

  sounds.filter(sound => scene.cat.hears(sound.signal, sound.place))
}

// Returns what the cat makes of one more scene.
pub fn Interest.after(self, scene: Scene) -> Interest {
  fresh = overheard(scene).filter(sound => not @is_used_up(sound.signal))
  var next = Interest { ..self, lure: fresh.min_by(sound => sound.place.column) else @lure }
  for sound in fresh { next.used_up[Int(sound.signal)] = true }
  next
}
