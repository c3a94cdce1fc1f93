// The cat of The Decoy, which has no rounds, and goes after sounds.
import ./crew { crew_size }
import ./evening { Beat }
import ./kitchen { Place, Signal }
import ./scene { Scene }
import ./senses { apart }
import ./sounds { Sound, is_made_in }

pub const post = Place.floor

const beats_drawn = 3

// What the cat has made of the sounds so far.
pub data Interest {
  lure: Sound? = none,              // The last sound that drew it.
  used_up: [Bool; 3] = [false; 3],  // For each signal, whether it has had its one chance.
}

pub fn Interest.is_used_up(self, signal: Signal) -> Bool { @used_up[Int(signal)] }

// Says that for three beats after a sound draws it, the cat makes for the indoor place at or under
// the sound, and otherwise for the floor. It goes one place in a beat.
pub spec fn moves_rightly(interest: Interest, from: Place, to: Place, beat: Int) -> Bool {
  goal = if interest.lure is some(lure) and beat - lure.beat <= 3 {
    min(lure.place.column, Place.mat.column)
  } else {
    Place.floor.column
  }

  stride = if from.column < goal { 1 } else if from.column > goal { -1 } else { 0 }
  not to.is_high and to.column == from.column + stride
}

// Says that the sound is made in this scene, and carries to the cat.
spec fn reaches_cat(sound: Sound, scene: Scene) -> Bool {
  is_made_in(sound, scene) and apart(scene.cat, sound.place) <= sound.signal.carries
}

pub spec fn is_new(sound: Sound, scene: Scene, before: Interest) -> Bool {
  reaches_cat(sound, scene) and not before.is_used_up(sound.signal)
}

// Sounds rank from left to right. In one column the eggs come in turn, and then the kitchen.
spec fn rank(sound: Sound) -> Int {
  sound.place.column * 7 + if sound.maker is :egg(egg) { Int(egg) } else { 6 }
}

// Says that the scene's new sounds are all used up, and that the first in rank is now the lure.
pub spec fn listens_rightly(before: Interest, scene: Scene, after: Interest) -> Bool {
  (every signal: Signal {
    after.is_used_up(signal)
      == (before.is_used_up(signal)
        or any sound: Sound { sound.signal == signal and reaches_cat(sound, scene) })
  })
    and if (any sound: Sound { is_new(sound, scene, before) }) {
      after.lure is some(lure) and is_new(lure, scene, before) and every other: Sound {
        if is_new(other, scene, before) { rank(lure) <= rank(other) }
      }
    } else {
      after.lure == before.lure
    }
}

// Returns the sound that the cat is following on this beat, which is after those that it has heard.
pub fn Interest.followed_on(self, beat: Beat) -> Sound? {
  lure = try @lure
  if beat <= lure.beat + beats_drawn { lure } else { none }
}

// Returns where the cat is at the end of this beat.
pub fn Interest.step(self, from: Place, beat: Beat) -> Place {
  claim moves_rightly(self, from, result, beat)

  goal = haunt((@followed_on(beat)?.place else post).column)
  haunt(from.column + (goal.column - from.column).sign())
}

// The cat keeps to the lower row, and stays indoors.
table haunt(column: Int) -> Place {
  0 => :basket
  1 => :bowl
  2 => :floor
  _ => :mat
}

// Returns the scene's sounds that carry to the cat: the eggs' in turn, and then the kitchen's.
pub fn overheard(scene: Scene) -> List<Sound> {
  claim every sound: Sound { result.has(sound) == reaches_cat(sound, scene) }

  sounds.made_in(scene).filter(sound => sound.carries_to(scene.cat))
}

// Returns what the cat makes of one more scene.
pub fn Interest.after(self, scene: Scene) -> Interest {
  claim listens_rightly(self, scene, result)

  fresh = overheard(scene).filter(sound => not @is_used_up(sound.signal))
  var next = Interest { ..self, lure: fresh.min_by(sound => precedence(sound)) else @lure }
  for sound in fresh { next.used_up[Int(sound.signal)] = true }
  next
}

fn precedence(sound: Sound) -> (Int, Int) {
  (sound.place.column, if sound.maker is :egg(egg) { Int(egg) } else { crew_size })
}
