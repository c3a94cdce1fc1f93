// The sounds of a scene: what made each, and which cues each is the real thing for.
import ./crew { Egg }
import ./evening { Beat }
import ./kitchen { Place, Signal }
import ./orders { Cue }
import ./prose
import ./scene { Scene }

// A signal's mimic is the kettle, the pipes or the fridge.
pub type Maker = egg(Egg) | mimic

pub data Sound { maker: Maker, signal: Signal, place: Place, beat: Beat }

pub fn Maker.title(self, signal: Signal) -> Str {
  match self {
    :egg(egg) => egg.title
    :mimic => signal.mimic
  }
}

// Returns a phrase such as "Dippy and the kettle".
pub fn titles(makers: [Maker], signal: Signal) -> Text {
  prose.listed(makers.map(maker => maker.title(signal)))
}

pub spec fn is_made_in(sound: Sound, scene: Scene) -> Bool {
  sound.beat == scene.beat and match sound.maker {
    :egg(egg) =>
      scene.figure(egg).deed == :signal(sound.signal) and scene.figure(egg).place == sound.place
    :mimic => scene.noise == sound.signal and sound.signal.mimic_place == sound.place
  }
}

// Returns the scene's sounds, whoever can hear them: the eggs' in turn, and then the kitchen's.
pub fn made_in(scene: Scene) -> List<Sound> {
  claim every sound: Sound { result.has(sound) == is_made_in(sound, scene) }

  var made = Egg.all.filter_map(egg => made_by(scene, :egg(egg)))
  if made_by(scene, :mimic) is some(noise) { made.push(noise) }
  prove every sound: Sound { made.has(sound) == (made_by(scene, sound.maker) == sound) }

  made
}

fn made_by(scene: Scene, maker: Maker) -> Sound? {
  :egg(egg) = maker else {
    signal = try scene.noise
    return Sound { maker, signal, place: signal.mimic_place, beat: scene.beat }
  }

  :signal(signal) = scene.figure(egg).deed else return none
  Sound { maker, signal, place: scene.figure(egg).place, beat: scene.beat }
}

pub fn Sound.carries_to(self, place: Place) -> Bool { place.hears(@signal, @place) }

// Whether this is really the sound that the listener's cue asks for, wherever it was made.
pub fn Sound.fits(self, cue: Cue, listener: Egg) -> Bool {
  match cue {
    :about(:anybody, :signals(signal)) =>
      @signal == signal and @maker is :egg(egg) and egg != listener
    :hears(signal) => @signal == signal and @maker != :egg(listener)
    else => named_sound(cue) == (@maker, @signal)
  }
}

// Returns who or what is to make which sound, if the cue names both.
pub fn named_sound(cue: Cue) -> (Maker, Signal)? {
  match cue {
    :about(:egg(egg), :signals(signal)) => (:egg(egg), signal)
    :noise(signal) => (:mimic, signal)
    else => none
  }
}
