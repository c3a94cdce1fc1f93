// Wording that the tale, the testimony and the findings share.
import ./crew { Egg }
import ./inquiry { MixUp }
import ./kitchen { Signal }
import ./mind { Wait }
import ./orders { Cue, Doing, beats }
import ./prose
import ./sounds { Maker, Sound }

pub fn names(eggs: [Egg]) -> Text { prose.listed(eggs.map(egg => Text(egg.title))) }

// Returns the eggs' names, and the form of the verb that suits their number.
pub fn subject(eggs: [Egg], singular: Str, plural: Str) -> Text {
  "{names(eggs)} {if eggs.size == 1 { singular } else { plural }}"
}

// Returns a phrase such as "waiting for Meg and Dippy to be on the floor". `speaker` is the waiter,
// if it's the one who is telling.
pub fn waiting(wait: Wait, speaker: Egg? = none) -> Text {
  if not wait.is_veto { return "waiting for {awaited_events(wait.cues, speaker)}" }
  "held back by \"unless {wait.cues.map(cue => as_said_by(cue, speaker)).join(" and ")}\""
}

fn as_said_by(cue: Cue, speaker: Egg?) -> Text {
  match cue {
    :about(:egg(egg), doing) if speaker == egg => "I {doing.verb_phrase("am", "")}"
    :hears(signal) if speaker is not none => "I hear a {signal.name}"
    else => cue.text()
  }
}

// Returns a phrase such as "Meg and Dippy to hum, and for the cat to wake up".
pub fn awaited_events(cues: [Cue], speaker: Egg? = none) -> Text {
  var subjects = Map<Text, Set<Text>>()
  for cue in cues {
    (who, what) = awaited_event(cue)
    is_speaker = cue is :about(:egg(egg), _) and speaker == egg
    subjects.get_or_insert(what, Set()).add(if is_speaker { "me" } else { who })
  }

  subjects.map((what, who) => "{prose.listed(who.keys())} to {what}").join(", and for ")
}

fn awaited_event(cue: Cue) -> (Text, Text) {
  match cue {
    :beats_passed(count) => (beats(count), "pass")
    :beat_over(beat) => ("beat {beat}", "be over")
    :hears(signal) => ("somebody", signal.name)
    :noise(signal) => (signal.mimic, signal.name)
    :about(:cat, :at(:basket)) => ("the cat", "fall asleep")
    :about(:cat, :not_at(:basket)) => ("the cat", "be awake")
    :about(who, :not_at(place)) => (who.title(), "not be {place.phrase()}")
    :about(who, :left(:has_left(place))) => (who.title(), "leave the {place.name}")
    :about(who, doing) => (who.title(), doing.verb_phrase("be", ""))
  }
}

// Returns a phrase such as "Florence's", "the kettle's" or "a signal".
pub fn belief(mix_up: MixUp) -> Text {
  match mix_up.taken_for {
    :from(maker) => possessive(maker.title(mix_up.signal))
    :from_some_egg => "a signal"
  }
}

// Returns a phrase such as "Dippy and the kettle".
pub fn makers(of: [Maker], signal: Signal) -> Text {
  prose.listed(of.map(maker => Text(maker.title(signal))))
}

// Returns a phrase such as "Meg's knock" or "the pipes' knock".
pub fn whose(sound: Sound) -> Text {
  "{possessive(sound.maker.title(sound.signal))} {sound.signal.name}"
}

pub fn possessive(name: Str) -> Text { "{name}'{if name.ends_with("s") { "" } else { "s" }}" }

pub table past_tense(signal: Signal) -> Str {
  :whistle => "whistled"
  :knock   => "knocked"
  :hum     => "hummed"
}

pub fn in_the_past(doing: Doing) -> Text {
  match doing {
    :signals(signal) => past_tense(signal)
    :holds(prop) => "was holding the {prop.name}"
    :left(:wakes_up) => "had woken up"
    :left(departure) => "had left the {departure.place().name}"
    else => doing.verb_phrase("was", "")
  }
}

// Says when a cue was so. Somebody who has left may have gone on an earlier beat.
pub fn dated(cue: Cue, beat: Int) -> Text {
  "{if cue is :about(_, :left(_)) { "by" } else { "on" }} beat {beat}"
}
