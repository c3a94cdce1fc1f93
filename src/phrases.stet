// Wording that the tale, the testimony and the findings share.
import ./crew { Egg }
import ./cue_words
import ./inquiry { MixUp }
import ./mind { Wait }
import ./orders { Cue }
import ./prose
import ./sounds { Sound }

pub fn names(eggs: [Egg]) -> Text { prose.listed(eggs.map(egg => egg.title)) }

// Returns the eggs' names, and the form of the verb that suits their number.
pub fn subject(eggs: [Egg], singular: Str, plural: Str) -> Text {
  "{names(eggs)} {if eggs.size == 1 { singular } else { plural }}"
}

// Returns a phrase such as "waiting for Meg and Dippy to be on the floor". `speaker` is the waiter,
// if it's the one who is telling.
pub fn waiting(wait: Wait, speaker: Egg? = none) -> Text {
  if not wait.is_veto { return "waiting for {awaited_events(wait.cues, speaker)}" }
  "held back by \"unless {wait.cues.map(cue => cue_words.as_ordered(cue, speaker)).join(" and ")}\""
}

// Returns a phrase such as "Meg and Dippy to hum, and for the cat to wake up".
pub fn awaited_events(cues: [Cue], speaker: Egg? = none) -> Text {
  awaited = cues.map(cue => cue_words.as_awaited(cue, speaker))
  var subjects = Map<Str, Set<Str>>()
  for phrase in awaited {
    subjects.get_or_insert(phrase.predicate(), Set()).add(phrase.subject())
  }

  subjects.map((what, who) => "{prose.listed(who.keys())} to {what}").join(", and for ")
}

// Returns a phrase such as "Florence's", "the kettle's" or "a signal".
pub fn belief(mix_up: MixUp) -> Text {
  match mix_up.taken_for {
    :from(maker) => possessive(maker.title(mix_up.signal))
    :from_some_egg => "a signal"
  }
}

// Returns a phrase such as "Meg's knock" or "the pipes' knock".
pub fn whose(sound: Sound) -> Text {
  "{possessive(sound.maker.title(sound.signal))} {sound.signal.name}"
}

pub fn possessive(name: Str) -> Text { "{name}'{if name.ends_with("s") { "" } else { "s" }}" }
