// Puts a cue into English. It has the same words however it's told, apart from the forms of its
// verb, which are in `Verb`, and the exceptions in `Voice.phrase`.
import ./crew { Egg }
import ./kitchen { Signal }
import ./orders { Cue, Doing, Who, beats }
import ./sounds { Maker }

// Returns words such as "Meg is here". An egg that quotes its own order is the `speaker`.
pub fn as_ordered(cue: Cue, speaker: Egg? = none) -> Text {
  Voice { telling: :ordered, speaker }.phrase(cue).text
}

// Returns whom a wait is for and what they are to do, such as "Meg" and "be here".
pub fn as_awaited(cue: Cue, speaker: Egg?) -> Phrase {
  Voice { telling: :awaited, speaker }.phrase(cue)
}

// Returns words such as "Meg was with me", for an egg that gives the cue as its reason.
pub fn as_testified(cue: Cue, speaker: Egg) -> Text {
  Voice { telling: :testified, speaker }.phrase(cue).text
}

// Returns words such as "Meg hummed", for the inquiry. If the cue is a sound, `makers` made it.
pub fn as_found(cue: Cue, makers: [Maker]) -> Text {
  Voice { telling: :found(makers), speaker: none }.phrase(cue).text
}

// Says when a cue was so. Somebody who has left may have gone on an earlier beat.
pub fn dated(cue: Cue, beat: Int) -> Text {
  "{if cue is :about(_, :left(_)) { "by" } else { "on" }} beat {beat}"
}

pub fn past_tense(signal: Signal) -> Str { verb_for(signal).past }

type Telling = ordered | awaited | testified | found([Maker])

// How a cue is told, and by which egg, if an egg is telling it.
type Voice { telling: Telling, speaker: Egg? }

// A subject, and what's said of it. They share one text, since most callers want them together.
pub type Phrase { text: Text, subject_size: Size }

pub fn Phrase.subject(self) -> Str { @text[..@subject_size] }
pub fn Phrase.predicate(self) -> Str { @text[@subject_size + 1..] }

type Noun { words: Str, person: Person }

// "You" counts as plural, since it takes the same verbs.
type Person = first | singular | plural

fn singular(words: Str) -> Noun { Noun { words, person: :singular } }
fn plural(words: Str) -> Noun { Noun { words, person: :plural } }

table Verb    | infinitive: Str | first: Str    | singular: Str | plural: Str   | past: Str {
  be          | "be"            | "am"          | "is"          | "are"         | "was"
  not_be      | "not be"        | "am not"      | "is not"      | "are not"     | "was not"
  be_asleep   | "fall asleep"   | "am asleep"   | "is asleep"   | "are asleep"  | "was asleep"
  whistle     | "whistle"       | "whistle"     | "whistles"    | "whistle"     | "whistled"
  knock       | "knock"         | "knock"       | "knocks"      | "knock"       | "knocked"
  hum         | "hum"           | "hum"         | "hums"        | "hum"         | "hummed"
  hear        | "hear"          | "hear"        | "hears"       | "hear"        | "had heard"
  hold        | "hold"          | "hold"        | "holds"       | "hold"        | "was holding"
  leave       | "leave"         | "leave"       | "leaves"      | "leave"       | "had left"
  have_left   | "leave"         | "have left"   | "has left"    | "have left"   | "had left"
  wake_up     | "wake up"       | "wake up"     | "wakes up"    | "wake up"     | "had woken up"
  have_passed | "pass"          | "have passed" | "has passed"  | "have passed" | "had passed"
}

table verb_for(signal: Signal) -> Verb {
  :whistle => :whistle
  :knock   => :knock
  :hum     => :hum
}

// Each arm but the last is a way in which one telling is meant to differ from another.
fn Voice.phrase(self, cue: Cue) -> Phrase {
  match (cue, @telling) {
    // The cat sleeps in its basket. The inquiry tells only where it was, and so does a witness
    // that saw it wasn't there.
    (:about(:cat, :at(:basket)), :ordered | :awaited | :testified) => @say(@noun(:cat), :be_asleep)
    (:about(:cat, :not_at(:basket)), :ordered | :awaited) => @say(@noun(:cat), :be, "awake")

    // An order is read back in the words that the help gives for it.
    (:about(:everybody, :away), :ordered) => @say(@noun(:you), :be, "alone")

    // Waiting to hear a knock is waiting for somebody to knock, and the inquiry knows who did.
    (:hears(signal), :awaited) => @plain_phrase(:about(:anybody, :signals(signal)))
    (:hears(signal), :found(makers)) =>
      @say(plural(sounds.titles(makers, signal)), verb_for(signal))

    // A witness swears only to the sound, since it may not have seen who made it.
    (:about(:anybody, :signals(signal)), :testified) => @plain_phrase(:hears(signal))

    // In testimony, "Dippy was here" would sound as if he had come to the inquiry.
    (:about(who, :here), :testified) if not @is_speaker(who) => @say(@noun(who), :be, "with me")

    // The inquiry tells of this cue only if the dark hid it, and then it wasn't "in sight".
    (:about(who, :in_sight), :found(_)) => @say(@noun(who), :be, "close by")
    else => @plain_phrase(cue)
  }
}

fn Voice.plain_phrase(self, cue: Cue) -> Phrase {
  match cue {
    :about(who, doing) => @phrase_about(@noun(who), doing)
    :hears(signal) => @say(@noun(:you), :hear, "a {signal.name}")
    :noise(:knock) => @say(plural(Signal.knock.mimic), :knock)
    :noise(signal) => @say(singular(signal.mimic), verb_for(signal))
    :beats_passed(1) => @say(singular(beats(1)), :have_passed)
    :beats_passed(count) => @say(plural(beats(count)), :have_passed)
    :beat_over(beat) => @say(singular("beat {beat}"), :be, "over")
  }
}

fn Voice.phrase_about(self, subject: Noun, doing: Doing) -> Phrase {
  match doing {
    :signals(signal) => @say(subject, verb_for(signal))
    :holds(prop) => @say(subject, :hold, "the {prop.name}")
    :at(place) => @say(subject, :be, place.phrase())
    :not_at(place) => @say(subject, :not_be, place.phrase())
    :left(:leaves(place)) => @say(subject, :leave, "the {place.name}")
    :left(:has_left(place)) => @say(subject, :have_left, "the {place.name}")
    :left(:wakes_up) => @say(subject, :wake_up)
    :here => @say(subject, :be, "here")
    :away => @say(subject, :be, "away")
    :in_sight => @say(subject, :be, "in sight")
    :out_of_sight => @say(subject, :be, "out of sight")
  }
}

// This is inline so that a long list of cues is worded quickly.
inline fn Voice.say(self, subject: Noun, verb: Verb, rest: Str = "") -> Phrase {
  form = match (@telling, subject.person) {
    (:ordered, :first) => verb.first
    (:ordered, :singular) => verb.singular
    (:ordered, :plural) => verb.plural
    (:awaited, _) => verb.infinitive
    (:testified | :found(_), _) => verb.past
  }

  words = subject.words
  text = if rest.is_empty() { "{words} {form}" } else { "{words} {form} {rest}" }
  Phrase { text, subject_size: words.size }
}

// An egg speaks of itself in the first person, whether its order has its name or "you".
fn Voice.noun(self, who: Who) -> Noun {
  if @is_speaker(who) {
    return Noun { words: if @telling is :awaited { "me" } else { "I" }, person: :first }
  }

  if who == :you { plural(who.title()) } else { singular(who.title()) }
}

fn Voice.is_speaker(self, who: Who) -> Bool {
  @speaker is some(egg) and (who == :egg(egg) or who == :you)
}
