// What an egg says when it's questioned. It tells what it did and noticed, and knows no more.
import ./crew { Egg }
import ./cue_words { past_tense }
import ./drill { Drill }
import ./kitchen { Signal }
import ./mind { Decision, Evidence, Turn }
import ./phrases
import ./prose
import ./reasons { evidence_is_true, has_true_evidence, has_true_memory, memory_is_true }
import ./scene { Mishap }
import ./senses { Sighting, View, is_true_view, look }
import ./sounds { Maker, named_sound }

// An egg's account of one beat: what it chose to do, and what it saw and heard.
pub data Statement { turn: Turn, view: View, has_orders_left: Bool }

// Says that the statement is what happened to the egg on that beat.
spec fn matches(statement: Statement, drill: Drill, egg: Egg, beat: Int) -> Bool {
  statement.turn == drill.frames[beat].turn(egg)
    and statement.turn.deed == drill.frames[beat].scene.figure(egg).deed
    and statement.has_orders_left == (statement.turn.order < drill.plan.part(egg).size)
    and is_true_view(statement.view, drill.frames[beat].scene, egg)
    and has_true_evidence(drill, egg, beat)
    and has_true_memory(drill, egg, beat)
}

// Returns a statement for each beat from 1, up to the end of the drill or the egg's mishap.
pub fn statements(drill: Drill, egg: Egg) -> List<Statement> {
  // Each egg's testimony matches the drill exactly, and leaves out no beat that it was there for.
  claim result.size < drill.frames.size
  claim every at, statement in result { matches(statement, drill, egg, at + 1) }
  claim result.size == drill.frames.size - 1 or not drill.frames[result.size].scene.is_in_play(egg)

  var told = List<Statement>()
  for beat in 1..drill.frames.size {
    if not drill.frames[beat - 1].scene.is_in_play(egg) { return told }
    proof memory_is_true(drill, egg, beat)
    proof evidence_is_true(drill, egg, beat)
    frame = drill.frames[beat]
    has_orders_left = drill.has_orders_left(egg, beat)
    told.push(Statement { turn: frame.turn(egg), view: look(frame.scene, egg), has_orders_left })
  }

  told
}

// None of a manner's words are about what happened, so they can't be at odds with the drill.
table manner(egg: Egg) -> (Str, Str) {
  :benedict => ("Benedict has prepared a statement.", "The plan itself was flawless.")
  :florence => ("Florence sighs.", "On the farm, we simply walked out.")
  :scotch   => ("Scotch turns the chair around, and sits.", "That's all you get.")
  :meg      => ("Meg has done this before.", "Am I free to go?")
  :pickle   => ("Pickle wants it minuted that he was against it.", "Not that anybody cares.")
  :dippy    => ("Dippy has been looking forward to this.", "Did I do it right?")
}

// Returns the egg's whole story. What lasts for several beats is told once, with its last beat.
pub fn story(drill: Drill, egg: Egg) -> Text {
  facts = statements(drill, egg).map(statement => statement.facts())
  (entrance, last_word) = manner(egg)
  var lines: List<Text> = [entrance]
  for at, now in facts {
    fresh = now.filter(fact => at == 0 or not facts[at - 1].has(fact))
    sentences = fresh.map(fact => {
      length = facts[at..].find_where(later => not later.has(fact)) else facts.size - at
      if length == 1 { "{fact}." } else { "{fact}, up to beat {at + length}." }
    })

    if not sentences.is_empty() { lines.push(prose.numbered(at + 1, sentences.join(" "))) }
  }

  lines.push("\"{last_word}\"")
  lines.join("\n")
}

// Returns all that the egg can say about one beat, including everybody that it could see.
pub fn close_up(drill: Drill, egg: Egg, beat: Int) -> Text {
  told = statements(drill, egg)
  statement = told.get(beat - 1) else return "{egg.title}: I was out of it by then."
  view = statement.view
  company =
    egg.others().filter_map(other => "{other.title} {whereabouts(try view.sighting(other))}")
  sentences = statement.facts() + [
    "I was {view.place.phrase()}",
    if company.is_empty() {
      "I could see no other egg"
    } else {
      "I could see {prose.listed(company)}"
    },
  ]

  "{egg.title}, on beat {beat}:\n{prose.numbered(beat, "{sentences.join(". ")}.")}"
}

fn whereabouts(sighting: Sighting) -> Text {
  holding = if sighting.deed is :hold(prop) { " holding the {prop.name}" } else { "" }
  "{sighting.place.phrase()}{holding}"
}

// Returns the statement as sentences, without their full stops.
fn Statement.facts(self) -> List<Text> {
  var facts = @turn.decisions.filter_map(decision => @reason(decision))
  match @turn.deed {
    :roll(place) if place == @view.place => facts.push("I went to the {place.name}")
    :roll(_) => facts.push("I ran into the flap")
    :hold(prop) => facts.push("I held the {prop.name}")
    :signal(signal) => facts.push("I {past_tense(signal)}")
    :idle if not @has_orders_left => facts.push("I had nothing more to do")
    :idle => if @turn.wait is none { facts.push("I waited") }
  }

  if @turn.wait is some(wait) { facts.push("I was {phrases.waiting(wait, @view.viewer)}") }
  facts + noticed(@view)
}

fn noticed(view: View) -> List<Text> {
  var facts = List<Text>()
  for signal in Signal.all {
    for egg in view.viewer.others() {
      if view.sighting(egg)?.deed == :signal(signal) {
        facts.push("I saw {egg.title} {signal.name}")
      }
    }

    if view.mimic == signal { facts.push("I saw {signal.mimic} {signal.name}") }
    if view.heard_unseen(signal) { facts.push("I heard a {signal.name} from out of sight") }
  }

  if view.cat is some(place) { facts.push("I could see the cat {place.phrase()}") }
  for egg in Egg.all {
    if view.sighting(egg) is some(seen) and seen.mishap is some(mishap) {
      facts.push("{if egg == view.viewer { "I" } else { egg.title }} {misadventure(mishap)}")
    }
  }

  facts
}

table misadventure(mishap: Mishap) -> Str {
  :fell     => "fell"
  :collided => "got knocked off the towel"
  :caught   => "got caught by the cat"
}

// Returns none where the deed or the wait already says it all.
fn Statement.reason(self, decision: Decision) -> Text? {
  order = "order {decision.order + 1}"
  grounds = decision.evidence.map(evidence => @grounds(evidence))
  why = prose.listed(grounds)
  match decision.verdict {
    :began if decision.evidence.is_empty() => none
    :began => "I began {order} because {why}"
    :stopped => "I was done with {order} because {why}"
    :skipped => "I skipped {order} because {why}"
    :found_no_way => "I gave up on {order} because there's no way back up"
    :held_back => none
  }
}

fn Statement.grounds(self, evidence: Evidence) -> Text {
  cue = evidence.cue
  needs_date = evidence.beat != @view.beat - 1 and cue is not :beats_passed(_) | :beat_over(_)
  then = if needs_date { " {cue_words.dated(cue, evidence.beat)}" } else { "" }

  // A witness that didn't see who made a sound can only say whose it took it to be.
  if named_sound(cue) is some((maker, signal))
      and not saw(@turn.mind.memory[evidence.beat], maker, signal) {
    return "I took the {signal.name}{then} for {phrases.possessive(maker.title(signal))}"
  }

  cue_words.as_testified(cue, @view.viewer) + then
}

fn saw(view: View, maker: Maker, signal: Signal) -> Bool {
  match maker {
    :egg(egg) => view.sighting(egg) is not none
    :mimic => view.mimic == signal
  }
}
