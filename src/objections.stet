// All that an egg refuses even though it can read the words: an order that it might take the wrong
// way, one that it couldn't carry out, and a cue that the kitchen's noises can't give. The grammar
// calls each `refuse_` function as it gets to the words in question.
part of parser

// Returns what's wrong with a whole order, however it was worded.
pub fn objection(order: Order) -> Str? {
  if order.until.is_empty() and order.action is :hold(_) | :wait {
    return "Until when? Add something like \"until Meg whistles\" or \"for 3 beats\"."
  }

  starts = order.after + order.when
  cues = starts + order.until + order.unless
  if cues.any(cue => cue is :about(:cat, :signals(_) | :holds(_))) {
    return "The cat is not in on the job."
  }

  // Beats are counted from when the order comes up, and not from the other clause's cue.
  has_both = not order.after.is_empty() and not order.when.is_empty()
  if has_both and starts.any(cue => cue is :beats_passed(_)) {
    return "Counting from when? Say it as in \"when Dippy hums, wait for 3 beats, then knock\"."
  }

  none
}

expect objection(Order { action: :hold(:towel) }) is not none
expect objection(Order { action: :go(:mat) }) is none

// `prop` is what came after "go down", if anything.
fn refuse_way_down(prop: Prop?) {
  if prop == :flap { fail Puzzled { reply: "The way down is the towel." } }
}

// No order has these words, so they come up wherever the grammar was expecting something else.
table objection_to_word(word: Str) -> Str? {
  "if" => "No \"if\", please. Is it \"when\" or \"unless\"?"
  "or" => "No \"or\", please. An egg likes to be sure."
  else => none
}

// ---- Doubt about what a clause goes with ----

// In "unless you see the cat, go down and hum", the `unless` might be meant for both actions.
// `joint` has the words between the two orders.
fn refuse_shared_unless(first: Order, joint: [Text], second: Order) {
  if first.unless.is_empty() and second.unless.is_empty() { return }
  if joint.any(word => word is "." | "then") { return }
  fail Puzzled {
    reply: "Which action is that \"unless\" for? Put \"then\" or a full stop between them, "
      + "and say it with each one that it's for.",
  }
}

// A clause between two actions might go with either. The words after the first begin at `start`.
fn Words.refuse_stray_clause(self, start: Size) {
  ends_in_clause = @items[start..@next].any(word => is_clause_word(word))
  if @may_open_next_order(start) or (ends_in_clause and @may_add_clause()) {
    fail Puzzled { reply: "Which order is that clause for? Put a full stop between the orders." }
  }
}

// Whether the clauses just read, from `start` on, might be meant for the next action, as in "hum,
// when Meg hums, then knock".
fn Words.may_open_next_order(self, start: Size) -> Bool {
  said = @items[start..@next]
  last = said.find_last_where(word => is_clause_word(word)) else return false
  if said[last] is not "when" | "after" | "once" or @peek() != "then" { return false }
  is_action(@peek(1)) and any at in 1..=last { said[at - 1] == "," and is_clause_word(said[at]) }
}

// Whether the clause ahead might be meant for the last action, as in "hum when Meg hums and when
// Dippy hums, then knock".
fn Words.may_add_clause(self) -> Bool {
  var ahead = copy self, unused = Order { action: :wait }
  if not is_clause_word(@peek(1)) or not ahead.eat("and") { return false }
  ahead.clauses(edit unused)
  ahead.peek() == "then"
}

// "Unless Meg hums unless Dippy hums" might mean either of them, or both. `earlier` has the cues
// that the order already has in a clause of this kind.
fn refuse_second_clause(earlier: [Cue]) {
  if not earlier.is_empty() {
    fail Puzzled { reply: "That's two clauses of one kind. Join them with \"and\"." }
  }
}

// In "knock when Dippy hums for 3 beats", the length might be the hum's or the knock's.
fn Words.refuse_length(self) {
  if @peek() == "for" and @peek(2) is "beat" | "beats" {
    fail Puzzled {
      reply: "A cue can't have a length. If it's for me, put it straight after the action, as in "
        + "\"knock for 3 beats\".",
    }
  }
}

// ---- Doubt about who is to do it ----

// Only the plain verb is an order. In "when Meg is here humming", it's Meg who hums.
fn refuse_inflected_verb(word: Str, signal: Signal) {
  if word == signal.name { return }
  be = if word.ends_with("ing") { "is " } else { "" }
  fail Puzzled { reply: "Who {be}{word}? If it's me, say \"{signal.name}\"." }
}

// What a cue can have after its names that's in the same form as an order's verb.
const plain_verbs = "to be hold open whistle knock hum reach arrive leave wake"

// In "wait for Meg to arrive and hum", either of them might be the one to hum. `verb` is the word
// that came after the cue's subjects.
fn Words.refuse_shared_verb(self, subjects: [Subject], verb: Str) {
  if @peek() == "and"
      and plain_verbs.words().has(verb)
      and subjects != [Subject.who(:you)]
      and subjects.any(subject => subject.might(@peek(1))) {
    fail Puzzled { reply: "Who is to {@peek(1)}? If it's me, say \"then {@peek(1)}\"." }
  }
}

// Whether it could be the one that's meant by the plain verb of an action.
fn Subject.might(self, verb: Str) -> Bool {
  match self {
    :who(_) => is_action(verb)
    :mimic(_) => Signal.from_name(verb) is not none
  }
}

// In "when you see Meg whistle", either of them might be the one to whistle.
fn Words.refuse_watched_action(self) {
  if is_action(@peek()) {
    fail Puzzled { reply: "Who is to {@peek()}? If it's me, put a comma in front of it." }
  }
}

// ---- Doubt about whom a cue is about ----

// A list needs "and" before its last name, or "after Meg, Dippy hums" would be taken to mean that
// both of them hum.
fn refuse_loose_list(has_and: Bool) {
  if not has_and {
    fail Puzzled { reply: "Who does what? Join the names with \"and\"." }
  }
}

// In "you see Meg and Dippy on the floor", what's said of the second might be meant of both.
fn Words.refuse_watched_list(self) {
  match @subject_without_verb() {
    none | some(:who(:you)) => {}
    some(:mimic(signal)) => fail only_cue_about(signal)
    some(:who(_)) => fail Puzzled {
      reply: "Is that said of them all? Put the names first, as in \"Meg and Dippy are in sight\".",
    }
  }
}

// Returns the subject after the "and" that comes next, if it has no verb of its own. With one, as
// in "you see Meg and Dippy is on the floor", it begins another cue.
fn Words.subject_without_verb(self) -> Subject? {
  var ahead = copy self
  ahead.skip(",")
  if not ahead.eat("and") or ahead.prop() is not none { return none }
  subject = ahead.subject() catch _ { return none }
  if subject.has_own_verb(ahead.peek()) { none } else { subject }
}

// Whether the word is a verb that's said of this subject alone. A verb that ends in "s" is
// singular, so it can't be said of the one before as well. The last letters are enough to go by,
// since the word is then read as part of a cue, and is refused if it's no verb that the eggs know.
fn Subject.has_own_verb(self, word: Str) -> Bool {
  word.ends_with("s") or match self {
    :who(_) => false

    // "The fridge hummed" is a whole cue too, and the pipes have no singular verb.
    :mimic(signal) =>
      word.ends_with("ed") or (signal == :knock and word is "knock" | "are" | "have")
  }
}

// ---- Cues that the kettle, the pipes and the fridge can't give ----

fn only_cue_about(signal: Signal) -> Puzzled {
  Puzzled { reply: "The only cue about {signal.mimic} is \"{Cue.noise(signal).text()}\"." }
}

// For a cue that has gone wrong. If it names a mimic, from `start` up to the end of the present
// phrase, this fails with the cue to use.
fn Words.refuse_mimic(self, start: Size) {
  end = @next + (@items[@next..].find_where(word => ends_phrase(word)) else @items.size - @next)
  if @items[start..end].filter_map(word => mimic_named(word)).first() is some(signal) {
    fail only_cue_about(signal)
  }
}
