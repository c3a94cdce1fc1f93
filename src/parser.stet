// Reads orders from the player's English. This part has the grammar, and says what it was
// expecting. What's refused even though it can be read is in objections.stet.
part objections

import ./crew { Egg }
import ./kitchen { Place, Prop, Signal }
import ./orders { Action, Count, Cue, Doing, Order, Who }

// What the egg says when it doesn't follow.
pub data Puzzled { reply: Text }

// Reads one or more orders, with "then", "and" or a full stop between them.
pub fn parse(sentences: Str) -> List<Order> {
  items = split_words(sentences)
  var words = Words { items }, parsed = List<Order>()
  loop {
    start = words.next
    while words.eat(". , then and to") {}
    if words.is_done() { break }
    joint = items[start..words.next]
    order = words.order()
    if parsed.last() is some(last) { refuse_shared_unless(last, joint, order) }
    parsed.push(order)
  }

  if parsed.is_empty() { fail Puzzled { reply: "Yes? And do what?" } }
  parsed
}

// A full stop or a comma becomes a word of its own, and any other pause counts as a comma.
fn split_words(sentences: Str) -> List<Text> {
  var text = sentences.lower_ascii()
  for stop in [".", ";", "!"] { text = text.replace(stop, " . ") }
  for pause in [",", ":", "?"] { text = text.replace(pause, " , ") }
  text = text.replace("\"", " ").replace("’", "'").replace("can't", "cannot").replace("n't", " not")

  var words = List<Text>()
  for word in text.replace("'s", " is").replace("'re", " are").words() {
    is_needless = word == "," and words.last() is some("," | "and" | "then")
    if not is_needless { words.push(word) }
  }

  words
}

// A position in a line's words. It only borrows them, so a method that looks ahead reads on in a
// copy of it, and has nothing to put back.
type Words { items: [Text], next: Size = 0 }

fn Words.is_done(self) -> Bool { @next >= @items.size }

// The end of the line reads as a full stop.
fn Words.peek(self, ahead: Int = 0) -> Str { @items.get(@next + ahead) else "." }

// Moves past the next word if it's one of `choices`, which has spaces between them.
fn Words.eat(edit self, choices: Str) -> Bool {
  if @is_done() or not choices.words().has(@peek()) { return false }
  @next += 1
  true
}

// Moves past the next words if they are all of `phrase`.
fn Words.eat_phrase(edit self, phrase: Str) -> Bool {
  var length = 0
  for word in phrase.words() {
    if @peek(length) != word { return false }
    length += 1
  }

  @next += length
  true
}

fn Words.skip(edit self, choices: Str) { _ = @eat(choices) }

fn Words.puzzled(self, wanted: Str) -> Puzzled {
  if objection_to_word(@peek()) is some(reply) { return Puzzled { reply } }
  found: Text = match @peek() {
    "." => "you stopped"
    "," => "you paused"
    else => "you said \"{@peek()}\""
  }

  Puzzled { reply: "I was expecting {wanted}, and {found}." }
}

const clause_words = "when after once until till for unless"
const go_words = "go roll run slide climb jump head"
const action_words = "{go_words} escape hold open whistle knock hum wait stay"
const place_words = "at on in by"

fn is_clause_word(word: Str) -> Bool { clause_words.words().has(word) }
fn is_action(word: Str) -> Bool { action_words.words().has(word) }

fn Words.order(edit self) -> Order {
  var order = Order { action: :wait }
  @clauses(edit order)
  @skip("then")
  order.action = @action()
  if order.action == :wait and number(@peek()) is not none { @clause(edit order.until) }
  start = @next
  @clauses(edit order)
  @refuse_stray_clause(start)
  if @peek() is not "." | "then" | "and" { fail @puzzled("\"then\" or the end of the order") }
  if objection(order) is some(reply) { fail Puzzled { reply } }
  order
}

fn Words.clauses(edit self, edit order: Order) {
  loop {
    @skip(",")
    if @eat("when") {
      @clause(edit order.when)
    } else if @eat("after once") {
      @clause(edit order.after)
    } else if @eat("until till for") {
      @clause(edit order.until)
    } else if @eat("unless") {
      @clause(edit order.unless)
    } else {
      return
    }
  }
}

fn Words.clause(edit self, edit cues: List<Cue>) {
  refuse_second_clause(cues)
  loop {
    start = @next
    cues.append(@cues())
    if not ends_phrase(@peek()) and not is_action(@peek()) { @refuse_mimic(start) }
    @refuse_length()
    @skip(",")
    if starts_order(@peek(1)) or not @eat("and") { return }
  }
}

fn starts_order(word: Str) -> Bool { word == "then" or is_clause_word(word) or is_action(word) }

fn Words.action(edit self) -> Action {
  if @eat(go_words) { return :go(@destination()) }
  if @eat("escape") { return :go(:garden) }
  if @eat("wait stay") { return :wait }
  if @eat("hold open") { return :hold(@held_prop()) }

  word = Text(@peek())
  signal = @signal() else fail @puzzled("go, hold, whistle, knock, hum or wait")
  refuse_inflected_verb(word, signal)
  :signal(signal)
}

fn Words.destination(edit self) -> Place {
  @skip("back over")
  is_down = @eat("down")
  is_out = not is_down and @eat("out outside")
  if is_down { refuse_way_down(@prop()) }
  if @eat("to into onto") { return @place() }
  if is_down { :floor } else if is_out { :garden } else { fail @puzzled("\"to\" and a place") }
}

// A mimic is the kettle, the pipes or the fridge, and is known by the signal that it makes.
type Subject = who(Who) | mimic(Signal)

fn Subject.cue(self, doing: Doing) -> Cue {
  match self {
    :who(who) => :about(who, doing)
    :mimic(signal) if doing == :signals(signal) => :noise(signal)
    :mimic(signal) => fail only_cue_about(signal)
  }
}

// Reads one cue, or one for each subject of a phrase such as "Meg and Dippy are here".
fn Words.cues(edit self) -> List<Cue> {
  if @clock_cue() is some(cue) { return [cue] }
  if @sight_cue() is some(cue) { return [cue] }
  if @heard_mimic() is some(cue) { return [cue] }
  if @idiom() is some(cue) { return [cue] }
  start = @next
  subjects = @subjects()
  verb_at = @next
  doing = @doing() catch e {
    @refuse_mimic(start)
    fail e
  }

  cues = subjects.map(subject => subject.cue(doing))
  @refuse_shared_verb(subjects, @items[verb_at])
  cues
}

fn Words.subjects(edit self) -> List<Subject> {
  var subjects: List<Subject> = [@subject()], has_and = true
  while @has_name_ahead() {
    @skip(",")
    has_and = @eat("and")
    subjects.push(@subject())
  }

  refuse_loose_list(has_and)
  subjects
}

fn Words.subject(edit self) -> Subject {
  if @mimic() is some(signal) { :mimic(signal) } else { :who(@who()) }
}

fn Words.has_name_ahead(self) -> Bool {
  var ahead = if @peek() == "," { 1 } else { 0 }
  if @peek(ahead) == "and" { ahead += 1 }
  if Egg.from_name(@peek(ahead)) is not none { return true }
  if @peek(ahead) == "the" { ahead += 1 }
  mimic_named(@peek(ahead)) is not none
}

fn Words.clock_cue(edit self) -> Cue? {
  if @eat("beat") {
    beat = @count()
    _ = @eat_phrase("is over")
    return :beat_over(beat)
  }

  if @eat_phrase("a beat") { return :beats_passed(1) }
  if number(@peek()) is none { return none }
  count = @count()
  if not @eat("beat beats") { fail @puzzled("\"beats\"") }
  _ = @eat_phrase("have passed") or @eat_phrase("has passed")
  :beats_passed(count)
}

// Reads a cue that begins with "you see" or "you can't see".
fn Words.sight_cue(edit self) -> Cue? {
  cue: Cue = if @eat_phrase("you cannot see") {
    :about(@who_is_unseen(), :out_of_sight)
  } else if @eat_phrase("you see") or @eat_phrase("you can see") {
    who = @who()
    :about(who, if @eat(place_words) { :at(@place()) } else { :in_sight })
  } else {
    return none
  }

  @refuse_watched_action()
  if cue is not :about(_, :at(_)) { @refuse_watched_list() }
  cue
}

// Reads "you hear the kettle", if what follows can't be more about the kettle.
fn Words.heard_mimic(edit self) -> Cue? {
  var ahead = copy self
  if not ahead.eat_phrase("you hear") { return none }
  signal = try ahead.mimic()
  if not ends_phrase(ahead.peek()) and not ahead.has_silent_action_ahead() { return none }
  self = ahead
  :noise(signal)
}

fn ends_phrase(word: Str) -> Bool {
  word is "." | "," | "and" | "then" | "or" | "if" or is_clause_word(word)
}

fn Words.has_silent_action_ahead(self) -> Bool {
  var ahead = copy self
  action = ahead.action() catch _ { return false }
  action is not :signal(_)
}

// Reads any other cue that doesn't begin with whom it's about.
fn Words.idiom(edit self) -> Cue? {
  if @eat_phrase("you are alone") { return :about(:everybody, :away) }
  if @eat_phrase("the coast is clear") { return :about(:cat, :out_of_sight) }
  if @prop() is some(prop) {
    @skip("is")
    if not @eat("held open opens") { fail @puzzled("\"is held\"") }
    return :about(:anybody, :holds(prop))
  }

  _ = @eat_phrase("you hear")
  if @peek() is "a" | "the" and Signal.from_name(@peek(1)) is some(signal) {
    @next += 2
    return :hears(signal)
  }

  none
}

// Whoever can't see anybody has everybody out of sight, and the other way round.
fn Words.who_is_unseen(edit self) -> Who {
  if @eat("anybody anyone") { return :everybody }
  if not @eat("everybody everyone") { return @who() }
  @skip("else")
  :anybody
}

fn Words.who(edit self) -> Who {
  if Egg.from_name(@peek()) is some(egg) {
    @next += 1
    return :egg(egg)
  }

  if @eat("you") { return :you }
  if @eat("somebody someone anybody anyone") { return :anybody }
  if @eat("everybody everyone") or @eat_phrase("the others") {
    @skip("else")
    return :everybody
  }

  @skip("the")
  if not @eat("cat") {
    @refuse_mimic(@next)
    fail @puzzled("an egg's name, somebody, everybody or the cat")
  }

  :cat
}

fn Words.doing(edit self) -> Doing {
  @skip("to")
  @skip("is are be has have")
  if @eat("not") { return opposite(@state()) }
  if @signal() is some(signal) { return :signals(signal) }
  if @eat("hold holds held holding open opens opened") { return :holds(@held_prop()) }
  if @eat("reach reaches reached") or @eat_phrase("gets to") { return :at(@place()) }
  if @eat("arrive arrives arrived") {
    return if @eat(place_words) { :at(@place()) } else { :here }
  }

  if @eat("leave leaves") { return :left(:leaves(@place_left())) }
  if @eat("left") { return :left(:has_left(@place_left())) }
  if @eat("wake wakes") {
    @skip("up")
    return :left(:wakes_up)
  }

  @state()
}

fn Words.place_left(edit self) -> Place {
  @place() catch _ {
    fail Puzzled { reply: "Which place? Name one on the map, as in \"leaves the counter\"." }
  }
}

fn Words.state(edit self) -> Doing {
  if @eat_phrase("in sight") { return :in_sight }
  if @eat_phrase("out of sight") or @eat("gone") { return :out_of_sight }
  if @eat(place_words) { return :at(@place()) }
  if @eat("off") or @eat_phrase("out of") { return :not_at(@place()) }
  if @eat("here") { return :here }
  if @eat("away") { return :away }
  if @eat("down") { return :at(:floor) }
  if @eat("out outside") { return :at(:garden) }
  if @eat("asleep sleeps") { return :at(:basket) }
  if @eat("awake") { return :not_at(:basket) }
  fail @puzzled("something to notice, like \"whistles\", \"is here\" or \"is on the floor\"")
}

fn opposite(state: Doing) -> Doing {
  match state {
    :at(place) => :not_at(place)
    :not_at(place) => :at(place)
    :here => :away
    :away => :here
    :in_sight => :out_of_sight
    :out_of_sight => :in_sight
    :signals(_) | :holds(_) | :left(_) => panic("Words.state reads only where somebody is")
  }
}

fn Words.signal(edit self) -> Signal? {
  if @eat("whistle whistles whistled whistling") { return :whistle }
  if @eat("knock knocks knocked knocking") { return :knock }
  if @eat("hum hums hummed humming") { return :hum }
  none
}

fn Words.mimic(edit self) -> Signal? {
  length = if @peek() == "the" { 2 } else { 1 }
  signal = try mimic_named(@peek(length - 1))
  @next += length
  signal
}

fn mimic_named(word: Str) -> Signal? {
  Signal.all.first_where(signal => signal.mimic.trim_prefix("the ") == word.trim_suffix("'"))
}

fn Words.prop(edit self) -> Prop? {
  var ahead = copy self
  ahead.skip("the")
  prop: Prop = if ahead.eat("towel") or ahead.eat_phrase("tea towel") {
    :towel
  } else if ahead.eat("flap") or ahead.eat_phrase("cat flap") {
    :flap
  } else {
    return none
  }

  self = ahead
  prop
}

fn Words.held_prop(edit self) -> Prop {
  @skip("the")
  prop = @prop() else fail @puzzled("the towel or the flap")
  if prop == :flap { @skip("open") }
  prop
}

fn Words.place(edit self) -> Place {
  @skip("the")
  place = Place.from_name(@peek()) else fail @puzzled("a place on the map")
  @next += 1
  place
}

fn Words.count(edit self) -> Count {
  count = number(@peek()) else fail @puzzled("a number from 1 up")
  @next += 1
  count
}

const number_words = "one two three four five six seven eight nine ten"

fn number(word: Str) -> Count? {
  if number_words.words().list().find(word) is some(index) { return Count.of(index + 1) }
  Count.of(try word.to_int())
}
