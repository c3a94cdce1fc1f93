// The commands that change the plan.
import printf
import ./crew { Egg }
import ./orders { Order }
import ./parser
import ./plan { Plan }

// A command that can't be carried out, and what the player is told.
pub data Refusal { reply: Text }

// The plan as a command leaves it, and the eggs whose orders it changed.
pub data Amended { plan: Plan, eggs: List<Egg> }

// Splits a line into lower-case words and marks. Replies quote them, so they are made safe to
// print.
fn tokens_of(line: Str) -> List<Text> {
  var text = printf.replace_control_chars(line.replace("\t", " ")).lower_ascii()
  for mark in [":", ",", "?"] { text = text.replace(mark, " {mark} ") }
  text.words().map(word => Text(word))
}

fn is_mark(token: Str) -> Bool { token is ":" | "," | "?" }

pub fn words_of(line: Str) -> List<Text> { tokens_of(line).filter(token => not is_mark(token)) }

// Returns the tokens that are left without the first `count` words, and the marks around those.
fn after_words(tokens: [Text], count: Int) -> [Text] {
  var passed = 0
  for at, token in tokens {
    if is_mark(token) { continue }
    if passed == count { return tokens[at..] }
    passed += 1
  }

  tokens[tokens.size..]
}

// Reads a plan of the program's own, from the lines that a player would type.
pub fn written_plan(lines: Str) -> Plan {
  var plan = Plan.new()
  for line in lines.lines() {
    amended = amend(plan, line) catch e { panic("{e.reply}") }
    plan = (amended else panic("not an order: {line}")).plan
  }

  plan
}

// Returns none if the line isn't a command that changes the plan.
pub fn amend(take plan: Plan, line: Str) -> Amended? {
  // The orders that are read back are the only ones that changed.
  claim if succeeds and result is some(amended) { changes_only(old plan, amended) }

  tokens = tokens_of(line)
  words = words_of(line)
  match words[..] {
    ["amend", name, number, ..] => {
      (egg, index) = find_order(plan, name, number)
      plan.splice(egg, index, index + 1, read_orders(egg, after_words(tokens, 3)))
      Amended { plan, eggs: [egg] }
    }
    ["insert", name, number, ..] => {
      (egg, index) = find_order(plan, name, number)
      plan.splice(egg, index, index, read_orders(egg, after_words(tokens, 3)))
      Amended { plan, eggs: [egg] }
    }
    ["strike", name, number] => {
      (egg, index) = find_order(plan, name, number)
      plan.splice(egg, index, index + 1, [])
      Amended { plan, eggs: [egg] }
    }
    ["strike", name] => {
      eggs = eggs_named(name)
      for egg in eggs { plan.splice(egg, 0, plan.part(egg).size, []) }
      Amended { plan, eggs }
    }
    ["amend" | "insert" | "strike", ..] => fail Refusal {
      reply: "Name an egg and an order's number, as in \"{words[0]} Meg 2\".",
    }
    ["tell", ..] => add_orders(plan, after_words(tokens, 1))
    else => add_orders(plan, after_words(tokens, 0))
  }
}

spec fn changes_only(before: Plan, amended: Amended) -> Bool {
  every egg: Egg {
    amended.eggs.has(egg) or amended.plan.part(egg) == before.part(egg)
  }
}

// Handles a line such as "meg and dippy: go to the counter". A colon ends the names.
fn add_orders(take plan: Plan, tokens: [Text]) -> Amended? {
  claim if succeeds and result is some(amended) { changes_only(old plan, amended) }

  address = leading_names(tokens)
  rest = tokens[address.size..]
  eggs = eggs_listed(address)
  listener = try eggs.first()
  if rest.first() != ":" and not is_plainly_address(address) {
    fail Refusal { reply: "Who is that for? Put a colon after the names, as in \"Meg: hum\"." }
  }

  orders = read_orders(listener, rest)
  for egg in eggs {
    end = plan.part(egg).size
    plan.splice(egg, end, end, orders)
  }

  Amended { plan, eggs }
}

// Returns the tokens at the start that are names, or that join them.
fn leading_names(tokens: [Text]) -> [Text] {
  length = tokens.find_where(token => not is_name(token) and token is not "and" | ",")
  tokens[..length else tokens.size]
}

// Returns each egg once, in the order named.
fn eggs_listed(address: [Text]) -> List<Egg> {
  var eggs = List<Egg>()
  for name in address.filter(token => is_name(token)) {
    for egg in eggs_named(name) { eggs.push_unique(egg) }
  }

  eggs
}

// Returns the eggs that are named at the start, and the words after the last name.
pub fn split_names(words: [Text]) -> (List<Egg>, [Text]) {
  address = leading_names(words)
  last = address.find_last_where(word => is_name(word)) else return ([], words)
  (eggs_listed(address), words[last + 1..])
}

// "Meg and Dippy hum" is for them both, but "Meg, Dippy hums" may only be news for Meg.
fn is_plainly_address(address: [Text]) -> Bool {
  last = address.find_last_where(token => is_name(token)) else return false
  address.count(token => is_name(token)) == 1 or address[last - 1] == "and"
}

fn read_orders(listener: Egg, tokens: [Text]) -> List<Order> {
  parser.parse(tokens.join(" ")) catch e { fail Refusal { reply: "{listener.title}: {e.reply}" } }
}

fn find_order(plan: Plan, name: Str, number: Str) -> (Egg, Size) {
  egg = egg_named(name)
  count = plan.part(egg).size
  if number.to_int() is some(position) and 1 <= position <= count { return (egg, position - 1) }
  fail Refusal {
    reply: "{egg.title} has {count.with_noun("order", "orders")}, and none is number \"{number}\".",
  }
}

fn means_everybody(name: Str) -> Bool { name is "everybody" | "everyone" | "all" }
fn is_name(word: Str) -> Bool { means_everybody(word) or Egg.from_name(word) is not none }

pub fn eggs_named(name: Str) -> List<Egg> {
  if means_everybody(name) { copy Egg.all[..] } else { [egg_named(name)] }
}

fn egg_named(name: Str) -> Egg { Egg.from_name(name) else fail no_such_egg(name) }

pub fn no_such_egg(name: Str) -> Refusal {
  Refusal { reply: "No egg is called \"{name}\". Try \"crew\"." }
}
