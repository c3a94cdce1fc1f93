// The commands that change the plan.
import printf
import ./crew { Egg }
import ./orders { Order }
import ./parser
import ./plan { Plan }

// A command that can't be carried out, and what the player is told.
pub data Refusal { reply: Text }

// The plan as a command leaves it, and the eggs whose orders it changed.
pub data Amended { plan: Plan, eggs: List<Egg> }

// Splits a line into lower-case words. Replies quote them, so they are made safe to print.
pub fn words_of(line: Str) -> List<Text> {
  var text = printf.replace_control_chars(line.replace("\t", " ")).lower_ascii()
  for mark in [":", ",", "?"] { text = text.replace(mark, " ") }
  text.words().map(word => Text(word))
}

// Reads a plan of the program's own, from the lines that a player would type.
pub fn written_plan(lines: Str) -> Plan {
  var plan = Plan.new()
  for line in lines.lines() {
    amended = amend(plan, words_of(line).map(word => word[..])) catch e { panic("{e.reply}") }
    plan = (amended else panic("not an order: {line}")).plan
  }

  plan
}

// Returns none if the words aren't a command that changes the plan.
pub fn amend(take plan: Plan, words: [Str]) -> Amended? {
  match words {
    ["amend", name, number, ..] => {
      (egg, index) = find_order(plan, name, number)
      plan.splice(egg, index, index + 1, read_orders(egg, words[3..]))
      Amended { plan, eggs: [egg] }
    }
    ["insert", name, number, ..] => {
      (egg, index) = find_order(plan, name, number)
      plan.splice(egg, index, index, read_orders(egg, words[3..]))
      Amended { plan, eggs: [egg] }
    }
    ["strike", name, number] => {
      (egg, index) = find_order(plan, name, number)
      plan.splice(egg, index, index + 1, [])
      Amended { plan, eggs: [egg] }
    }
    ["strike", name] => {
      eggs = eggs_named(name)
      for egg in eggs { plan.splice(egg, 0, plan.part(egg).size, []) }
      Amended { plan, eggs }
    }
    ["amend" | "insert" | "strike", ..] => fail Refusal {
      reply: "Name an egg and an order's number, as in \"{words[0]} Meg 2\".",
    }
    ["tell", ..] => add_orders(plan, words[1..])
    else => add_orders(plan, words)
  }
}

// Handles a line such as "meg and dippy go to the counter".
fn add_orders(take plan: Plan, words: [Str]) -> Amended? {
  address = words[..words.find_where(word => not is_name(word) and word != "and") else words.size]
  var eggs = List<Egg>()
  for name in address.filter(word => word != "and") {
    for egg in eggs_named(name) { eggs.push_unique(egg) }
  }

  orders = read_orders(try eggs.first(), words[address.size..])
  for egg in eggs {
    end = plan.part(egg).size
    plan.splice(egg, end, end, orders)
  }

  Amended { plan, eggs }
}

fn read_orders(listener: Egg, words: [Str]) -> List<Order> {
  parser.parse(words.join(" ")) catch e { fail Refusal { reply: "{listener.title}: {e.reply}" } }
}

fn find_order(plan: Plan, name: Str, number: Str) -> (Egg, Size) {
  egg = egg_named(name)
  count = plan.part(egg).size
  if number.to_int() is some(position) and 1 <= position <= count { return (egg, position - 1) }
  fail Refusal {
    reply: "{egg.title} has {count.with_noun("order", "orders")}, and none is number \"{number}\".",
  }
}

fn means_everybody(name: Str) -> Bool { name is "everybody" | "everyone" | "all" }
fn is_name(word: Str) -> Bool { means_everybody(word) or Egg.from_name(word) is not none }

pub fn eggs_named(name: Str) -> List<Egg> {
  if means_everybody(name) { copy Egg.all[..] } else { [egg_named(name)] }
}

fn egg_named(name: Str) -> Egg {
  Egg.from_name(name) else fail Refusal { reply: "No egg is called \"{name}\". Try \"crew\"." }
}
