import ./phrases
import ./plans { flat, winning_orders }

// Types the lines into a new game, and returns the reply to the last.
fn last_reply(lines: [Str], seed: u64 = 0) -> Text {
  var game = Game.new(seed), reply = ""
  for line in lines { reply = game.reply(line) }
  reply
}

test "orders are added, and read back as they were understood" {
  expect last_reply(["Meg, go down", "MEG:\thum till Dippy's here; escape"]) == """
    Meg:
      1  go to the floor.
      2  hum until Dippy is here.
      3  go to the garden.
    """
  expect last_reply(["Meg, Dippy and Meg: hum"]) == "Meg:\n  1  hum.\nDippy:\n  1  hum."
  expect last_reply(["Meg and Dippy, hum"]) == last_reply(["Meg Dippy: hum"])
  expect last_reply(["tell Meg to hum"]) == "Meg:\n  1  hum."
  expect last_reply(["everybody: hum", "orders Pickle"]) == "Pickle:\n  1  hum."
}

test "orders can be amended, inserted, struck and restored" {
  brief = "Meg: hum then knock"
  expect last_reply([brief, "amend Meg 1: whistle"]) == "Meg:\n  1  whistle.\n  2  knock."
  expect last_reply([brief, "insert Meg 2 whistle"])
    == "Meg:\n  1  hum.\n  2  whistle.\n  3  knock."
  expect last_reply([brief, "strike Meg 1"]) == "Meg:\n  1  knock."
  expect last_reply([brief, "strike Meg"]) == "Meg has no orders."
  expect last_reply([brief, "strike all", "undo", "orders Meg"]) == last_reply([brief])
}

test "a command that leaves the orders as they were doesn't use up the undo" {
  brief = "Meg: hum then knock"
  change = each("strike all", "napkin", "amend Meg 1: whistle")
  expect last_reply([brief, change, change, "undo", "orders Meg"]) == last_reply([brief])
}

test "a line that's refused says why, and leaves the plan alone" {
  (line, reply) = each(
    ("Meg: knock then fly", "Meg: I was expecting go, hold,"),
    ("amend Meg 1", "Meg: Yes? And do what?"),
    ("amend Meg 2: knock", "Meg has 1 order, and none is number \"2\"."),
    ("strike Meg 0", "Meg has 1 order, and none is number \"0\"."),
    ("strike Humpty", "No egg is called \"humpty\"."),
    ("insert", "Name an egg and an order's number"),
    ("and then", "Six blank faces."),
    ("Meg: Dippy whistle", "Meg: I was expecting go, hold,"),
    ("Meg: and Dippy whistle", "Meg: I was expecting go, hold,"),
    ("Meg: everybody: whistle", "Meg: I was expecting go, hold,"),
    ("Meg: after Dippy, hum, then knock", "Meg: I was expecting something to notice"),
    ("amend Meg 1: after Dippy, hum, then knock", "Meg: I was expecting something to notice"),
    ("Meg: when Dippy leaves, hum", "Meg: Which place?"),
    ("Meg: hum until the cat has left", "Meg: Which place?"),
    ("Meg, Dippy whistles", "Who is that for?"),
    ("tell Meg Dippy whistles", "Who is that for?"),
  )

  expect last_reply(["Meg: hum", line]).starts_with(reply)
  expect last_reply(["Meg: hum", line, "orders"]) == last_reply(["Meg: hum", "orders"])
}

expect last_reply(["undo"]) == "There is nothing to take back."
expect not last_reply(["strike \u{1b}[2J"]).contains("\u{1b}")

test "the orders in the help are understood" {
  examples = pages.orders_help.lines().last_items(2).map(line => last_reply([line]))
  expect examples[0].starts_with("Scotch:\n") and examples[1].starts_with("Meg:\n")
}

test "the napkin's plan ends in a standoff and a mistaken whistle" {
  told = flat(last_reply(["napkin", "drill"]))
  expect told.contains("STANDOFF: Benedict, Scotch and Meg.")
  expect told.contains("Dippy hears a whistle, and takes it for Florence's. It was the kettle.")
  expect told.contains("Benedict, Scotch and Meg are waiting still.")
  expect told.contains("All six are counted back into the carton")
}

test "drill repeats an evening until it goes well, and then moves on" {
  expect last_reply(["napkin", "drill chilly", "drill"]).starts_with("A REHEARSAL, for a chilly")

  lines = winning_orders.lines()
  expect last_reply(lines + ["drill", "drill"]).starts_with("A REHEARSAL, for a chilly")
  expect last_reply(lines + ["drill", "drill", "drill"]).contains("every kind of evening")
}

test "an amended plan has to be rehearsed afresh" {
  told = last_reply(winning_orders.lines() + ["drill", "drill", "Meg: hum", "drill"])
  expect flat(told).contains("But will it work on an ordinary evening?")
}

expect last_reply(["drill"]) == pages.no_orders
expect last_reply(["napkin", "drill damp"]) == "An evening can be ordinary, chilly or restless."

test "the eggs are questioned about the last drill, even after their orders have changed" {
  expect last_reply(["ask Meg"]).starts_with("Nothing has gone wrong yet.")
  expect last_reply(["Meg: hum", "drill", "strike Meg", "ask Meg"]).contains("  1  I hummed.")
  expect last_reply(["Meg: hum", "drill", "ask Dippy about beat 1"]).contains("I saw Meg hum.")
  expect last_reply(["Meg: hum", "drill", "ask Dippy 2"])
    == "The drill lasted 1 beat, and none is number \"2\"."
}

fn asked(question: Str) -> Text { last_reply(["napkin", "drill", question]) }

test "each egg that's asked answers once, in the order named" {
  expect asked("ask Dippy and Meg about beat 2")
    == "{asked("ask Dippy about beat 2")}\n\n{asked("ask Meg about beat 2")}"
  expect asked("ask Meg and Dippy") == "{asked("ask Meg")}\n\n{asked("ask Dippy")}"
  expect asked("ask Meg, Dippy and Meg") == asked("ask Meg and Dippy")
}

test "the words before a beat's number may be left out" {
  opening = each("", "beat", "about", "into", "about beat", "into beat")
  expect asked("ask Meg {opening} 5").starts_with("Meg, on beat 5:")
  expect asked("inquiry {opening} 5").starts_with("THE INQUIRY RECONSTRUCTS BEAT 5")
}

fn shows_what_to_ask(reply: Str) -> Bool {
  flat(reply).contains("\"ask Meg about beat 6\"")
    and flat(reply).contains("\"inquiry into beat 6\"")
}

test "a question with any other words is refused, and shown what can be asked" {
  expect shows_what_to_ask(
    asked(
      each(
        "ask Meg and Dippy about order 2",
        "ask Meg about beats 2 to 4",
        "ask Meg why",
        "ask Meg and",
        "ask Meg about beat",
        "ask about beat 2",
        "inquiry into order 2",
        "inquiry Meg 2",
      )
    )
  )
}

const question_words = "about into beat beats order to why 2 4"

test "a question is answered just as it was put, by all who are named, or else is refused" (
  first: Egg,
  others: List<Egg>,
  picks: [u8; 4],
) {
  var game = Game.new(0)
  for line in ["napkin", "drill"] { _ = game.reply(line) }
  drill = game.last_drill else panic("there has been a drill")
  named = [first] + others.first_items(3)
  witnesses = Set.of(named).keys()
  address = phrases.names(named)
  expect game.reply("ask {address}")
    == witnesses.map(egg => testimony.story(drill, egg)).join("\n\n")

  known = question_words.words().list()
  words = picks.map(pick => known[Int(pick) % known.size])
  for length in 0..=words.size {
    middle = words[..length].join(" ")
    (answer, finding) = (game.reply("ask {address} {middle} 3"), game.reply("inquiry {middle} 3"))
    if middle is "" | "beat" | "about" | "into" | "about beat" | "into beat" {
      expect answer == witnesses.map(egg => testimony.close_up(drill, egg, 3)).join("\n\n")
      expect finding == findings.reconstruction(drill, 3)
    } else {
      expect shows_what_to_ask(answer) and shows_what_to_ask(finding)
    }

    expect shows_what_to_ask(game.reply("ask {address} 3 {middle} {words[0]}"))
  }
}

expect asked("ask Humpty about beat 2").starts_with("No egg is called \"humpty\".")

test "an inquiry needs a drill" {
  expect last_reply(["inquiry"]).starts_with("Nothing has gone wrong yet.")
  expect last_reply(["napkin", "drill", "inquiry"]).starts_with("THE INQUIRY FINDS")
  expect last_reply(["napkin", "drill", "inquiry into beat 40"]).contains("BEAT 40")
  expect last_reply(["napkin", "drill", "inquiry 41"]).starts_with("The drill lasted 40 beats")
}

test "a plan that works in every rehearsal works on the night" (seed: u64) {
  told = last_reply(winning_orders.lines() + ["night"], seed)
  expect told.contains("In the garden: Benedict, Florence, Scotch, Meg, Pickle and Dippy.")
  expect flat(told).contains("has toast.")
}

test "the night can fall on any kind of evening" {
  var headings = Set<Text>()
  for seed in 0..20 {
    headings.add(last_reply(["Meg: hum", "night"], u64(seed)).lines()[0])
  }

  expect headings.size == 3
}

test "after the night there are only questions, until the player starts again" {
  night = ["Meg: go down", "night"]
  expect last_reply(night).contains("Lost: Meg (fell).")
  expect last_reply(night + ["ask Meg"]) == "Meg is no longer in a position to help the inquiry."
  expect last_reply(night + ["inquiry"]).contains("On beat 2, Meg went down")
  expect last_reply(night + [each("drill", "night", "Meg: hum", "undo", "napkin")])
    == pages.too_late
  expect last_reply(night + ["again", "drill"]).contains("Benched: Meg (fell).")
  expect last_reply(["again"]).starts_with("These six haven't")
}

test "the napkin's plan can be mended" {
  told = last_reply([
    "napkin",
    "amend Meg 1: go to the counter",
    "amend Dippy 1: when Florence whistles, go to the counter",
    "amend Dippy 2: hold the flap until Meg holds the flap",
    "Meg: hold the flap until everybody is in the garden",
    "drill",
    "drill",
    "drill",
  ])
  expect told.contains("every kind of evening")
}

const commands: List<Text> = [
  "napkin", "drill", "drill restless", "night", "again", "undo", "inquiry", "inquiry 3", "ask all",
  "ask all 1", "strike all", "strike Meg 1", "Meg: go down", "all: hum", "orders", "help",
  "help orders", "map", "crew",
]

test "any run of commands is answered in lines that fit a terminal" (picks: [u8; 8], seed: u64) {
  var game = Game.new(seed)
  for pick in picks {
    reply = game.reply(commands[Int(pick) % commands.size])
    expect not reply.is_empty() and reply.lines().all(line => line.size <= 80)
  }
}
