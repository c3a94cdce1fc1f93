import ./phrases
import ./plans { breakout_orders, decoy_orders, flat, lights_out_orders }

// Types the lines into a new game, and returns the reply to the last.
fn last_reply(lines: [Str], seed: u64 = 0) -> Text {
  var game = Game.new(seed), reply = ""
  for line in lines { reply = game.reply(line) }
  reply
}

test "orders are added, and read back as they were understood" {
  expect last_reply(["Meg, go down", "MEG:\thum till Dippy's here; escape"]) == """
    Meg:
      1  go to the floor.
      2  hum until Dippy is here.
      3  go to the garden.
    """
  expect last_reply(["Meg, Dippy and Meg: hum"]) == "Meg:\n  1  hum.\nDippy:\n  1  hum."
  expect last_reply(["Meg and Dippy, hum"]) == last_reply(["Meg Dippy: hum"])
  expect last_reply(["tell Meg to hum"]) == "Meg:\n  1  hum."
  expect last_reply(["everybody: hum", "orders Pickle"]) == "Pickle:\n  1  hum."
}

test "orders can be amended, inserted, struck and restored" {
  brief = "Meg: hum then knock"
  expect last_reply([brief, "amend Meg 1: whistle"]) == "Meg:\n  1  whistle.\n  2  knock."
  expect last_reply([brief, "insert Meg 2 whistle"])
    == "Meg:\n  1  hum.\n  2  whistle.\n  3  knock."
  expect last_reply([brief, "strike Meg 1"]) == "Meg:\n  1  knock."
  expect last_reply([brief, "strike Meg"]) == "Meg has no orders."
  expect last_reply([brief, "strike all", "undo", "orders Meg"]) == last_reply([brief])
}

test "a second undo restores what the first took back" {
  briefed = ["Meg: hum", "Meg: knock"]
  expect last_reply(briefed[..] + ["undo", "plan Meg"]) == "Meg:\n  1  hum."
  expect last_reply(briefed[..] + ["undo", "undo", "plan Meg"]) == "Meg:\n  1  hum.\n  2  knock."
}

test "rehearse is another word for drill, and question for ask" {
  briefed = ["Meg: hum", "Meg: knock", "undo", "undo"]
  expect last_reply(briefed[..] + ["rehearse"]) == last_reply(briefed[..] + ["drill"])
  expect last_reply(briefed[..] + ["rehearse", "question Meg"])
    == last_reply(briefed[..] + ["drill", "ask Meg"])
  expect last_reply(briefed[..] + ["rehearse", "ask"]) == "Ask whom? Try \"ask Meg\"."
}

test "a command that leaves the orders as they were doesn't use up the undo" {
  brief = "Meg: hum then knock"
  change = each("strike all", "napkin", "amend Meg 1: whistle")
  expect last_reply([brief, change, change, "undo", "orders Meg"]) == last_reply([brief])
}

test "a line that's refused says why, and leaves the plan alone" {
  (line, reply) = each(
    ("Meg: knock then fly", "Meg: I was expecting go, hold,"),
    ("amend Meg 1", "Meg: Yes? And do what?"),
    ("amend Meg 2: knock", "Meg has 1 order, and none is number \"2\"."),
    ("strike Meg 0", "Meg has 1 order, and none is number \"0\"."),
    ("strike Humpty", "No egg is called \"humpty\"."),
    ("insert", "Name an egg and an order's number"),
    ("and then", "Six blank faces."),
    ("Meg: Dippy whistle", "Meg: I was expecting go, hold,"),
    ("Meg: and Dippy whistle", "Meg: I was expecting go, hold,"),
    ("Meg: everybody: whistle", "Meg: I was expecting go, hold,"),
    ("Meg: after Dippy, hum, then knock", "Meg: I was expecting something to notice"),
    ("amend Meg 1: after Dippy, hum, then knock", "Meg: I was expecting something to notice"),
    ("Meg: when Dippy leaves, hum", "Meg: Which place?"),
    ("Meg: hum until the cat has left", "Meg: Which place?"),
    (
      "Meg: when the kettle hums, knock",
      "Meg: The only cue about the kettle is \"the kettle whistles\".",
    ),
    (
      "Meg: when the fridge is here, knock",
      "Meg: The only cue about the fridge is \"the fridge hums\".",
    ),
    ("Meg: whistle. when Dippy hums, knock after 3 beats", "Meg: Counting from when?"),
    ("amend Meg 1: go down and knock unless you see the cat", "Meg: Which action is that"),
    ("insert Meg 1: knock when Dippy hums for 3 beats", "Meg: A cue can't have a length."),
    ("Meg, Dippy whistles", "Who is that for?"),
    ("tell Meg Dippy whistles", "Who is that for?"),
  )

  expect last_reply(["Meg: hum", line]).starts_with(reply)
  expect last_reply(["Meg: hum", line, "orders"]) == last_reply(["Meg: hum", "orders"])
}

test "an or is refused in the same words, between names or between actions" {
  expect last_reply([each("Meg: when Dippy or Pickle hums, knock", "Meg: hum or knock")])
    == "Meg: No \"or\", please. An egg likes to be sure."
}

expect last_reply(["undo"]) == "There is nothing to take back."
expect not last_reply(["strike \u{1b}[2J"]).contains("\u{1b}")

test "the orders in the help are understood" {
  examples = pages.orders_help(each(Job.all)).lines().last_items(2).map(line => last_reply([line]))
  expect examples[0].starts_with("Scotch:\n") and examples[1].starts_with("Meg:\n")
}

test "the help gives the cues about the noises" {
  cue = each("the kettle whistles", "the pipes knock", "the fridge hums")
  expect last_reply(["job {each(Job.all).number}", "help orders"]).contains(cue)
  expect last_reply(["Meg: when {cue}, hum"]) == "Meg:\n  1  when {cue}, hum."
}

test "the help says which orders are refused for a delay, an unless or a length" {
  rule = each(
    "\"when Dippy hums, wait for 3 beats, then knock\"",
    "an \"unless\" on either of two actions that \"and\" joins",
    "A cue can't have a length.",
  )

  expect flat(last_reply(["job {each(Job.all).number}", "help orders"])).contains(rule)
}

test "the napkin's plan ends in a standoff and a mistaken whistle" {
  told = flat(last_reply(["napkin", "drill"]))
  expect told.contains("STANDOFF: Benedict, Scotch and Meg.")
  expect told.contains("Dippy hears a whistle, and takes it for Florence's. It was the kettle.")
  expect told.contains("Benedict, Scotch and Meg are waiting still.")
  expect told.contains("All six are counted back into the carton")
}

test "drill repeats an evening until it goes well, and then moves on" {
  expect last_reply(["napkin", "drill chilly", "drill"]).starts_with("A REHEARSAL, for a chilly")

  lines = breakout_orders.lines()
  expect last_reply(lines + ["drill", "drill"]).starts_with("A REHEARSAL, for a chilly")
  expect last_reply(lines + ["drill", "drill", "drill"]).contains("every kind of evening")
}

test "an amended plan has to be rehearsed afresh" {
  told = last_reply(breakout_orders.lines() + ["drill", "drill", "Meg: hum", "drill"])
  expect flat(told).contains("But will it work on an ordinary evening?")
}

expect last_reply(["drill"]) == pages.no_orders
expect last_reply(["napkin", "drill damp"]) == "An evening can be ordinary, chilly or restless."

test "the eggs are questioned about the last drill, even after their orders have changed" {
  expect last_reply(["ask Meg"]).starts_with("Nothing has gone wrong yet.")
  expect last_reply(["Meg: hum", "drill", "strike Meg", "ask Meg"]).contains("  1  I hummed.")
  expect last_reply(["Meg: hum", "drill", "ask Dippy about beat 1"]).contains("I saw Meg hum.")
  expect last_reply(["Meg: hum", "drill", "ask Dippy 2"])
    == "The drill lasted 1 beat, and none is number \"2\"."
}

fn asked(question: Str) -> Text { last_reply(["napkin", "drill", question]) }

test "each egg that's asked answers once, in the order named" {
  expect asked("ask Dippy and Meg about beat 2")
    == "{asked("ask Dippy about beat 2")}\n\n{asked("ask Meg about beat 2")}"
  expect asked("ask Meg and Dippy") == "{asked("ask Meg")}\n\n{asked("ask Dippy")}"
  expect asked("ask Meg, Dippy and Meg") == asked("ask Meg and Dippy")
}

test "the words before a beat's number may be left out" {
  opening = each("", "beat", "about", "into", "about beat", "into beat")
  expect asked("ask Meg {opening} 5").starts_with("Meg, on beat 5:")
  expect asked("inquiry {opening} 5").starts_with("THE INQUIRY RECONSTRUCTS BEAT 5")
}

fn shows_what_to_ask(reply: Str) -> Bool {
  flat(reply).contains("\"ask Meg about beat 6\"")
    and flat(reply).contains("\"inquiry into beat 6\"")
}

test "a question with any other words is refused, and shown what can be asked" {
  expect shows_what_to_ask(
    asked(
      each(
        "ask Meg and Dippy about order 2",
        "ask Meg about beats 2 to 4",
        "ask Meg why",
        "ask Meg and",
        "ask Meg about beat",
        "ask about beat 2",
        "inquiry into order 2",
        "inquiry Meg 2",
      )
    )
  )
}

const question_words = "about into beat beats order to why 2 4"

test "a question is answered just as it was put, by all who are named, or else is refused" (
  first: Egg,
  others: List<Egg>,
  picks: [u8; 4],
) {
  var game = Game.new(0)
  for line in ["napkin", "drill"] { _ = game.reply(line) }
  drill = game.caper(:breakout).last_drill else panic("there has been a drill")
  named = [first] + others.first_items(3)
  witnesses = Set.of(named).keys()
  address = phrases.names(named)
  expect game.reply("ask {address}")
    == witnesses.map(egg => testimony.story(drill, egg)).join("\n\n")

  known = question_words.words().list()
  words = picks.map(pick => known[Int(pick) % known.size])
  for length in 0..=words.size {
    middle = words[..length].join(" ")
    (answer, finding) = (game.reply("ask {address} {middle} 3"), game.reply("inquiry {middle} 3"))
    if middle is "" | "beat" | "about" | "into" | "about beat" | "into beat" {
      expect answer == witnesses.map(egg => testimony.close_up(drill, egg, 3)).join("\n\n")
      expect finding == findings.reconstruction(drill, 3)
    } else {
      expect shows_what_to_ask(answer) and shows_what_to_ask(finding)
    }

    expect shows_what_to_ask(game.reply("ask {address} 3 {middle} {words[0]}"))
  }
}

expect asked("ask Humpty about beat 2").starts_with("No egg is called \"humpty\".")

test "an inquiry needs a drill" {
  expect last_reply(["inquiry"]).starts_with("Nothing has gone wrong yet.")
  expect last_reply(["napkin", "drill", "inquiry"]).starts_with("THE INQUIRY FINDS")
  expect last_reply(["napkin", "drill", "inquiry into beat 40"]).contains("BEAT 40")
  expect last_reply(["napkin", "drill", "inquiry 41"]).starts_with("The drill lasted 40 beats")
}

test "a plan that works in every rehearsal works on the night" (seed: u64) {
  told = last_reply(breakout_orders.lines() + ["night"], seed)
  expect told.contains("In the garden: Benedict, Florence, Scotch, Meg, Pickle and Dippy.")
  expect flat(told).contains("has toast.")
}

test "the night can fall on any kind of evening" {
  var headings = Set<Text>()
  for seed in 0..20 {
    headings.add(last_reply(["Meg: hum", "night"], u64(seed)).lines()[0])
  }

  expect headings.size == 3
}

test "after the night there are only questions, until the player starts again" {
  night = ["Meg: go down", "night"]
  expect last_reply(night).contains("Lost: Meg (fell).")
  expect last_reply(night + ["ask Meg"]) == "Meg is no longer in a position to help the inquiry."
  expect last_reply(night + ["inquiry"]).contains("On beat 2, Meg went down")
  expect last_reply(night + [each("drill", "night", "Meg: hum", "undo", "napkin")])
    == pages.too_late
  expect last_reply(night + ["again", "drill"]).contains("Benched: Meg (fell).")
  expect last_reply(["again"]).starts_with("These six haven't")
}

// These are the changes that README.md makes to the napkin of job 1.
const napkin_mends = """
  amend Meg 1: go to the counter
  amend Dippy 1: when Florence whistles, go to the counter
  amend Dippy 2: hold the flap until Meg holds the flap
  Meg: hold the flap until everybody is in the garden
  """

test "the napkin of The Breakout can be mended" {
  told = last_reply(["napkin"] + napkin_mends.lines() + ["drill", "drill", "drill"])
  expect told.contains("every kind of evening")
}

const commands: List<Text> = [
  "napkin", "drill", "drill restless", "night", "again", "undo", "inquiry", "inquiry 3", "ask all",
  "ask all 1", "strike all", "strike Meg 1", "Meg: go down", "all: hum", "orders", "help",
  "help orders", "map", "crew", "jobs", "job 1", "job 2", "job 3", "job 4",
]

test "any run of commands is answered in lines that fit a terminal" (picks: [u8; 8], seed: u64) {
  var game = Game.new(seed)
  for pick in picks {
    reply = game.reply(commands[Int(pick) % commands.size])
    expect not reply.is_empty() and reply.lines().all(line => line.size <= 80)
  }
}

// Returns the numbers of the jobs that "jobs" gives this mark, after the lines.
fn marked(lines: [Str], mark: Str) -> Text {
  listed = last_reply(lines + ["jobs"])
  expect listed.lines().size == 3
  listed.lines().filter(line => line.contains(mark)).map(line => line.trim().cut(' ').0).join(" ")
}

test "a job starts afresh, and is found again as it was left" {
  there = ["napkin", "drill", "job 2"]
  expect last_reply(there).starts_with("JOB 2: LIGHTS OUT") and marked(there, "present") == "2"
  for line in ["orders", "inquiry", "undo"] {
    expect last_reply(there[..] + [line]) == last_reply([line])
  }

  back = there[..] + ["Meg: hum", "drill", "job 1"]
  expect last_reply(back + ["orders"]) == last_reply(["napkin", "orders"])
  expect last_reply(back + ["inquiry"]).contains("Standoffs\n  - Benedict, Scotch and Meg,")
}

test "anything after job but 1, 2 or 3 is refused, with the choices" {
  line = each("job 4", "job", "job 2 please", "job 0", "job 02", "job two", "job 2 3", "jobs 2")
  expect last_reply([line]).contains("\"job 1\", \"job 2\" or \"job 3\"")
  expect marked([line], "present") == "1"
}

test "a job is pulled off by a night with all six out, and stays so" {
  briefed = ["job 3"] + decoy_orders.lines()
  expect marked(briefed + ["drill", "drill", "drill"], "pulled off") == ""
  expect marked(["job 3", "Meg: hum", "night"], "pulled off") == ""

  won = briefed + ["night"]
  expect marked(won, "pulled off") == "3"
  expect marked(won + ["again", "strike Meg", "night"], "pulled off") == "3"
  expect last_reply(won + ["job 1", "Meg: hum", "drill"]).starts_with("A REHEARSAL")
  expect last_reply(won + ["job 1", "job 3", "drill"]) == pages.too_late
}

test "a night that's won points to a job that's still to be pulled off" (seed: u64) {
  first = breakout_orders.lines() + ["night"]
  second = ["job 2"] + lights_out_orders.lines() + ["night"]
  third = ["job 3"] + decoy_orders.lines() + ["night"]
  expect last_reply(first, seed).contains("\"job 2\"")
  expect last_reply(third, seed).contains("\"job 1\"")
  expect last_reply(first + second, seed).contains("\"job 3\"")
  expect not last_reply(first + third + second, seed).contains("\"job")
  expect not last_reply(["Meg: hum", "night"], seed).contains("\"job")
}

test "a job goes just as it would if no other had been played" (picks: [(Job, u8); 16], seed: u64) {
  // The other commands tell of all the jobs, or change job.
  local = commands.filter(line => not line.starts_with("job"))
  var game = Game.new(seed), alone = Job.all.map(_ => Game.new(seed))
  for (job, pick) in picks {
    edit single = alone[Int(job)]
    for line in ["job {job.number}", local[Int(pick) % local.size]] {
      expect game.reply(line) == single.reply(line)
    }
  }
}

test "a night in one job doesn't change which evening comes in another" (seed: u64) {
  night = ["Meg: hum", "night"]
  expect last_reply(["job 2"] + night[..] + ["job 1"] + night, seed) == last_reply(night, seed)
}

test "the map and a job's introduction give the present job's rules, and no other's" {
  job = each(Job.all)
  told = flat(last_reply(["job {job.number}", each("map", "job {job.number}")]))
  expect told.contains("Only the basket, the mat and the garden are lit.") == (job == :lights_out)
  expect told.contains("its own place and those beside,") == (job != :lights_out)
  expect told.contains("two beats sooner") == (job == :lights_out)
  expect told.contains("takes one nap") == (job != :decoy)
  expect told.contains("draws it only once") == (job == :decoy)
}

test "the help says that the cat can be seen awake from the start only where that's so" {
  job = each(Job.all)
  can_be = Evening.all.any(evening => {
    plans.rehearse("Meg: when the cat is awake, hum", evening, job).frames[1].turn(:meg).wait
      is none
  })

  expect flat(pages.orders_help(job)).contains("\"is awake\" can be so from the start.") == can_be
}

expect pages.opening.contains("\"jobs\"") and pages.help.contains("jobs")

test "the napkin of Lights Out fails with a standoff, and in the dark" {
  tried = ["job 2", "napkin", "drill"]
  expect flat(last_reply(tried)).contains("STANDOFF: Meg and Dippy.")
  expect flat(last_reply(tried[..] + ["inquiry"]))
    .contains("Dippy was on the floor on beat 16, but it was too dark for Meg to see it.")
}

test "the napkin of The Decoy fails with a standoff, and with the cat drawn the wrong way" {
  tried = ["job 3", "napkin", "drill"]
  expect flat(last_reply(tried)).contains("STANDOFF: Benedict and Meg.")
  expect flat(last_reply(tried)).contains("The cat ignores Florence's whistle.")
  expect flat(last_reply(tried[..] + ["inquiry"]))
    .contains("Pickle's knock on beat 6 had drawn the cat.")
}

test "the napkins of Lights Out and The Decoy can each be mended in five changes or fewer" {
  (job, changes): (Str, List<Str>) = each(
    (
      "job 2",
      [
        "amend Meg 2: when Dippy leaves the counter, go to the garden",
        "amend Scotch 1: hold the towel until Florence leaves the counter",
        "amend Pickle 1: go to the counter",
        "insert Dippy 2: wait until beat 5 is over",
      ],
    ),
    (
      "job 3",
      [
        "amend Meg 2: when Dippy is on the floor, go to the garden",
        "amend Florence 3: knock, then hum",
        "strike Pickle 2",
      ],
    ),
  )

  expect last_reply([job, "napkin"] + changes + ["drill", "drill", "drill"])
    .contains("every kind of evening")
}

test "each job has its own ending" {
  (job, lines, ending) = each(
    ("job 1", breakout_orders, "has toast."),
    ("job 2", lights_out_orders, "has porridge."),
    ("job 3", decoy_orders, "cares to discuss."),
  )

  expect flat(last_reply([job] + lines.lines() + ["night"])).contains("{ending} THE END.")
}

test "a night that isn't won ends according to how many got out" (seed: u64) {
  expect flat(last_reply(["Meg: hum", "night"], seed))
    .contains("Morning comes, and the calendar turns out to have been right. THE END.")

  (slip, inside, ending) = each(
    ("strike Scotch 3", "Scotch (counter)", "Five eggs wait by the gate"),
    ("strike Florence 4", "Florence (counter) and Scotch (counter)", "Somebody made it"),
  )

  told = last_reply(["napkin"] + napkin_mends.lines() + [slip, "night"], seed)
  expect told.contains("Still inside: {inside}.\n\n{ending}")
}

test "the tale tells of an egg that's taken for the kettle" {
  lines = [
    "job 2",
    "Dippy: go to the stove. whistle",
    "Meg: when the kettle whistles, hum",
    "drill",
  ]
  expect flat(last_reply(lines))
    .contains("Meg hears a whistle, and takes it for the kettle's. It was Dippy.")
}

// Returns the tale of a drill on an ordinary evening in job 1, and the inquiry's report on it.
fn tale_and_report(lines: Str) -> (Text, Text) {
  (
    flat(last_reply(lines.lines() + ["drill"])),
    flat(last_reply(lines.lines() + ["drill", "inquiry"])),
  )
}

test "a whistle that an egg and the kettle both made is put down to both" {
  (told, report) = tale_and_report("""
    Meg: go to the sink. wait until beat 9 is over. after Florence whistles, hum
    Dippy: when beat 4 is over, whistle
    """)
  expect told.contains(
    "10 Meg remembers a whistle, and takes it for Florence's. It was Dippy and the kettle."
  )
  expect report.contains(
    "Meg took the whistle on beat 5 for Florence's. It was Dippy and the kettle, out of sight."
  )
}

test "two eggs on the towel at once are both benched, and the inquiry says why" {
  (told, report) = tale_and_report("""
    Scotch: hold the towel for 30 beats
    Meg and Dippy: after beat 14 is over, go down
    """)
  expect told.contains(
    "16 Meg and Dippy ride the towel down to the floor. "
      + "The towel takes one at a time. Meg hits the cushion, and is benched. "
      + "The towel takes one at a time. Dippy hits the cushion, and is benched."
  )
  expect told.contains("32 Scotch lets go of the towel.")
  expect report.contains(
    "On beat 16, Meg was on the towel at the same time as another egg. That was order 1."
  )
}

test "the flap swings shut when it's let go, and an egg that's out of orders can still be caught" {
  (told, report) = tale_and_report("""
    Dippy: hold the towel for 30 beats
    Scotch: after beat 13 is over, hold the flap for 3 beats
    Meg: after beat 16 is over, go to the garden
    """)
  expect told.contains("20 Scotch lets go of the flap. The flap swings shut on Meg.")
  expect report.contains(
    "On beat 36, Scotch was caught by the cat on the mat. Scotch had run out of orders."
  )
}

test "an unless about the egg itself is quoted in the person that suits the teller" {
  order = "Meg: go to the counter. when beat 1 is over, hum unless you have left the carton"
  expect last_reply([order])
    .ends_with("2  when beat 1 is over, hum, unless you have left the carton.")
  expect flat(last_reply([order, "drill"])).contains(
    "2 Meg has the cue for order 2, but holds back. "
      + "STANDOFF: Meg. Meg is held back by \"unless Meg has left the carton\". It may be a while."
  )
  expect flat(last_reply([order, "drill", "ask Meg"]))
    .contains("I was held back by \"unless I have left the carton\", up to beat 40.")
}

// The next three tests pin the known limits, so that README.md is corrected when one of them is
// mended.
test "the wordings that are known limits are read back as README.md says" {
  (order, read_back) = each(
    (
      "go to the counter, when Scotch holds the towel, unless you see the cat, then go down",
      "1 when Scotch holds the towel, go to the counter, unless the cat is in sight. 2 go to the floor.",
    ),
    (
      "when you hear Florence and Scotch is holding the towel, go down",
      "1 when Florence holds the towel and Scotch holds the towel, go to the floor.",
    ),
    (
      "go to the stove when Dippy and Pickle are on the counter and hum",
      "1 when Dippy is on the counter and Pickle is on the counter, go to the stove. 2 hum.",
    ),
    ("go to the sink until you arrive", "1 go to the sink until you are here."),
    ("knock until 3 beats have passed after Dippy hums", "1 after Dippy hums, knock for 3 beats."),
  )

  expect flat(last_reply(["Meg: {order}"])) == "Meg: {read_back}"
}

test "the inquiry falls short in the known ways that README.md gives" {
  (lines, finding) = each(
    (
      "Meg: go to the counter. wait until beat 36 is over. when you see the cat, hum",
      "Meg (order 3) was waiting for the cat to be in sight. - Pickle",
    ),
    (
      "job 2\nScotch: after beat 14 is over, go to the garden until you see the cat",
      "somebody to hold the flap, which nobody else was going to do. Left behind",
    ),
    ("Dippy: when beat 39 is over, hum", "Dippy ran out of time in the carton."),
  )

  expect flat(last_reply(lines.lines() + ["drill", "inquiry"])).contains(finding)
}

test "a standoff over \"somebody\" who is already elsewhere isn't reported, which is a known limit" {
  (cue, errand) =
    each(("is not on the stove", ""), ("has left the stove", "go to the stove. go to the carton. "))
  inquiries = ["somebody", "Dippy"].map(who => {
    flat(last_reply([
      "Meg: go to the sink. when {who} {cue}, hum",
      "Dippy: {errand}when Meg hums, knock",
      "drill",
      "inquiry",
    ]))
  })

  expect not inquiries[0].contains("Standoffs")
  expect inquiries[1].contains("Standoffs - Meg and Dippy, from beat 3 to 40.")
}
