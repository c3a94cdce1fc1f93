fn understood(sentences: Str) -> Text {
  parsed = parse(sentences) catch e { return e.reply }
  parsed.map(order => order.text()).join(" / ")
}

// ---- Reading orders back ----

test "any order that's written out reads back the same, or is objected to" (order: Order) {
  if objection(order) is some(reply) {
    expect understood(order.text()) == reply
  } else {
    expect parse(order.text()) == [order]
  }
}

test "orders follow each other" {
  expect understood("Go to the counter and hold the tea towel till Meg's down. Then jump down!")
    == "go to the counter / hold the towel until Meg is on the floor / go to the floor"
  expect understood("when Meg whistles, then hum, and when Meg knocks, escape")
    == "when Meg whistles, hum / when Meg knocks, go to the garden"
  expect understood("wait until you hear a hum and knock") == "wait until you hear a hum / knock"
}

test "cues are joined by and" {
  expect understood("wait until you hear a hum and a knock")
    == "wait until you hear a hum and you hear a knock"
  expect understood("hum once Meg, Pickle and Dippy have left the mat")
    == "after Meg has left the mat and Pickle has left the mat and Dippy has left the mat, hum"
}

test "there is more than one way to say it" {
  expect understood("wait for Meg to whistle") == "wait until Meg whistles"
  expect understood("wait three beats") == "wait for 3 beats"
  expect understood("wait 1000 beats") == "wait for 1000 beats"
  expect understood("slide down the towel when the towel is held")
    == "when somebody holds the towel, go to the floor"
  expect understood("hold the cat flap open until everyone else is out")
    == "hold the flap until everybody is in the garden"
  expect understood("knock when the coast is clear unless you can't see Meg")
    == "when the cat is out of sight, knock, unless Meg is out of sight"
  expect understood("after beat 9 hum when the cat isn't asleep")
    == "after beat 9 is over, when the cat is awake, hum"
}

test "leaving is read back as it was said, and so is not being there" {
  cue = each(
    "Meg leaves the counter",
    "Meg has left the counter",
    "Meg is not on the counter",
    "you leave the carton",
    "you have left the carton",
    "everybody has left the sink",
    "the cat leaves the basket",
    "the cat wakes up",
    "the cat is awake",
  )

  expect understood("hum when {cue}") == "when {cue}, hum"
}

test "a sound is read back as one to hear, whoever makes it" {
  cue = each("you hear a knock", "you hear the knock", "a knock", "the knock")
  expect understood("hum when {cue}") == "when you hear a knock, hum"
  expect understood("hum when you hear somebody knock") == "when somebody knocks, hum"
}

test "not seeing anybody isn't the same as not seeing everybody" {
  expect understood("hum when you can't see anybody") == "when everybody is out of sight, hum"
  expect understood("hum when you can't see the others") == "when everybody is out of sight, hum"
  expect understood("hum when you can't see everyone else") == "when somebody is out of sight, hum"
  expect understood("hum when you can't see somebody") == "when somebody is out of sight, hum"
}

test "a cue that has a verb of its own can follow any other" {
  cues = [
    "you see Pickle",
    "you can't see Pickle",
    "you see the cat on the mat",
    "Dippy hums",
    "Dippy has left the mat",
    "the cat's asleep",
    "the cat flap is open",
    "everybody else is out",
    "you are alone",
    "the coast is clear",
    "you hear a knock",
    "the kettle whistles",
    "the pipes knock",
    "the fridge has hummed",
    "you hear the fridge",
    "3 beats have passed",
  ]

  (first, second) = (each(cues), each(cues))
  expect parse("wait until {first} and {second}")[0].until
    == parse("wait until {first}")[0].until + parse("wait until {second}")[0].until
}

const vocabulary = """
  when after until unless for and then . go to the a hold wait whistle hums meg dippy you everybody
  cat is are not see hear on off floor towel flap held beat beats 2 down out of sight here leaves ,
  """

test "any jumble of words is refused, or understood in a way that reads back" (picks: List<u8>) {
  known = vocabulary.words().list()
  parsed = parse(picks.map(pick => known[Int(pick) % known.size]).join(" ")) catch _ { return }
  expect parse(parsed.map(order => order.text()).join(". ")) == parsed
}

// ---- What an egg doesn't follow ----

test "an egg says what it didn't follow" {
  expect understood(" . ") == "Yes? And do what?"
  expect understood("go to Paris") == "I was expecting a place on the map, and you said \"paris\"."
  expect understood("when Meg hums")
    == "I was expecting go, hold, whistle, knock, hum or wait, and you stopped."
  expect understood("hum, when Meg hums, knock")
    == "I was expecting \"then\" or the end of the order, and you said \"knock\"."
  expect understood("hum when Meg hums or Dippy hums").starts_with("No \"or\"")
  expect understood("if Meg hums, hum").starts_with("No \"if\"")
  expect understood("hum unless Meg hums unless Dippy hums").starts_with("That's two clauses")
  expect understood("hold the towel").starts_with("Until when?")
  expect understood("hum when the cat whistles") == "The cat is not in on the job."
  expect parse("wait for 0 beats") fails Puzzled { .. }
  expect parse("wait until beat 99999999999999999999") fails Puzzled { .. }
}

expect understood("go down the flap") == "The way down is the towel."

// ---- Commas ----

test "a comma doesn't come between an egg and what it's to do" {
  sentence =
    each("after Dippy, hum, then knock", "after Dippy: hum, then knock", "wait for Meg, hum")
  expect understood(sentence).starts_with("I was expecting something to notice")
  expect understood(sentence).ends_with("and you paused.")
}

test "a comma is harmless between orders and between their parts" {
  expect understood(", hum, and, when Meg hums,, and Dippy hums, then, knock, until Meg hums,")
    == "hum / when Meg hums and Dippy hums, knock until Meg hums"
}

// Each gap is tried in turn, so a long order would be slow.
type ShortOrder = Order
  where [it.after.size, it.when.size, it.until.size, it.unless.size].all(size => size <= 2)

test "a comma inside a cue or an action is refused, and anywhere else changes nothing" (
  order: ShortOrder,
) {
  if objection(order) is not none { return }
  words = order.text().words().map(word => Text(word))
  for at in 1..words.size {
    sentence = "{words[..at].join(" ")}, {words[at..].join(" ")}"
    is_between_parts =
      words[at - 1].ends_with(",") or words[at - 1] == "and" or words[at] is "and" | "until" | "for"
    if is_between_parts {
      expect parse(sentence) == [order]
    } else {
      expect parse(sentence) fails Puzzled { .. }
    }
  }
}

// ---- The kettle, the pipes and the fridge ----

test "a noise is read back in one form, however it was put" {
  expect understood(
    "wait for the kettle to whistle. when you hear the pipes, hum. "
      + "after the fridge has hummed and Dippy is here, go to the sink"
  )
    == "wait until the kettle whistles / when the pipes knock, hum / "
      + "after the fridge hums and Dippy is here, go to the sink"
  expect understood("hum when you hear the pipes' knock") == "when the pipes knock, hum"
}

test "a noise may be worded in any way that an egg's signal may" {
  (mimic, cue, verb) = each(
    ("the kettle", "the kettle whistles", "whistle/whistles/whistling/whistled"),
    ("the pipes", "the pipes knock", "knock/knocks/knocking/knocked"),
    ("the fridge", "the fridge hums", "hum/hums/humming/hummed"),
  )

  forms = verb.split('/').list()
  for frame in ["when CUE, go down", "go down after CUE", "wait for CUE", "hum unless CUE. knock"] {
    for subject in ["WHO", "you hear WHO", "WHO and Meg", "Meg and WHO", "Meg, WHO and Pickle"] {
      for link in [" ", " to ", " is ", " are ", " has ", " have ", " to be ", "'s "] {
        for form in forms {
          sentence = frame.replace("CUE", "{subject}{link}{form}")
          of_dippy = understood(sentence.replace("WHO", "Dippy"))
          expect of_dippy.contains("Dippy {forms[1]}")
          expect understood(sentence.replace("WHO", mimic))
            == of_dippy.replace("Dippy {forms[1]}", cue)
        }
      }
    }
  }
}

test "to hear the kettle is to hear it whistle" {
  (heard, cue) = each(
    ("you hear the kettle", "the kettle whistles"),
    ("you hear the pipes", "the pipes knock"),
    ("you hear the fridge", "the fridge hums"),
  )

  (sentence, meant) = each(
    ("when CUE, whistle", "when CUE, whistle"),
    ("after CUE then knock", "after CUE, knock"),
    ("when CUE go down", "when CUE, go to the floor"),
    ("hum until CUE unless CUE", "hum until CUE, unless CUE"),
    ("wait until CUE and hum", "wait until CUE / hum"),
    ("wait until CUE and Meg hums and CUE", "wait until CUE and Meg hums and CUE"),
  )

  expect understood(sentence.replace("CUE", heard)) == meant.replace("CUE", cue)
}

test "an action that the kettle couldn't do needs no comma in front of it" {
  expect understood("when you hear the kettle hold the towel for 2 beats")
    == "when the kettle whistles, hold the towel for 2 beats"
}

test "any other cue about the kettle, the pipes or the fridge is refused, with the one to use" {
  (mimic, cue, wrong) = each(
    ("kettle", "the kettle whistles", "hum"),
    ("pipes", "the pipes knock", "whistle"),
    ("fridge", "the fridge hums", "knock"),
  )

  phrases = [
    "the {mimic}",
    "the {mimic} {wrong}s",
    "you hear the {mimic} {wrong}",
    "you hear the {mimic} open",
    "you hear the {mimic} go off",
    "the {mimic} is here",
    "the {mimic} is open",
    "the {mimic} holds the towel",
    "the {mimic} leaves",
    "the {mimic} boils",
    "the {mimic} isn't {wrong}ing",
    "the {mimic} and Meg are away",
    "Meg and the {mimic} {wrong}",
    "you see the {mimic}",
    "you can't see the {mimic}",
    "you can't hear the {mimic}",
    "you see Meg and the {mimic}",
    "you see Meg and the {mimic} {wrong}",
    "Meg hums and the {mimic} is in sight",
    "Meg is by the {mimic}",
    "nobody hears the {mimic}",
    "you hear a {wrong} from the {mimic}",
    "{cue} twice",
  ]

  for phrase in phrases {
    for sentence in [
      "when {phrase}, then go down",
      "hum until {phrase}",
      "hum unless {phrase}. hum",
    ] {
      expect (sentence, understood(sentence))
        == (sentence, "The only cue about the {mimic} is \"{cue}\".")
    }
  }
}

test "a refusal is about the cue that went wrong" {
  expect understood("when the kettle and the pipes whistle, hum").contains("\"the pipes knock\"")
  expect understood("when you see Meg and the kettle whistle, hum").starts_with("The only cue")
  expect understood("when the kettle whistles and Meg flies, hum").ends_with("said \"flies\".")
  expect understood("when Meg flies and the kettle whistles, hum").ends_with("said \"flies\".")
  expect understood("when the kettle whistles or Meg hums, hum").starts_with("No \"or\"")
}

const noise_words = "the the kettle pipes fridge whistles knock hum you hear see and , is meg here"

test "a jumble about the noises is refused, or has just one cue for each that it names" (
  picks: [u8; 4],
) {
  known = noise_words.words().list()
  words = picks.map(pick => known[Int(pick) % known.size])
  for opening in ["", "you hear", "you hear the kettle", "the pipes knock", "Meg hums and"] {
    for length in 0..=words.size {
      sentence = "wait until {opening} {words[..length].join(" ")}"
      parsed = parse(sentence) catch _ { continue }
      read_back = parsed.map(order => order.text()).join(". ")
      expect parse(read_back) == parsed
      for mimic in ["kettle", "pipes", "fridge"] {
        expect read_back.count(mimic) == sentence.count(mimic)
      }
    }
  }
}

// ---- Doubt about which action a clause goes with ----

test "a clause that could go with either of two actions is refused" {
  sentence = each(
    "go to the counter, when Dippy hums, then go down",
    "go down when Scotch holds the towel and when the cat is asleep, then escape",
  )

  expect understood(sentence).starts_with("Which order is that clause for?")
}

// Returns each way to word a pair of clauses, or one, or none, with the order that has them.
fn clause_wordings(action: Action, joints: [Str]) -> List<(Text, Order)> {
  kinds = ["when", "after", "until", "unless"]
  var wordings: List<(Text, Order)> = [("", Order { action })]
  for first in kinds {
    single = Order { action }.with_clause(first, :meg)
    wordings.push(("{first} Meg hums", single))
    for second in kinds.filter(kind => kind != first) {
      for joint in joints {
        pair = single.with_clause(second, :dippy)
        wordings.push(("{first} Meg hums{joint} {second} Dippy hums", pair))
      }
    }
  }

  wordings
}

fn Order.with_clause(self, kind: Str, hummer: Egg) -> Order {
  cues: List<Cue> = [:about(:egg(hummer), :signals(:hum))]
  match kind {
    "when" => Order { ..self, when: cues }
    "after" => Order { ..self, after: cues }
    "until" => Order { ..self, until: cues }
    else => Order { ..self, unless: cues }
  }
}

test "a clause between two actions goes with the one that it was meant for, or is refused" {
  (pause, joint) = (each("", ","), each(".", ", then", " then", " and", ", and", ","))
  for (trailing, first) in clause_wordings(:signal(:knock), ["", ",", " and"]) {
    for (leading, second) in clause_wordings(:go(:floor), [","]) {
      // English has "when X, then do Y", but not "unless X, then do Y".
      may_say_then = leading.words().list().last_items(3).first() is some("when" | "after")
      for has_then in [false, true] {
        // Nor does a comma alone join two orders, unless the second has its own "then".
        if (has_then and not may_say_then) or (joint == "," and not has_then) { continue }
        sentence =
          "knock{pause} {trailing}{joint} {leading}, {if has_then { "then" } else { "" }} go down"
        parsed = parse(sentence) catch _ {
          // A full stop leaves no doubt, and nor does "then" after an order with no pause in it.
          is_plain =
            joint == "." or (joint.ends_with("then") and pause == "" and not trailing.contains(","))
          expect not is_plain or trailing.contains(" and ")
          continue
        }

        expect parsed == [first, second]
      }
    }
  }
}

test "an unless on one of two actions that and joins is refused" {
  sentence = each(
    "unless you see the cat, go down and hold the flap for 9 beats",
    "go down and hold the flap for 9 beats unless you see the cat",
  )

  expect understood(sentence).starts_with("Which action is that \"unless\" for?")
}

test "a when may begin two actions that and joins" {
  expect understood("when Dippy hums, go down and hold the flap for 9 beats")
    == "when Dippy hums, go to the floor / hold the flap for 9 beats"
}

// An action, with its clauses and the words that come before it.
type Link { joint: u8, action: u8, wording: u8 }

const link_joints: List<Text> = [
  " and", ", and", " and,", " then", ", then", " and then", ".", ". And",
]

const link_wordings: List<Text> = [
  "DO",
  "when Meg hums, DO",
  "DO until Meg hums",
  "DO unless Meg is here",
  "unless you see the cat, DO",
  "when Meg hums, DO, unless Meg is here and Dippy knocks",
]

fn Link.joint_text(self) -> Str { link_joints[Int(@joint) % link_joints.size] }

fn Link.text(self) -> Text {
  action = ["knock", "go down", "escape"][Int(@action % 3)]
  link_wordings[Int(@wording) % link_wordings.size].replace("DO", action)
}

test "a run of actions is taken as each would be alone, unless an unless might cover two" (
  links: [Link; 4],
) {
  var sentence = links[0].text(), meant = parse(sentence), is_doubtful = false
  for at in 1..links.size {
    (joint, text) = (links[at].joint_text(), links[at].text())
    is_settled = joint.contains("then") or joint.contains(".")
    if not is_settled and (links[at - 1].text() + text).contains("unless") { is_doubtful = true }
    sentence.add("{joint} {text}")
    meant.append(parse(text))
    if is_doubtful {
      expect parse(sentence) fails Puzzled { .. }
    } else {
      expect parse(sentence) == meant
    }
  }
}

// ---- Doubt about delays and lengths ----

test "a delay isn't counted from a cue in another clause, so the egg shows how to say it" {
  sentence = each(
    "when Dippy hums, knock after 3 beats",
    "when 3 beats have passed after Dippy hums, knock",
    "after Dippy hums, when 3 beats have passed, knock",
  )

  expect understood(sentence).contains("\"when Dippy hums, wait for 3 beats, then knock\"")
}

test "a count of beats is taken where it can't be meant as a delay after a cue" {
  expect understood("after 3 beats, knock") == "after 3 beats have passed, knock"
  sentence = each(
    "when Dippy hums and 3 beats have passed, knock",
    "after beat 5 is over, when Dippy hums, knock",
  )

  expect understood(sentence) == sentence
}

test "a cue can't have a length" {
  sentence = each(
    "when Dippy has hummed for 3 beats, knock",
    "knock when Dippy hums for 3 beats",
    "after the cat is asleep for 3 beats, go to the garden",
    "when the kettle whistles for 3 beats, hum",
  )

  expect understood(sentence).starts_with("A cue can't have a length.")
}

test "a length is refused straight after any cue in any clause, and is the action's after a comma" (
  cue: Cue,
  count: Count,
) {
  if objection(Order { action: :go(:mat), when: [cue] }) is not none { return }
  for length in ["for {count} beats", "for two beats", "for a beat", "for 1 beat"] {
    for opening in [
      "when", "after", "once", "until", "till", "for", "unless", "when Meg hums and",
    ] {
      clause = "{opening} {cue.text()}"
      for sentence in [
        "{clause} {length}, knock",
        "{clause} {length} and Dippy is here, knock",
        "knock {clause} {length}",
        "hum. go down, {clause} {length}, then hum",
      ] {
        expect understood(sentence).starts_with("A cue can't have a length.")
      }
    }

    for opening in ["when", "after", "unless"] {
      clause = "{opening} {cue.text()}"
      expect parse("knock {clause}, {length}") == parse("knock {length} {clause}")
    }
  }
}

// ---- Doubt about who is to do it ----

test "what an egg is to see done isn't taken for what it's to do" {
  expect understood("when you see Dippy whistle, then hum").starts_with("Who is to whistle?")
  expect understood("when you see the cat go to the mat, then hum").starts_with("Who is to go?")
  expect understood("when you see Dippy, whistle, then hum")
    == "when Dippy is in sight, whistle / hum"
}

test "an egg isn't set to whistle by being told to watch for a whistle" {
  (sentence, reply) = each(
    ("when you see Dippy whistling, then go down", "Who is whistling?"),
    ("when Dippy is on the stove humming, then go down", "Who is humming?"),
    ("when you can't see Dippy whistle, then hum", "Who is to whistle?"),
    ("when you see Dippy on the stove whistle, then hum", "Who is to whistle?"),
    ("wait for Dippy to reach the counter and whistle, then go down", "Who is to whistle?"),
  )

  expect understood(sentence).starts_with(reply)
}

test "the pipes might be the ones to hum, but not to go anywhere" {
  expect understood("wait until the pipes knock and hum").starts_with("Who is to hum?")
  expect understood("wait until the pipes knock and go down")
    == "wait until the pipes knock / go to the floor"
  expect understood("wait for Meg and the pipes to knock and go down").starts_with("Who is to go?")
}

// Returns ways to say that Dippy does something. `verb` has its plain, -s, -ing and past forms.
fn said_of_dippy(verb: [Str]) -> List<Text> {
  var phrases = List<Text>()
  for form in verb {
    for opening in ["you see", "you can see", "you can't see", "you hear"] {
      phrases.push("{opening} Dippy {form}")
    }

    phrases.push("you see Dippy on the stove {form}")
    phrases.push("you hear Dippy knock and {form}")
    phrases.push("Dippy to reach the stove and {form}")
    phrases.push("Dippy to be here and {form}")
    phrases.push("Pickle and Dippy arrive and {form}")
  }

  // A plain verb would be an order here, as in "when Dippy is here whistle".
  for form in verb[1..] {
    for state in [
      "is here", "is on the stove", "arrives", "leaves", "leaves the mat", "wakes up",
      "holds the towel",
    ] {
      phrases.push("Dippy {state} {form}")
      phrases.push("Dippy {state}, {form}")
      phrases.push("Dippy {state} and {form}")
    }
  }

  phrases
}

test "whatever another egg is said to do, the listener does only what it was told to" {
  verb = each(
    "whistle/whistles/whistling/whistled",
    "knock/knocks/knocking/knocked",
    "hum/hums/humming/hummed",
    "go down/goes down/going down/gone down",
    "escape/escapes/escaping/escaped",
  )

  (opening, told): (Str, List<Action>) = each(
    ("when", [:go(:sink)]),
    ("after", [:go(:sink)]),
    ("wait until", [:wait, :go(:sink)]),
    ("wait for", [:wait, :go(:sink)]),
    ("go to the mat unless", [:go(:mat), :go(:sink)]),
  )

  for phrase in said_of_dippy(verb.split('/').list()) {
    for pause in [",", ", then", " then", " and then"] {
      sentence = "{opening} {phrase}{pause} go to the sink"
      parsed = parse(sentence) catch _ { continue }
      expect (sentence, parsed.map(order => order.action)) == (sentence, told)
    }
  }
}

// ---- Doubt about whom a cue is about ----

test "a comma doesn't make a list of names without an and" {
  expect understood("after Dippy, Pickle whistles, hum").starts_with("Who does what?")
  expect understood("hum when Meg, Pickle, and Dippy knock")
    == "when Meg knocks and Pickle knocks and Dippy knocks, hum"
}

test "to see two eggs on the floor isn't to see the first of them anywhere" {
  expect understood("when you see Pickle and Dippy on the floor, go down")
    .starts_with("Is that said of them all?")
  expect understood("when you see Pickle and Dippy is on the floor, go down")
    == "when Pickle is in sight and Dippy is on the floor, go to the floor"
}

test "what's said of a list of names is taken to be said of each" {
  opening = each("", "you see", "you can see", "you can't see", "you hear")
  ending = each(
    "",
    "on the floor",
    "are on the floor",
    "whistle",
    "holding the towel",
    "down",
    "leave",
    "leave the mat",
  )
  names = ["Pickle", "Dippy", "the cat", "somebody", "everybody else", "the others"]
  for first in names {
    for second in names {
      for list in ["{first} and {second}", "{first}, and {second}", "Meg, {first} and {second}"] {
        parsed = parse("when {opening} {list} {ending}, go down") catch _ { continue }
        cues = parsed[0].when
        states = cues.filter_map(cue => if cue is :about(_, doing) { doing } else { none })
        expect states.size >= 2 and states.all(state => state == states[0])
      }
    }
  }
}
