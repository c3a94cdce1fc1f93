import ./evening { Evening }
import ./kitchen { Place }
import ./plans { Sketches, flat, rehearse, sketched }
import ./scene { Scene }

const mistaken = """
  Florence: go to the stove
  Scotch: hold the towel until Dippy is on the floor
  Dippy: go to the counter. When Florence whistles, go down
  """

test "an egg tells what it believed, and not what it couldn't know" {
  expect story(rehearse(mistaken), :dippy) == """
    Dippy has been looking forward to this.
      1  I went to the counter.
      2  I was waiting for Florence to whistle, up to beat 5.
      3  I could see the cat on the floor, up to beat 6.
      5  I heard a whistle from out of sight.
      6  I began order 2 because I took the whistle for Florence's. I went to the
         floor. I got caught by the cat.
    "Did I do it right?"
    """
  expect story(rehearse(mistaken), :florence).contains("  5  I saw the kettle whistle.")
}

test "an egg can be asked about one beat" {
  expect close_up(rehearse(mistaken), :meg, 2) == """
    Meg, on beat 2:
      2  I had nothing more to do. I could see the cat by the bowl. I was in the
         carton. I could see Benedict in the carton, Florence on the stove, Scotch
         on the counter holding the towel, Pickle in the carton and Dippy on the
         counter.
    """
  expect close_up(rehearse(mistaken), :dippy, 7) == "Dippy: I was out of it by then."
}

test "an egg says when it noticed a cue that it acted on later" {
  told = story(rehearse("Dippy: knock\nMeg: wait 3 beats. After Dippy knocks, hum"), :meg)
  expect flat(told).contains("because Dippy knocked on beat 1. I hummed.")
}

// Reads a printed story back, as a sentence for each beat that it's said to be true of.
fn read_back(printed: Str) -> List<(Int, Text)> {
  var sworn = List<(Int, Text)>()
  lines = printed.replace("\n     ", " ").lines().map(line => Text(line))
  for line in lines[1..lines.size - 1] {
    first = line[..3].trim().to_int() else panic("a line starts with its beat")
    for sentence in line[5..line.size - 1].split_text(". ") {
      (fact, last) = sentence.cut_text(", up to beat ")
      for beat in first..=((last else "").to_int() else first) { sworn.push((beat, Text(fact))) }
    }
  }

  sworn
}

fn steps(a: Place, b: Place) -> Int {
  (a.column - b.column).abs() + if a.is_high == b.is_high { 0 } else { 1 }
}

// What an honest witness would say of a scene, worked out from the kitchen and not from its view.
fn truth(scene: Scene, witness: Egg) -> List<Text> {
  here = scene.figure(witness).place
  var facts = List<Text>()
  match scene.figure(witness).deed {
    :roll(place) =>
      facts.push(if place == here { "I went to the {here.name}" } else { "I ran into the flap" })
    :hold(prop) => facts.push("I held the {prop.name}")
    :signal(:whistle) => facts.push("I whistled")
    :signal(:knock) => facts.push("I knocked")
    :signal(:hum) => facts.push("I hummed")
    :idle => {}
  }

  var sounds = List<(Text, Signal, Place)>()
  if scene.noise is some(signal) { sounds.push((signal.mimic, signal, signal.mimic_place)) }
  for egg in Egg.all {
    figure = scene.figure(egg)
    if egg != witness and figure.deed is :signal(signal) {
      sounds.push((egg.title, signal, figure.place))
    }

    if figure.fate is :benched(mishap, beat)
        and beat == scene.beat
        and steps(here, figure.place) <= 1 {
      name = if egg == witness { "I" } else { egg.title }
      facts.push(match mishap {
        :fell => "{name} fell"
        :collided => "{name} got knocked off the towel"
        :caught => "{name} got caught by the cat"
      })
    }
  }

  for (source, signal, place) in sounds {
    if steps(here, place) <= 1 {
      facts.push("I saw {source} {signal.name}")
    } else if steps(here, place) <= signal.carries {
      facts.push_unique("I heard a {signal.name} from out of sight")
    }
  }

  if steps(here, scene.cat) <= 1 { facts.push("I could see the cat {scene.cat.phrase()}") }
  facts
}

test "the printed testimony is the truth, the whole truth and nothing but" (
  sketches: Sketches,
  evening: Evening,
  witness: Egg,
) {
  drill = Drill.run(sketched(sketches), evening, :rehearsal)
  var expected = List<(Int, Text)>()
  for beat in 1..drill.frames.size {
    if not drill.frames[beat - 1].scene.is_in_play(witness) { continue }
    for fact in truth(drill.frames[beat].scene, witness) { expected.push((beat, fact)) }
    turn = drill.frames[beat].turn(witness)
    if turn.wait is some(wait) {
      expected.push((beat, "I was {phrases.waiting(wait)}"))
    } else if turn.deed == :idle {
      expected.push((beat, "I had nothing more to do"))
    }
  }

  // The reasons for its decisions are left to the tests above.
  sworn = read_back(story(drill, witness)).filter(((_, fact)) => not fact.contains(" because "))
  expect sworn.sorted() == expected.sorted()
}
