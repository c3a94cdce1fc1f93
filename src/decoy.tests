import ./briefing { written_plan }
import ./crew { Egg }
import ./drill { Drill }
import ./evening { Evening }
import ./plans { Sketches, decoy_orders, rehearse, sketched }
import ./scene { Occasion }

// Lists the cat's moves, each after its beat.
fn trail(lines: Str, evening: Evening = :ordinary) -> Text {
  places = rehearse(lines, evening, :decoy).frames.map(frame => frame.scene.cat)
  var moves = List<Text>()
  for beat, place in places {
    if beat == 0 or place != places[beat - 1] { moves.push("{beat} {place.name}") }
  }

  moves.join(", ")
}

test "the cat goes after a sound that carries to it for three beats, and then walks back" {
  lines = "Florence: go to the stove. hum. whistle. wait until beat 12 is over"
  expect trail(lines) == "0 floor, 4 bowl, 5 basket, 7 bowl, 8 floor"

  // Her hum didn't carry, so the fridge's is new.
  expect trail(lines, :restless) == "0 floor, 4 bowl, 8 floor"
}

test "of two sounds at once the cat follows the one further left, and both are used up" {
  expect trail("""
    Meg: go to the sink. knock
    Florence: go to the stove. wait until beat 2 is over. whistle
    Pickle: go to the sink. after beat 9 is over, knock. hum. wait until beat 18 is over
    """)
    == "0 floor, 4 bowl, 5 basket, 7 bowl, 8 floor, 12 mat, 15 floor"
}

test "the cat hears in its basket, and gets from there to the mat in three beats" {
  expect trail("""
    Florence: go to the stove. knock. wait until beat 12 is over
    Meg: go to the sink. after beat 3 is over, whistle
    """)
    == "0 floor, 3 bowl, 4 basket, 5 bowl, 6 floor, 7 mat, 8 floor"
}

test "a sound in the garden draws the cat to the mat" {
  var scene = Scene.opening(:decoy, :ordinary)
  scene.figures[Int(Egg.meg)].place = :garden
  scene.figures[Int(Egg.meg)].deed = :signal(:hum)
  interest = Interest {}.after(scene)
  expect interest.step(:floor, 1) == :mat and interest.step(:mat, 3) == :mat
  expect interest.step(:mat, 4) == :floor
}

test "the escape can be made past the decoyed cat" {
  drill = Drill.run(written_plan(decoy_orders), :decoy, each(Evening.all), each(Occasion.all))
  expect drill.is_clean() and drill.last_scene().beat == 10
}

test "one whistle doesn't keep the cat away for long enough" {
  scene = rehearse(decoy_orders.replace("knock. hum. ", ""), job: :decoy).last_scene()
  expect scene.figure(:florence).fate == :benched(:caught, 7)
  expect scene.figure(:scotch).fate == :benched(:caught, 8)
}

test "the cat does as a plain model of it does" (sketches: Sketches, evening: Evening) {
  var column = 2, goal = 2, beats_left = 0, heard = Set<Signal>()
  for frame in Drill.run(sketched(sketches), :decoy, evening, :rehearsal).frames {
    scene = frame.scene
    if beats_left == 0 { goal = 2 } else { beats_left -= 1 }
    if column < goal { column += 1 } else if column > goal { column -= 1 }
    expect scene.cat.column == column and not scene.cat.is_high

    var made = List<(Signal, Place)>()
    if scene.noise is some(signal) { made.push((signal, signal.mimic_place)) }
    for figure in scene.figures {
      if figure.deed is :signal(signal) { made.push((signal, figure.place)) }
    }

    made.retain(((signal, place)) => {
      not heard.has(signal) and place.distance(scene.cat) <= signal.carries
    })

    heard.extend(made.map(((signal, _)) => signal))
    if made.map(((_, place)) => place.column).min() is some(leftmost) {
      goal = min(leftmost, 3)
      beats_left = 3
    }
  }
}
