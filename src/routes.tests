import ./crew { Egg }
import ./drill { Drill }
import ./job { Job }
import ./evening { Evening }
import ./parser
import ./plans { Sketches, sketched }

fn from_the_carton(sentences: Str) -> List<Place> {
  steps_ahead(parser.parse(sentences), :carton).map(step => step.to)
}

test "a route has the places on the way, and the start only if it comes back" {
  expect from_the_carton("hum. Wait 1 beat").is_empty()
  expect from_the_carton("hold the flap for 1 beat") == [:counter, :floor, :mat]
  expect from_the_carton("go to the stove. Go to the counter") == [:stove, :carton, :counter]
}

test "a route leads back up only if the way down might not be taken" {
  expect not from_the_carton("go down. Go to the sink").has(:sink)
  expect not from_the_carton("when Meg hums, go down unless Meg knocks. Go to the sink").has(:sink)
  expect from_the_carton("go down unless Meg hums. Go to the sink").has(:sink)
  expect from_the_carton("go down until Meg hums. Go to the sink").has(:sink)
}

test "an egg never rolls to a place that wasn't ahead of it" (
  sketches: Sketches,
  job: Job,
  evening: Evening,
  egg: Egg,
) {
  drill = Drill.run(sketched(sketches), job, evening, :rehearsal)
  for beat in 1..drill.frames.size {
    orders = drill.plan.part(egg)[drill.frames[beat].turn(egg).order..]
    ahead = steps_ahead(orders, drill.frames[beat - 1].scene.figure(egg).place)
    for later in drill.frames[beat..] {
      from = drill.frames[later.scene.beat - 1].scene.figure(egg).place
      if later.turn(egg).deed is :roll(to) { expect ahead.has(Step { from, to }) }
    }
  }
}
