import ./job { Job }
import ./evening { Evening, last_beat }
import ./kitchen { Place }
import ./mind { Mind, think }
import ./orders { Action, Order }
import ./plans { Sketches, breakout_orders, rehearse, sketched }

test "a circle is reported for as long as it stands, without those who only wait on it" {
  drill = rehearse("""
    Meg: go to the counter. When Dippy hums, knock
    Dippy: when Scotch is on the counter, hum
    Scotch: hum until Meg knocks
    Pickle: when Meg knocks, hum
    """)
  expect standoffs(drill) == [Standoff { members: [:scotch, :meg, :dippy], from: 2, to: 40 }]
}

test "two circles at once are both reported, even one that the kettle breaks" {
  drill = rehearse("""
    Meg: go to the sink. When Dippy whistles, knock
    Dippy: when Meg knocks, whistle
    Pickle: when Pickle hums, hum
    """)
  expect standoffs(drill) == [
    Standoff { members: [:pickle], from: 1, to: 40 },
    Standoff { members: [:meg, :dippy], from: 3, to: 5 },
  ]
}

test "waiting for somebody is waiting for whoever has the order" {
  (hum, knock) = each(("you hear a hum", "you hear a knock"), ("somebody hums", "somebody knocks"))
  stuck = "Meg: when {hum}, knock\nDippy: when {knock}, hum"
  expect standoffs(rehearse(stuck)) == [Standoff { members: [:meg, :dippy], from: 1, to: 40 }]

  rescued = rehearse("{stuck}\nPickle: wait 3 beats, then hum")
  expect standoffs(rescued).is_empty() and awaited(rescued, 2, :meg) == [:pickle]

  // Pickle can't see the basket, so his help never comes.
  abandoned = rehearse("{stuck}\nPickle: when the cat is asleep, hum")
  expect standoffs(abandoned) == standoffs(rehearse(stuck))
}

test "a wait for a noise is for no egg, even one that has an order to make that sound" {
  drill = rehearse(
    "Meg: when the pipes knock, hum\nDippy: when Meg hums, {each("go to the stove", "knock")}"
  )
  expect drill.frames.all(frame => frame.turns.all(turn => turn.deed == :idle))
  expect standoffs(drill).is_empty() and awaited(drill, 1, :meg).is_empty()
}

test "an egg that's waiting only for the kettle can be the somebody who comes through" {
  drill = rehearse("""
    Meg: when somebody hums, knock
    Dippy: when Meg knocks, hum
    Pickle: when the kettle whistles, hum
    """)
  expect standoffs(drill).is_empty() and awaited(drill, 2, :meg) == [:pickle]
}

test "somebody on the stove isn't an egg that will never go there" {
  meg = "Meg: when somebody is on the stove, hum"
  expect standoffs(rehearse("{meg}\nScotch: hold the towel until Meg hums")).is_empty()
  expect standoffs(rehearse("{meg}\nScotch: hold the towel until Meg hums. Go to the stove"))
    == [Standoff { members: [:scotch, :meg], from: 3, to: 40 }]
}

test "somebody on the floor is an egg that lands there, even if it falls" {
  drill = rehearse("Dippy: go down\nMeg: go to the counter. When somebody is on the floor, hum")
  expect awaited(drill, 2, :meg) == [:dippy]
}

test "somebody who is to leave the counter is an egg whose route leads out of it" {
  meg = "Meg: when somebody leaves the counter, hum"
  expect standoffs(rehearse("{meg}\nDippy: when Meg hums, go to the sink"))
    == [Standoff { members: [:meg, :dippy], from: 1, to: 40 }]
  for place in ["stove", "counter"] {
    expect standoffs(rehearse("{meg}\nDippy: when Meg hums, go to the {place}")).is_empty()
  }
}

// Returns the scene after each step that Scotch takes, if nothing stands in his way.
fn scotchs_steps(orders: [Order], start: Scene) -> List<Scene> {
  var scene = start, mind = Mind {}, steps = List<Scene>()
  scene.figures[Int(Egg.dippy)].place = :garden
  scene.figures[Int(Egg.dippy)].deed = :hold(:flap)
  for beat in 0..last_beat {
    scene.beat = beat
    turn = think(orders, mind, look(scene, :scotch))
    mind = turn.mind
    if turn.deed is :roll(place) {
      scene.figures[Int(Egg.scotch)].place = place
      steps.push(scene)
    }
  }

  steps
}

test "a wait for somebody to be somewhere is for an egg just if it's there or would go there" (
  actions: [Action; 3],
  doing: Doing,
  job: Job,
) {
  // Leaving has a test of its own.
  if doing is :signals(_) | :holds(_) | :left(_) { return }
  errands = actions.map(action => {
    Order { action, until: if action is :go(_) { [] } else { [:beats_passed(1)] } }
  })

  for post in Place.all.filter(place => place.is_high) {
    drill = rehearse(
      """
        Meg: go to the {post.name}. When {Cue.about(:anybody, doing).text()}, knock
        Scotch: wait until Benedict hums. {errands.map(order => order.text()).join(". ")}
        """,
      job: job,
    )
    if drill.frames[4].turn(:meg).wait is none { continue }

    // Scotch knows best where he is, and Meg whether he's near her.
    judge: Egg = if doing is :at(_) | :not_at(_) { :scotch } else { :meg }
    would = scotchs_steps(errands, drill.frames[3].scene)
      .any(scene => look(scene, judge).suggests([], :egg(:scotch), doing))
    on_the_way: List<Egg> = if would { [:scotch] } else { [] }

    // All but Meg are still in the carton.
    expect awaited(drill, 4, :meg)
      == if doing == :at(:carton) { Egg.meg.others() } else { on_the_way }
  }
}

test "a wait for somebody to leave is for an egg just if its orders would take it out of there" (
  stops: [Place; 3],
) {
  errands = stops.map(place => Order { action: :go(place) })
  for place in Place.all {
    drill = rehearse("""
      Meg: when somebody leaves the {place.name}, knock
      Scotch: wait until Benedict hums. {errands.map(order => order.text()).join(". ")}
      """)
    steps = scotchs_steps(errands, drill.frames[3].scene).map(scene => scene.figure(:scotch).place)
    would = ([Place.carton] + steps)[..steps.size].has(place)
    expect awaited(drill, 4, :meg) == if would { [Egg.scotch] } else { [] }
  }
}

test "a wait for somebody is never for nobody, if an egg goes on to get there" (
  sketches: Sketches,
  job: Job,
  evening: Evening,
  place: Place,
) {
  drill = Drill.run(sketched(sketches), job, evening, :rehearsal)
  wait = Wait { cues: [:about(:anybody, :at(place))] }
  arrivals = drill.frames.filter(frame => {
    Egg.meg.others().any(egg => frame.turn(egg).deed == :roll(place))
  })

  for beat in 1..=(arrivals.last()?.scene.beat else 0) {
    expect not somebodies(drill, beat, :meg, wait).is_empty()
  }
}

test "waiting for everybody is waiting for those who are missing" {
  drill =
    rehearse("Meg: wait until everybody is on the counter\nDippy and Scotch: go to the counter")
  expect awaited(drill, 2, :meg) == [:benedict, :florence, :pickle]
}

test "an egg that's held back by unless is waiting too" {
  drill = rehearse("""
    Meg: when Dippy is here, hum, unless Pickle is here
    Pickle: when Meg hums, go to the sink
    """)
  expect standoffs(drill).map(standoff => standoff.members) == [[:meg, :pickle]]
}

test "held back by somebody is waiting for whoever is in the way, and not for a passer-by" {
  drill = rehearse("""
    Meg: when beat 2 is over, hum, unless somebody is on the counter
    Dippy: go to the counter. When Meg hums, {each("go to the sink", "knock")}
    Pickle: wait 10 beats. Go to the sink
    """)
  expect standoffs(drill) == [Standoff { members: [:meg, :dippy], from: 3, to: 40 }]
  expect awaited(drill, 5, :meg) == [:dippy]
  expect awaited(drill, 12, :meg) == [:pickle, :dippy]
}

test "a plan that runs like clockwork has no standoff" {
  expect standoffs(rehearse(breakout_orders, each(Evening.all))).is_empty()
}

test "no standoff is reported on a beat when it didn't stand" (sketches: Sketches) {
  drill = Drill.run(sketched(sketches), :breakout, :ordinary, :rehearsal)
  for standoff in standoffs(drill) {
    for beat in standoff.from..=standoff.to { expect circles_on(drill, beat).has(standoff.members) }
  }
}

const meg_listens = "Meg: go to the sink. When Florence whistles, hum"

test "a mistaken whistle is traced to the kettle, or to another egg" {
  kettle = MixUp {
    listener: :meg,
    signal: :whistle,
    heard_on: 5,
    taken_for: :from(:egg(:florence)),
    makers: [:mimic],
  }

  expect mix_ups(rehearse(meg_listens), 6, :meg) == [kettle]
  expect mix_ups(rehearse("{meg_listens}\nDippy: after beat 2, whistle"), 4, :meg)
    == [MixUp { ..kettle, heard_on: 3, makers: [:egg(:dippy)] }]
}

test "the right whistle is no mistake, even if the kettle joins in" {
  drill = rehearse("{meg_listens}\nFlorence: after beat 4, whistle")
  expect drill.frames[6].turn(:meg).deed == :signal(:hum) and mix_ups(drill, 6, :meg).is_empty()
}
