fn route(from: Place, goal: Place) -> List<Place> {
  var places = List<Place>(), here = from
  while here.step_toward(goal) is some(next) {
    places.push(next)
    here = next
  }

  places
}

expect route(:stove, :garden) == [:carton, :counter, :floor, :mat, :garden]
expect route(:sink, :basket) == [:counter, :floor, :bowl, :basket]
expect route(:floor, :carton).is_empty()

test "every route that doesn't lead up arrives" {
  from = each(Place.all)
  goal = each(Place.all)
  if from.is_high or not goal.is_high { expect (route(from, goal).last() else from) == goal }
}

test "an egg sees only the places next to its own" {
  expect Place.all.filter(place => Place.counter.sees(place, :on))
    == [:carton, :counter, :sink, :floor]
  expect Place.all.filter(place => Place.stove.sees(place, :on)) == [:stove, :carton, :basket]
  expect Place.all.filter(place => Place.garden.sees(place, :on)) == [:mat, :garden]
}

test "in the dark, an egg sees its own place and the lit ones next to it" {
  (here, seen): (Place, List<Place>) = each(
    (:stove, [:stove, :basket]),
    (:carton, [:carton]),
    (:counter, [:counter]),
    (:sink, [:sink, :mat]),
    (:basket, [:basket]),
    (:bowl, [:basket, :bowl]),
    (:floor, [:floor, :mat]),
    (:mat, [:mat, :garden]),
    (:garden, [:mat, :garden]),
  )

  expect Place.all.filter(place => here.sees(place, :off)) == seen
}

test "a whistle carries furthest" {
  expect Place.garden.hears(:whistle, :stove)
  expect Place.floor.hears(:knock, :stove) and not Place.mat.hears(:knock, :stove)
  expect Place.counter.hears(:hum, :stove) and not Place.floor.hears(:hum, :stove)
}
