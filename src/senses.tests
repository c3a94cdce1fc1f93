// Returns Meg's view from `place`, with Florence on the stove and the others in the garden.
fn megs_view(
  place: Place,
  florence_does: Deed = :idle,
  noise: Signal? = none,
  lighting: Lighting = :on,
) -> View {
  var scene = Scene { ..Scene.opening(:breakout, :ordinary), cat: :basket, noise, lighting }
  for edit figure in scene.figures { figure.place = :garden }
  scene.figures[Int(Egg.meg)].place = place
  scene.figures[Int(Egg.florence)].place = :stove
  scene.figures[Int(Egg.florence)].deed = florence_does
  look(scene, :meg)
}

test "a whistle from out of sight could be anybody's who is out of sight" {
  view = megs_view(:counter, :signal(:whistle))
  expect view.suggests([], :egg(:florence), :signals(:whistle))
  expect view.suggests([], :egg(:dippy), :signals(:whistle))
  expect not view.suggests([], :you, :signals(:whistle))
  expect not view.suggests([], :anybody, :signals(:knock))
  expect megs_view(:counter, noise: :whistle) == view
}

test "a whistle from within sight fools nobody" {
  expect not megs_view(:carton, :signal(:whistle)).suggests([], :egg(:dippy), :signals(:whistle))
  expect not megs_view(:carton, noise: :whistle).suggests([], :anybody, :signals(:whistle))
}

test "an egg that's seen to be silent isn't taken for the pipes" {
  expect not megs_view(:carton, noise: :knock).suggests([], :egg(:florence), :signals(:knock))
}

test "a hum doesn't carry to the floor" {
  expect megs_view(:floor, :signal(:hum)) == megs_view(:floor)
}

test "an egg knows where somebody is, or isn't, only by looking" {
  expect megs_view(:stove).suggests([], :cat, :at(:basket))
  expect not megs_view(:counter).suggests([], :cat, :at(:basket))
  expect megs_view(:counter).suggests([], :cat, :not_at(:floor))
  expect not megs_view(:counter).suggests([], :cat, :not_at(:mat))
  expect megs_view(:counter).suggests([], :everybody, :away)
  expect not megs_view(:stove).suggests([], :everybody, :away)
}

test "a sound from a dark place next door is from out of sight" {
  view = megs_view(:carton, :signal(:whistle), lighting: :off)
  expect view.suggests([], :egg(:dippy), :signals(:whistle))
  expect megs_view(:carton, noise: :whistle, lighting: :off) == view
  expect megs_view(:stove, noise: :whistle, lighting: :off).mimic == :whistle
}

test "an egg can't tell that a dark place next door is empty" {
  expect not megs_view(:counter, lighting: :off).suggests([], :cat, :not_at(:floor))
  expect megs_view(:floor, lighting: :off).suggests([], :cat, :not_at(:mat))
  expect megs_view(:stove, lighting: :off).suggests([], :cat, :at(:basket))
}
