// Plays one beat of an ordinary evening, on which the cat naps from beat 14 to 29.
fn play(beat: Beat, moves: [(Egg, Place, Deed)], occasion: Occasion = :real_night) -> Scene {
  var scene = Scene {
    ..Scene.opening(:breakout, :ordinary),
    beat: beat - 1,
    cat: cat_place(:ordinary, beat - 1),
  }

  var deeds = [Deed.idle; crew_size]
  for (egg, place, deed) in moves {
    scene.figures[Int(egg)].place = place
    deeds[Int(egg)] = deed
  }

  scene.advance(deeds, :breakout, :ordinary, occasion)
}

const meg_goes_down: (Egg, Place, Deed) = (:meg, :counter, :roll(:floor))
const dippy_holds_towel: (Egg, Place, Deed) = (:dippy, :counter, :hold(:towel))
const scotch_goes_down: (Egg, Place, Deed) = (:scotch, :counter, :roll(:floor))

test "the towel has to be held, and takes one egg at a time" {
  expect play(20, [meg_goes_down, dippy_holds_towel]).figure(:meg)
    == Figure { place: :floor, deed: :roll(:floor) }
  expect play(20, [meg_goes_down]).figure(:meg).fate == :lost(:fell, 20)

  crowded = play(20, [meg_goes_down, scotch_goes_down, dippy_holds_towel])
  expect crowded.figure(:meg).fate == :lost(:collided, 20) and crowded.is_in_play(:scotch)
}

test "Scotch needs no towel" { expect play(20, [scotch_goes_down]).is_in_play(:scotch) }

test "a rehearsal only benches an egg, which is gone from the next beat on" {
  scene = play(20, [meg_goes_down], :rehearsal)
  expect scene.figure(:meg).fate == :benched(:fell, 20) and scene.is_present(:meg)

  later = scene.advance([Deed.signal(:hum); crew_size], :breakout, :ordinary, :rehearsal)
  expect not later.is_present(:meg) and later.figure(:meg).deed == :idle
}

test "the flap lets eggs through only while it's held, from either side" {
  leaves: (Egg, Place, Deed) = (:meg, :mat, :roll(:garden))
  expect play(20, [leaves]).figure(:meg).place == :mat
  expect play(20, [leaves, (:dippy, each(Place.mat, Place.garden), :hold(:flap))]).is_free(:meg)
}

test "the cat catches an egg that it reaches or meets head on" {
  // On beat 9, the cat goes from the floor to the mat.
  expect play(9, [(:meg, :mat, :idle)]).fresh_mishap(:meg) == :caught
  expect play(9, [(:meg, :mat, :roll(:floor))]).fresh_mishap(:meg) == :caught
  expect play(9, [scotch_goes_down]).is_in_play(:scotch)
  expect play(8, [scotch_goes_down]).fresh_mishap(:scotch) == :caught
}
