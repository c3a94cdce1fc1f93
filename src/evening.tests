test "the cat walks a place at a time, and stays on the ground indoors" {
  evening = each(Evening.all)
  for beat in 1..=last_beat {
    place = cat_place(evening, beat)
    expect place.distance(cat_place(evening, beat - 1)) <= 1
    expect not place.is_high and place != :garden
  }
}

// Returns each of the cat's moves, as its beat and where it leads.
fn moves(place_on: fn(Beat) -> Place) -> List<(Int, Place)> {
  var found = List<(Int, Place)>()
  for beat in 1..=last_beat {
    if place_on(beat) != place_on(beat - 1) { found.push((beat, place_on(beat))) }
  }

  found
}

test "the early cat lies down as usual, and makes each move after that two beats sooner" {
  (evening, bedtime) = each((Evening.ordinary, 14), (Evening.chilly, 9), (Evening.restless, 21))
  usual = moves(beat => cat_place(evening, beat))
  expect early_cat_place(evening, 0) == cat_place(evening, 0)
  expect moves(beat => early_cat_place(evening, beat))
    == usual.map(((beat, place)) => (if beat > bedtime { beat - 2 } else { beat }, place))
}
