import ./plans { rehearse }

// On beat 5, Meg and Dippy whistle along with the kettle, and Pickle hums.
fn chorus() -> List<Sound> {
  drill = rehearse("Meg and Dippy: after beat 4, whistle\nPickle: after beat 4, hum")
  made_in(drill.frames[5].scene)
}

test "a scene's sounds are the eggs' in turn, and then the kitchen's" {
  expect chorus().map(sound => "{sound.maker.title(sound.signal)} {sound.place.phrase()}") == [
    "Meg in the carton",
    "Pickle in the carton",
    "Dippy in the carton",
    "the kettle on the stove",
  ]
}

test "a sound fits a cue only if it's of that kind, and from a maker that the cue allows" {
  (cue, makers): (Cue, List<Maker>) = each(
    (:about(:egg(:dippy), :signals(:whistle)), [:egg(:dippy)]),
    (:about(:egg(:meg), :signals(:whistle)), [:egg(:meg)]),
    (:about(:egg(:pickle), :signals(:whistle)), []),
    (:about(:anybody, :signals(:whistle)), [:egg(:dippy)]),
    (:hears(:whistle), [:egg(:dippy), :mimic]),
    (:noise(:whistle), [:mimic]),
    (:noise(:hum), []),
    (:about(:anybody, :here), []),
  )

  expect chorus().filter(sound => sound.fits(cue, :meg)).map(sound => sound.maker) == makers
}
