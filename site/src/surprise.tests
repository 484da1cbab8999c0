test "a surprise is made up and not the fallback, and the pad can show it" {
  found = plan(each(0..20))
  expect found != scenes.Scene.hook.plan() and fits_pad(found.piece) and is_lively(found)
}

test "a figure that dies, a thin one and a solid one are all passed over" {
  expect not is_lively(scenes.alone(Piece.of_walks(:square, each("001", "0", "10 3"))))
}
