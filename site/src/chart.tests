expect bars([1, 2, 4, 8], 1, 2) == "M1 0v-2h.8v2zM2 0v-4h.8v4z"
expect bars([], 0, 0) == ""

test "a long history keeps its tallest surge" {
  var births = List.filled(5000, Size(1))
  births[4321] = 77
  path = bars(births, 0, 5000)
  expect path.contains("M4320 0v-77h5v77z") and path.split('M').list().size == 1001
}

test "the pointer finds the bar that it's over" {
  expect generation_at(0.0, 10) == 1 and generation_at(9.9 / 32.0, 10) == 10
  expect generation_at(10.1 / 32.0, 10) is none and generation_at(-0.1, 10) is none
  expect generation_at(0.999, 100) == 100
}
