import ./samples { numbers_in }

expect path([1, 2, 4, 8], Stretch { first: 2, last: 3 }) == "M1 0v-2h.8v2zM2 0v-4h.8v4z"
expect path([], Stretch { first: 1, last: 0 }) == ""

test "a long history keeps its tallest surge" {
  var births = List.filled(5000, Size(1))
  births[4321] = 77
  drawn = path(births, Stretch { first: 1, last: 5000 })
  expect drawn.contains("M4320 0v-77h5v77z") and drawn.split('M').list().size == 1001
}

// These lengths are on both sides of those at which the bars lose their gaps, and are grouped.
test "a stretch's bars cover just its generations, however long the history" (
  counts: [u8; 7],
  from: u16,
  length: u8,
) {
  size = each(1, 160, 161, 1200, 1201, 3700)
  births = List.filled_by(size, i => Size(Int(counts[i % 7]) + i % 11 + 1))
  first = Int(from) % size + 1
  last = min(first + length, size)
  var next = first
  for bar in numbers_in(path(births, Stretch { first, last })).chunks(5) {
    [left, 0, up, across, down] = bar else panic("a bar has five numbers")
    width = if size <= 160 { 1 } else { across }
    expect left == next - 1 and up == down and births[left..left + width].max() == up
    next += width
  }

  expect next == last + 1
}

test "the pointer finds the bar that it's over" {
  expect generation_at(0.0, 10) == 1 and generation_at(9.9 / 32.0, 10) == 10
  expect generation_at(10.1 / 32.0, 10) is none and generation_at(-0.1, 10) is none
  expect generation_at(0.999, 100) == 100
}

expect outline([1, 2, 4], 40) == "M0 0V-1H1V-2H2V-4H3"

test "the bars and a compared line are grouped alike, whichever is the longer" {
  (short, long) = (List.filled_by(100, i => Size(i + 1)), List.filled_by(5000, i => Size(i + 1)))
  expect path(short, Stretch { first: 1, last: 100 }, 5000)
    .starts_with("M0 0v-5h5v5zM5 0v-10h5v10z")
  expect outline(long, 100).starts_with("M0 0V-5H5V-10H10")
    and outline(long, 100).ends_with("H5000")
  expect outline(short, 5000).starts_with("M0 0V-5H5V-10H10")
    and outline(short, 5000).ends_with("H100")
  expect generation_at(0.01, 100, 5000) == 51 and generation_at(0.03, 100, 5000) is none
}
