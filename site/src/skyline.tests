fn pointed_out(births: [Size]) -> List<Text> {
  var skyline = Skyline()
  for count in births { skyline.record(count) }
  skyline.repeats.map(
    repeat => "{repeat.echo_stretch().text()} {repeat.relation_text()} {repeat.source_stretch().text()}"
  )
}

test "the toothpicks start over after each power of two" {
  first: List<Size> = [1, 2, 4, 4, 4, 8, 12, 8, 4, 8, 12, 12, 16, 28, 32, 16]
  expect pointed_out(first + [4, 8, 12, 12, 16, 28, 32, 20, 16, 28]) == ["17–23 repeat 9–15"]
}

expect pointed_out([1, 5, 2, 7, 3, 15, 6, 21]) == ["5–8 are 3 × 1–4"]
expect pointed_out([]).is_empty()

test "a near miss, a short stretch and a stretch that's scaled down are all passed over" {
  expect pointed_out([1, 5, 2, 7, 3, 15, 6, 22]).is_empty()
  expect pointed_out([1, 5, 2, 9, 1, 5, 2, 8]).is_empty()
  expect pointed_out([3, 15, 6, 21, 1, 5, 2, 7]).is_empty()
}

test "a repeat that begins inside another is pointed out from where that one ends" {
  counts: List<Size> = [1, 2, 3, 4, 50, 4, 5, 6, 7, 8, 60, 1, 2, 3, 4, 5, 6, 7, 8]
  expect pointed_out(counts) == ["12–15 repeat 1–4", "16–19 repeat 7–10"]
}

type Count = Size where 1 <= it <= 9

// The proof says that nothing false is pointed out. This says that something true is.
test "a scaled copy of any stretch is noticed" (
  stretch: [Count; 5],
  gap: List<Count>,
  factor: Count,
) {
  var skyline = Skyline()
  for count in stretch { skyline.record(count) }
  for count in gap { skyline.record(count) }
  skyline.record(1009)
  for count in stretch { skyline.record(count * factor) }
  last = skyline.repeats.last() else panic("no repeat was found")
  expect last.end() == skyline.births.size and last.length == 5
  for i in 1..skyline.repeats.size {
    expect skyline.repeats[i - 1].end() <= skyline.repeats[i].start
  }
}

// Tries every length, source and factor for the stretch that ends with the latest count.
fn slow_longest(births: [Size]) -> Repeat? {
  for length in reverse 4..=births.size / 2 {
    start = births.size - length
    for source in 0..=start - length {
      for factor in 1..=births[start] {
        if births[source..source + length].map(count => Size(count * factor)) == births[start..] {
          return Repeat { source, start, length, factor }
        }
      }
    }
  }

  none
}

type Few = Size where 1 <= it <= 4

// The first `period` counts of the tune, scaled up and played a few times.
data Verse { period: Few, factor: Few, times: Few }

test "the longest repeat is pointed out, less any part that an earlier one has" (
  tune: [Few; 4],
  verses: [Verse; 5],
) {
  var skyline = Skyline(), expected = List<Repeat>()
  for verse in verses {
    for beat in 0..verse.period * verse.times {
      skyline.record(tune[beat % verse.period] * verse.factor)
      if slow_longest(skyline.births) is some(found) {
        expected.retain(repeat => repeat.start < found.start)
        start = max(found.start, expected.last()?.end() else 0)
        (source, length) = (found.source + start - found.start, skyline.births.size - start)
        if length >= 4 {
          expected.push(Repeat { source, start, length, factor: found.factor })
        }
      }

      expect skyline.repeats == expected
    }
  }
}

test "a repeat is found 2,048 generations after its source, and no later" {
  for (distance, found) in [(2048, true), (2049, false)] {
    tune: List<Size> = [1, 5, 2, 7]
    filler = List.filled_by(distance - 4, i => Size(100 + i))
    expect pointed_out(tune + filler + tune).has("{distance + 1}–{distance + 4} repeat 1–4")
      == found
  }
}

// The time limit is what's being tested.
test "no rhythm makes the search slow, whatever its period and whenever it sets in" {
  set_time_limit(30s)
  for period in 1..=4 {
    for onset in [0, 1, 10, 100, 500, 1000] {
      var skyline = Skyline()
      for at in 0..onset { skyline.record(5000 + at) }
      for at in 0..4200 { skyline.record(1 + at % period) }
      expect skyline.repeats.any(repeat => repeat.length > 1000)
    }
  }
}
