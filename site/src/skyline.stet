// The births of each generation, and the stretches of them that repeat or scale up earlier ones.

// Anything shorter is too often a coincidence.
pub const shortest_repeat = 4

// A search goes back this many generations, so that a thin figure doesn't slow down with age.
const memory = 2048

// The `length` counts from position `start` are those from `source`, each times `factor`.
// Position 0 is generation 1.
pub data Repeat { source: Size, start: Size, length: Size, factor: Size }

pub fn Repeat.end(self) -> Int { @start + @length }

pub spec fn is_exact(repeat: Repeat, births: [Size]) -> Bool {
  repeat.factor >= 1
    and repeat.source + repeat.length <= repeat.start
    and repeat.start + repeat.length <= births.size
    and every at in repeat.start..repeat.start + repeat.length {
      births[at] == repeat.factor * births[at - repeat.start + repeat.source]
    }
}

pub type Skyline { pub readonly births: List<Size> = [], pub readonly repeats: List<Repeat> = [] }
  // Every repeat that's pointed out matches the recorded counts exactly.
  claim every repeat in @repeats {
    is_exact(repeat, @births) and repeat.length >= shortest_repeat
  }

pub fn Skyline.new() -> Skyline { Skyline {} }

// Adds a generation, and points out the longest repeat that ends with it.
pub fn Skyline.record(edit self, count: Size) {
  claim @births == old @births + [count]

  @births.push(count)
  found = longest_repeat(@births) else return

  // It takes the place of those that lie inside it, and leaves an earlier one its own generations.
  @repeats.retain(repeat => repeat.start < found.start)
  overlap = max((@repeats.last()?.end() else 0) - found.start, 0)
  if found.length - overlap >= shortest_repeat { @repeats.push(found.skip(@births, overlap)) }
}

fn Repeat.skip(self, births: [Size], count: Size) -> Repeat {
  require count <= @length
  claim if is_exact(self, births) { is_exact(result, births) }
  claim result.length == @length - count

  Repeat { ..self, source: @source + count, start: @start + count, length: @length - count }
}

// Of those that are equally long, this finds the one with the earliest source.
fn longest_repeat(births: [Size]) -> Repeat? {
  claim if result is some(repeat) { is_exact(repeat, births) }

  var best: Repeat? = none
  for source_end in max(births.size - memory, 1)..births.size {
    to_beat = best?.length else shortest_repeat - 1
    if min(source_end, births.size - source_end) <= to_beat { continue }
    repeat = repeat_of(births, source_end) else continue
    if repeat.length > to_beat { best = repeat }
  }

  best
}

// Compares the latest counts with those before `source_end`, going back for as long as they agree.
fn repeat_of(births: [Size], source_end: Size) -> Repeat? {
  require 0 < source_end < births.size
  claim if result is some(repeat) { is_exact(repeat, births) }

  (latest, earlier) = (births[births.size - 1], births[source_end - 1])
  if not (0 < earlier <= latest) { return none }
  factor = latest / earlier
  var source = source_end, start = births.size
  while source > 0
      and start > source_end
      and is_multiple(births[start - 1], births[source - 1], factor) {
    source -= 1
    start -= 1
  }

  Repeat { source, start, length: births.size - start, factor }
}

fn is_multiple(count: Size, earlier: Size, factor: Size) -> Bool {
  earlier.checked_mul(factor) == some(count)
}

// These three make a phrase, such as "9–16 are 2 × 1–8".
pub fn Repeat.echo_text(self) -> Text { "{@start + 1}–{@end()}" }

pub fn Repeat.relation_text(self) -> Text {
  if @factor == 1 { "repeat" } else { "are {@factor} ×" }
}

pub fn Repeat.source_text(self) -> Text { "{@source + 1}–{@source + @length}" }
