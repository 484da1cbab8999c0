// The births of each generation, and the stretches of them that repeat or scale up earlier ones.

// Anything shorter is too often a coincidence.
pub const shortest_repeat = 4

// A search goes back this many generations, so that a thin figure doesn't slow down with age.
const memory = 2048

// The `length` counts from position `start` are those from `source`, each times `factor`.
// Position 0 is generation 1.
pub data Repeat { source: Size, start: Size, length: Size, factor: Size }

pub fn Repeat.end(self) -> Int { @start + @length }

// Some generations in a row, numbered from 1 as they are on the page.
pub data Stretch { first: Int, last: Int }

pub fn Repeat.source_stretch(self) -> Stretch {
  Stretch { first: @source + 1, last: @source + @length }
}

pub fn Repeat.echo_stretch(self) -> Stretch { Stretch { first: @start + 1, last: @end() } }

pub spec fn is_exact(repeat: Repeat, births: [Size]) -> Bool {
  repeat.factor >= 1
    and repeat.source + repeat.length <= repeat.start
    and repeat.start + repeat.length <= births.size
    and every at in repeat.start..repeat.start + repeat.length {
      births[at] == repeat.factor * births[at - repeat.start + repeat.source]
    }
}

spec fn is_candidate(repeat: Repeat, births: [Size], end: Int) -> Bool {
  is_exact(repeat, births) and repeat.source < repeat.start and repeat.end() == end
}

// For each distance that a source can be at, nearest first, `candidates` has the longest repeat
// that ends with the latest generation. Most of them are empty.
pub type Skyline {
  pub readonly births: List<Size> = [],
  pub readonly repeats: List<Repeat> = [],
  candidates: List<Repeat> = [],
}
  // Every repeat that's pointed out matches the recorded counts exactly.
  claim every repeat in @repeats {
    is_exact(repeat, @births) and repeat.length >= shortest_repeat
  }
  // They're in order, and no two share a generation, so the page can know one by its start.
  claim every later in 0..@repeats.size {
    every earlier in 0..later {
      @repeats[earlier].start + @repeats[earlier].length <= @repeats[later].start
    }
  }
  claim every one in @candidates { is_candidate(one, @births, @births.size) }

pub fn Skyline.new() -> Skyline { Skyline {} }

// Adds a generation, and points out the longest repeat that ends with it. Going back records every
// generation again, so this looks at each candidate once and never searches afresh.
pub fn Skyline.record(edit self, count: Size) {
  claim @births == old @births + [count]

  @births.push(count)
  carry_on(edit @candidates, @births)
  found = longest_of(@candidates) else return

  // It takes the place of those that lie inside it, and leaves an earlier one its own generations.
  @repeats.retain(repeat => repeat.start < found.start)
  overlap = max((@repeats.last()?.end() else 0) - found.start, 0)
  if found.length - overlap >= shortest_repeat { @repeats.push(found.skip(@births, overlap)) }
}

fn Repeat.skip(self, births: [Size], count: Size) -> Repeat {
  require count <= @length
  claim if is_exact(self, births) { is_exact(result, births) }
  claim result.length == @length - count

  Repeat { ..self, source: @source + count, start: @start + count, length: @length - count }
}

// Takes in the last of the counts, and adds the distance that has just become possible.
fn carry_on(edit candidates: List<Repeat>, births: [Size]) {
  proved require not births.is_empty()
  proved require every one in candidates { is_candidate(one, births, births.size - 1) }
  claim every one in candidates { is_candidate(one, births, births.size) }

  for edit one in candidates { one = one.carried_on(births) }
  if candidates.size < memory {
    candidates.push(Repeat { source: 0, start: births.size, length: 0, factor: 1 })
  }
}

// The longest repeat at the same distance that ends one generation later.
fn Repeat.carried_on(self, births: [Size]) -> Repeat {
  require @end() < births.size
  claim if is_candidate(self, births, @end()) { is_candidate(result, births, @end() + 1) }

  (source, start) = (@source + @length, @end())
  (count, earlier) = (births[start], births[source])
  if is_multiple(count, earlier, @factor) {
    // Once the two stretches meet, they can only move along.
    if source < @start { return Repeat { ..self, length: @length + 1 } }
    return Repeat { ..self, source: @source + 1, start: @start + 1 }
  }

  if 0 < earlier <= count and is_multiple(count, earlier, count / earlier) {
    Repeat { source, start, length: 1, factor: count / earlier }
  } else {
    Repeat { source: source + 1, start: start + 1, length: 0, factor: 1 }
  }
}

// Of those that are equally long, this finds the one with the earliest source.
fn longest_of(candidates: [Repeat]) -> Repeat? {
  claim if result is some(repeat) { candidates.has(repeat) }

  var best: Repeat? = none
  for one in candidates {
    if one.length >= (best?.length else shortest_repeat) { best = one }
  }

  best
}

fn is_multiple(count: Size, earlier: Size, factor: Size) -> Bool {
  earlier.checked_mul(factor) == some(count)
}

// ## What the page says

pub fn Stretch.text(self) -> Text { "{@first}–{@last}" }

// This goes between the two stretches, as in "9–16 are 2 × 1–8".
pub fn Repeat.relation_text(self) -> Text {
  if @factor == 1 { "repeat" } else { "are {@factor} ×" }
}

spec fn read_stretch(text: Str) -> Stretch? {
  (first, some(last)) = text.cut_text("–") else return none
  Stretch { first: try first.to_int(), last: try last.to_int() }
}

spec fn read_factor(text: Str) -> Int? {
  if text == "repeat" { return 1 }
  (try (try text.strip_prefix("are ")).strip_suffix(" ×")).to_int()
}

// What someone would find who checked a button against the counts, where generation 1 is the first.
spec fn is_true(echo: Stretch, factor: Int, source: Stretch, births: [Size]) -> Bool {
  1 <= source.first <= source.last < echo.first <= echo.last <= births.size
    and echo.last - echo.first == source.last - source.first
    and every generation in echo.first..=echo.last {
      births[generation - 1] == factor * births[generation - echo.first + source.first - 1]
    }
}

proof fn reads_back(stretch: Stretch) { claim read_stretch(stretch.text()) == some(stretch) }

// The numbers on a repeat's button can be read back from its words, and are true of the counts.
pub proof fn words_are_true(skyline: Skyline, repeat: Repeat) {
  require skyline.repeats.has(repeat)
  claim read_stretch(repeat.echo_stretch().text()) == some(repeat.echo_stretch())
  claim read_factor(repeat.relation_text()) == some(repeat.factor)
  claim read_stretch(repeat.source_stretch().text()) == some(repeat.source_stretch())
  claim is_true(repeat.echo_stretch(), repeat.factor, repeat.source_stretch(), skyline.births)

  reads_back(repeat.echo_stretch())
  reads_back(repeat.source_stretch())  // It's written in the same way.
  prove is_exact(repeat, skyline.births)
}
