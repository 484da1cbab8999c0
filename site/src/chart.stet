// The shapes of the skyline, as SVG paths. One unit across is a generation, and one unit up from 0
// is a piece.
import ./skyline { Repeat, Stretch }

// Beyond this many bars, each one stands for several generations.
const most_bars = 1200

// Bars only have gaps between them while there's room for those to show.
const most_separate_bars = 160

// How many generations the chart has room for.
pub fn span(generations: Size) -> Size { max(generations, 32) }

// Generation 1 is from 0 to 1 across, so a bar has the generations after `left`, up to `right`.
data Bar { left: Int, right: Int, height: Size }

spec fn is_true_bar(bar: Bar, births: [Size]) -> Bool {
  0 <= bar.left < bar.right <= births.size
    and births[bar.left..bar.right].has(bar.height)
    and every count in births[bar.left..bar.right] { count <= bar.height }
}

// `beside` is how many generations another sequence on the same chart has.
fn bars(births: [Size], stretch: Stretch, beside: Size) -> List<Bar> {
  require 0 <= stretch.first - 1 <= stretch.last <= births.size

  // They stand side by side over just these generations, each as tall as its greatest count.
  claim (result.first()?.left else stretch.last) == stretch.first - 1
  claim (result.last()?.right else stretch.last) == stretch.last
  claim every i in 1..result.size { result[i].left == result[i - 1].right }
  claim every bar in result { is_true_bar(bar, births) }
  claim if births.size <= 1200 and beside <= 1200 {
    every bar in result { bar.right == bar.left + 1 }
  }

  group = span(max(births.size, beside)).ceil_div(most_bars)
  var found = List<Bar>(), left = stretch.first - 1
  while left < stretch.last {
    right = min(left + group, stretch.last)
    found.push(Bar { left, right, height: births[left..right].max() else 0 })
    left = right
  }

  found
}

pub fn path(births: [Size], stretch: Stretch, beside: Size = 0) -> Text {
  has_gaps = max(births.size, beside) <= most_separate_bars
  var text = ""
  for bar in bars(births, stretch, beside) {
    width = if has_gaps { ".8" } else { "{bar.right - bar.left}" }
    text.add("M{bar.left} 0v-{bar.height}h{width}v{bar.height}z")
  }

  text
}

// A line along the tops of the bars that these births would have.
pub fn outline(births: [Size], beside: Size) -> Text {
  var text = "M0 0"
  for bar in bars(births, Stretch { first: 1, last: births.size }, beside) {
    text.add("V-{bar.height}H{bar.right}")
  }

  text
}

// A line under each of a repeat's two stretches, and a swag that hangs between their middles. It's
// for a strip that's 10 units deep.
pub fn swag(repeat: Repeat) -> Text {
  half = F64(repeat.length) / 2.0
  (left, right) = (F64(repeat.source) + half, F64(repeat.start) + half)
  lines = "M{repeat.source} 1h{repeat.length}M{repeat.start} 1h{repeat.length}"
  "{lines}M{left} 1C{left} 11 {right} 11 {right} 1"
}

// The generation whose bar is this share of the way across, if it has been laid.
pub fn generation_at(share: F64, generations: Size, beside: Size = 0) -> Size? {
  claim if result is some(generation) { 1 <= generation <= generations }

  across = span(max(generations, beside))
  generation = (share * F64(across)).floor().to_int_clamped(-1, generations) + 1
  if 1 <= generation <= generations { generation } else { none }
}
