// The shapes of the skyline, as SVG paths. One unit across is a generation, and one unit up from 0
// is a piece.
import ./skyline { Repeat }

// Beyond this many bars, each one stands for several generations.
const most_bars = 1200

// Bars only have gaps between them while there's room for those to show.
const most_separate_bars = 160

// How many generations the chart has room for.
pub fn span(generations: Size) -> Size { max(generations, 32) }

// The bars for `count` generations, from this position.
pub fn bars(births: [Size], from: Size, count: Size) -> Text {
  group = span(births.size).ceil_div(most_bars)
  var path = "", left = from
  for counts in births[from..from + count].chunks(group) {
    height = counts.max() else 0
    width = if births.size <= most_separate_bars { ".8" } else { "{counts.size}" }
    path.add("M{left} 0v-{height}h{width}v{height}z")
    left += counts.size
  }

  path
}

// A line under each of a repeat's two stretches, and a swag that hangs between their middles. It's
// for a strip that's 10 units deep.
pub fn swag(repeat: Repeat) -> Text {
  half = F64(repeat.length) / 2.0
  (left, right) = (F64(repeat.source) + half, F64(repeat.start) + half)
  lines = "M{repeat.source} 1h{repeat.length}M{repeat.start} 1h{repeat.length}"
  "{lines}M{left} 1C{left} 11 {right} 11 {right} 1"
}

// The generation whose bar is this share of the way across, if it has been laid.
pub fn generation_at(share: F64, generations: Size) -> Size? {
  generation = (share * F64(span(generations))).floor().to_int_clamped(-1, generations) + 1
  if 1 <= generation <= generations { generation } else { none }
}
