// These look at the picture that the GPU draws.
import test_tabs { BrowserTab, css, open_blank_tab, open_tab, wait }
import ./driving { click_at, drag_over, lay, pause_at_start }

with test_tabs

// A paused figure, on which the camera has settled. `scale` is in pixels to a stick, and `middle`
// is the middle of the canvas, where the first seed is.
data Still { tab: BrowserTab, middle: (F64, F64), scale: F64 }

// `height` is how many sticks there are from the highest root to the lowest.
fn still_of(scene: Str, generations: Int, height: F64) -> Still {
  tab = open_blank_tab()
  tab.add_gpu()
  tab.resize(1000, 700)
  tab.visit("/")
  tab.set_gpu_drawing(false)
  tab.set_frame_rate(5)
  pause_at_start(tab, scene)
  lay(tab, generations - 1)
  wait(4s)
  box = tab.bounding_box(css("canvas"))
  Still {
    tab,
    middle: (box.width / 2.0, box.height / 2.0),
    scale: box.height / (height * 1.14 + 7.0),
  }
}

// The GPU is drawn in software, so it only draws while a test is looking.
fn Still.draw(self) {
  @tab.set_gpu_drawing(true)
  wait(400ms)
  @tab.set_gpu_drawing(false)
}

// The pixel that's this many sticks to the right of the first seed, and below it.
fn Still.pixel(self, x: F64, y: F64) -> (F64, F64) {
  (@middle.0 + x * @scale, @middle.1 + y * @scale)
}

fn Still.color(self, x: F64, y: F64) -> (Int, Int, Int) {
  at = @pixel(x, y)
  seen = @tab.color_at(css("canvas"), at.0, at.1)
  (seen.r, seen.g, seen.b)
}

type Hue = cloth | warm | blue | pale | dim

fn Still.hue(self, x: F64, y: F64) -> Hue {
  (red, green, blue) = @color(x, y)
  if max(red, green) < 65 and blue < 85 { return :cloth }
  if red > 120 and red > blue + 30 { return :warm }
  if blue > 150 and blue > red + 50 { return :blue }
  if min(red, min(green, blue)) > 110 { :pale } else { :dim }
}

// The brightest of a few pixels along a line from this place, which is enough to meet a dash.
fn Still.brightest(self, x: F64, y: F64, across: F64, down: F64) -> (Int, Int, Int) {
  colors = List.filled_by(
    4,
    k => @color(x + across * F64(k) * 3.0 / @scale, y + down * F64(k) * 3.0 / @scale),
  )
  colors.max_by(color => color.0 + color.1 + color.2) else panic("there are four")
}

test "three generations of toothpicks lie where they should, even after the GPU is lost" {
  set_time_limit(6m)
  still = still_of("Toothpick", 3, height: 2.0)
  for _ in 0..2 {
    still.draw()
    for (x, y) in [(0.4, 0.0), (-1.0, 0.4), (1.0, -0.4), (1.4, 1.0), (-0.6, -1.0)] {
      expect still.hue(x, y) is :warm | :pale
    }

    for (x, y) in [(0.4, 0.5), (1.5, 0.3), (1.0, 1.5), (2.7, 1.0)] {
      expect still.hue(x, y) == :cloth
    }

    // The end at (2, 1) is free, and glows. Two ends meet at (0, 1), and don't.
    expect still.hue(2.05, 1.06) == :pale and still.hue(0.05, 1.1) is :cloth | :dim

    // The lattice has a dot at each point.
    expect still.color(3.0, 2.0).2 > still.color(3.3, 2.3).2 + 25

    still.tab.lose_gpu(missing_for: 0s)
    wait(3s)
  }
}

test "a bird's foot is turned to each of six directions" {
  set_time_limit(6m)
  still = still_of("Snowflake", 1, height: 2.0)
  still.draw()
  for sixth in 0..6 {
    (x, y) = ((F64(sixth) * 1.0472).sin(), -(F64(sixth) * 1.0472).cos())
    expect still.hue(x * 1.4, y * 1.4) is :blue | :pale
      and still.hue(x * 0.5 + y * 0.15, y * 0.5 - x * 0.15) is :cloth | :dim
  }
}

test "a rival is ringed where it's planted, grows in its own color, and breaks the mirrors" {
  set_time_limit(6m)
  still = still_of("Toothpick", 3, height: 2.0)
  still.draw()
  kept = still.brightest(0.0, 3.2, across: 0.0, down: 1.0)
  expect kept.2 > still.color(0.3, 3.3).2 + 15 and kept.2 > kept.0

  // Moving the camera by hand stops it from following.
  still.tab.press_in(css("canvas"), "left")
  still.tab.press_in(css("canvas"), "right")
  click_at(still.tab, still.pixel(4.0, 3.0).0, still.pixel(4.0, 3.0).1)
  still.draw()
  expect still.hue(4.0, 3.0) == :blue and still.hue(4.0, 3.6) == :cloth

  lay(still.tab, 1)
  wait(1s)
  still.draw()
  expect still.hue(4.0, 3.6) == :blue
  lost = still.brightest(0.0, 3.2, across: 0.0, down: 1.0)
  expect lost.0 > lost.2 + 20
}

test "a lone mirror line runs along the figure's own axis" {
  set_time_limit(6m)
  still = still_of("Doily", 1, height: 0.0)
  still.draw()
  expect still.brightest(0.0, -2.6, across: 0.0, down: 1.0).2 > still.color(0.3, -2.5).2 + 15
}

test "pointing at a bar picks out just that generation in the figure" {
  set_time_limit(6m)
  still = still_of("Toothpick", 3, height: 2.0)
  still.tab.point_at(css(".bars"), 1.5, -1.0)
  still.draw()
  expect [still.hue(0.4, 0.0), still.hue(1.0, 0.4), still.hue(1.4, 1.0)] == [:dim, :warm, :dim]
}

test "a wall stands where it's drawn, until it's erased" {
  set_time_limit(6m)
  still = still_of("Toothpick", 3, height: 2.0)
  still.tab.click("Wall")
  drag_over(still.tab, "canvas", [still.pixel(4.0, -1.0), still.pixel(4.0, 3.0)])
  still.draw()
  expect still.hue(4.0, -0.5) == :pale and still.hue(4.3, 2.5) == :pale
  expect still.hue(-4.0, 2.5) == :cloth and still.hue(4.0, -2.5) == :cloth

  still.tab.click("Erase")
  click_at(still.tab, still.pixel(4.6, 2.0).0, still.pixel(4.6, 2.0).1)
  still.draw()
  expect still.hue(4.0, -0.5) == :cloth and still.hue(4.3, 2.5) == :cloth
  expect still.hue(0.4, 0.0) is :warm | :pale
}

// In 20 generations, the corner piece at (k, k) is laid in generation 2k + 1, and lies across.
test "a repeat's two stretches are picked out in the figure, and each look has its own colors" {
  set_time_limit(6m)
  still = still_of("Toothpick", 20, height: 18.0)
  still.tab.hover(css(".repeats button"))
  still.draw()
  expect [3.0, 4.0, 5.0, 6.0, 7.0, 8.0, 9.0].map(k => still.hue(k - 0.3, k))
    == [:dim, :blue, :blue, :dim, :dim, :warm, :warm]

  // Generation 15 is the greatest surge so far, and 17 is a stall.
  still.tab.click("Rhythm")
  still.draw()
  expect still.hue(6.7, 7.0) == :warm and still.hue(7.7, 8.0) == :blue

  still.tab.click("Grain")
  still.draw()
  expect still.color(6.7, 7.0).2 + 60 < still.color(6.7, -7.0).2
    or still.color(6.7, -7.0).2 + 60 < still.color(6.7, 7.0).2

  // A trunk on the diagonal is brighter than a twig of the same age.
  still.tab.click("Veins")
  still.draw()
  expect still.color(2.7, 3.0).1 > still.color(2.7, 1.0).1 + 20
}

test "a browser without WebGPU is told so" {
  expect open_tab("/").is_visible("The figure can't be drawn, because this browser has no WebGPU.")
}

test "a waiting seed's ring goes when a wall buries it" {
  set_time_limit(6m)
  still = still_of("Toothpick", 3, height: 2.0)
  for (tool, hue) in [("Seed", Hue.blue), ("Wall", Hue.pale)] {
    still.tab.click(tool)
    click_at(still.tab, still.pixel(4.0, 3.0).0, still.pixel(4.0, 3.0).1)
    still.draw()
    expect still.hue(4.0, 3.0) == hue
  }
}

// How many of 16 places round a seed's ring are lit. Dashes light every other one.
fn Still.lit_round(self, x: F64, y: F64) -> Int {
  List
    .filled_by(16, k => (F64(k) + 0.5) * 0.3927)
    .count(
      angle => [14.0, 15.0, 16.0].any(
        pixels => @color(x + angle.cos() * pixels / @scale, y + angle.sin() * pixels / @scale).2
          > 150
      )
    )
}

test "a seed that's still to come has a dashed and empty ring, until it's the next to be laid" {
  set_time_limit(6m)
  still = still_of("Toothpick", 3, height: 2.0)
  for key in ["left", "right"] { still.tab.press_in(css("canvas"), key) }
  click_at(still.tab, still.pixel(4.0, 3.0).0, still.pixel(4.0, 3.0).1)
  for key in ["left", "enter"] { still.tab.press_in(css(".bars"), key) }
  still.draw()
  expect still.lit_round(4.0, 3.0) == 8 and still.hue(4.0, 3.0) != :blue

  lay(still.tab, 1)
  still.draw()
  expect still.lit_round(4.0, 3.0) == 16 and still.hue(4.0, 3.0) == :blue
}

// The color in the middle, 7 seconds after the last picture, when the pulse is where it was then.
fn Still.green_a_pulse_later(self) -> Int {
  wait(6600ms)
  @draw()
  @color(0.0, 0.0).1
}

test "a piece dims when walls take its last free ends" {
  set_time_limit(6m)
  still = still_of("Toothpick", 1, height: 0.0)
  lit = still.green_a_pulse_later()
  still.tab.click("Wall")
  for x in [-1.0, 1.0] {
    click_at(still.tab, still.pixel(x, 0.0).0, still.pixel(x, 0.0).1)
  }

  expect still.green_a_pulse_later() < lit - 15
}

// Losing the GPU makes the page build its whole picture again from the world.
test "after each kind of step, the picture that's kept is the one that would be made afresh" {
  set_time_limit(6m)
  still = still_of("Toothpick", 1, height: 0.0)
  for key in ["left", "right"] { still.tab.press_in(css("canvas"), key) }
  steps: List<(Text, List<F64>)> = [
    ("w", [-1.0, 1.0]),
    ("ctrl+z", []),
    ("s", [4.0]),
    ("n", []),
    ("e", [-1.0]),
  ]
  for (key, clicks) in steps {
    still.tab.press(key)
    for x in clicks {
      click_at(still.tab, still.pixel(x, 0.0).0, still.pixel(x, 0.0).1)
    }

    kept = still.green_a_pulse_later()
    still.tab.lose_gpu(missing_for: 0s)
    expect (still.green_a_pulse_later() - kept).abs() <= 1
  }
}
