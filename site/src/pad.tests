import test_tabs { BrowserTab, css }
import ./driving { drag_over, figures, lay, open_paused, sticks_on_pad }

with test_tabs

fn click_pad(tab: BrowserTab, x: F64, y: F64) { drag_over(tab, ".pad svg", [(x, y)]) }

// A change starts the figure growing, so this pauses it again.
fn laid_after(tab: BrowserTab, generations: Int) -> Text {
  tab.click("Pause")
  lay(tab, generations - 1)
  figures(tab)[1]
}

test "a click turns the toothpick into a T, and another stops an end from sprouting" {
  tab = open_paused("Toothpick")
  click_pad(tab, 0.0, -0.5)
  expect laid_after(tab, 4) == "18" and tab.is_visible("A figure of your own.")

  click_pad(tab, 0.0, -1.0)
  expect tab.attribute("Sprout at 1, 0", "aria-checked") == "false"
  expect laid_after(tab, 2) == "3"
}

test "a drag draws a hook on the cleared pad" {
  tab = open_paused("Snowflake")
  tab.click("Squares")
  tab.click("Clear")
  expect tab.is_visible("No end is free. Plant a seed, or change the piece.")

  drag_over(tab, ".pad svg", [(0.0, 0.0), (0.0, -1.0), (0.0, -2.0), (1.0, -2.0)])
  expect sticks_on_pad(tab) == 3
  expect tab.attribute("Sprout at 2, 1", "aria-checked") == "true"
  expect laid_after(tab, 3) == "5"
}

test "the keyboard can draw too, and Undo brings back the scene" {
  tab = open_paused("Toothpick")
  tab.press_in("Stick from 0, 0 to 1, 0", "space")
  expect laid_after(tab, 2) == "4"
  tab.click("Undo")
  expect tab.attribute("Toothpick", "aria-pressed") == "true" and tab.count(css(".end")) == 2
}

test "a right click leaves the piece alone" {
  tab = open_paused("Toothpick")
  tab.point_at(css(".pad svg"), 0.5, 0.0)
  tab.right_click(css(".pad svg"))
  expect sticks_on_pad(tab) == 2
}

test "no stick is drawn between two fingers" {
  set_time_limit(3m)
  tab = open_paused("Toothpick")
  tab.finger_down(css(".pad svg"), 1.0, 0.0, finger: 1)
  tab.finger_down(css(".pad svg"), 1.0, -1.0, finger: 2)
  tab.finger_move(css(".pad svg"), 1.1, 0.1, finger: 1)
  for finger in [1, 2] { tab.finger_up(finger: finger) }
  expect sticks_on_pad(tab) == 2
}

test "one finger draws the same stick, wherever a second one taps meanwhile" {
  set_time_limit(5m)
  tab = open_paused("Toothpick")
  tab.finger_down(css(".pad svg"), 0.0, 0.0, finger: 1)

  // These are a stick, a loose end, a slot, a dot and a bare place.
  for (x, y) in [(0.5, 0.0), (1.0, 0.0), (1.5, 0.0), (1.0, 1.0), (1.5, 1.5)] {
    tab.finger_down(css(".pad svg"), x, y, finger: 2)
    tab.finger_up(finger: 2)
    expect tab.attribute("Toothpick", "aria-pressed") == "true"
  }

  tab.finger_move(css(".pad svg"), 0.0, -1.0, finger: 1)
  tab.finger_up(finger: 1)
  expect laid_after(tab, 4) == "18"
}

test "a quick drag draws the stick to a dot that it passed between two moves" {
  tab = open_paused("Toothpick")
  tab.click("Clear")
  drag_over(tab, ".pad svg", [(0.0, 0.0), (0.0, -0.65), (0.0, -1.35), (0.0, -2.0), (1.0, -2.0)])
  expect sticks_on_pad(tab) == 3
}

test "a straight drag draws the same three sticks in any direction and at any speed" {
  set_time_limit(5m)
  (tab, lattice) = (open_paused("Toothpick"), each(Lattice.all))
  tab.click(lattice.label)
  for turn in 0..lattice.ways {
    tip = lattice.rotate(Point { x: 3, y: 0 }, turn)
    at = plane.position(lattice, tip)
    for moves in [1, 2, 4] {
      tab.click("Clear")
      places = List.filled_by(moves + 1, k => at * (F32(k) / F32(moves)))
      drag_over(tab, ".pad svg", places.map(place => (F64(place.x), F64(place.y))))
      expect sticks_on_pad(tab) == 3
      expect tab.attribute("Sprout at {tip.x}, {tip.y}", "aria-checked") == "true"
    }
  }
}

test "a thirteenth stick is refused, and changes nothing" {
  tab = open_paused("Toothpick")
  tab.click("Clear")
  for tip in [(0.0, -3.0), (3.0, 0.0), (0.0, 3.0), (-3.0, 0.0)] {
    drag_over(tab, ".pad svg", [(0.0, 0.0), tip])
  }

  expect laid_after(tab, 3) == "9" and figures(tab)[3] == "4-fold, 4 mirrors"
  before = figures(tab)
  click_pad(tab, 0.5, -1.0)
  expect tab.is_visible("A piece can have up to 12 sticks.")
  expect figures(tab) == before and tab.is_visible("Play")
  expect sticks_on_pad(tab) == 12

  tab.click("Undo")
  expect sticks_on_pad(tab) == 11
}

// A half turn takes every stick to a stick from generation 4 on.
test "a symmetry that comes after generation 1 isn't named, and isn't said to have broken" {
  tab = open_paused("Toothpick")
  for button in ["Triangles", "Clear"] { tab.click(button) }
  drag_over(tab, ".pad svg", [(0.0, 0.0), (0.0, -1.0), (0.866, -1.5)])
  drag_over(tab, ".pad svg", [(0.0, 0.0), (-1.732, 1.0)])
  expect laid_after(tab, 20) == "494" and figures(tab)[3] == "None"
  expect tab.count(css(".broken, .bars .break")) == 0
}
