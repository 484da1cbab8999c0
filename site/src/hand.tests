import test_tabs { BrowserTab, css, open_tab, wait }
import ./driving { click_at, drag_over, figures, lay, open_paused }

with test_tabs

test "a click plants a rival, which breaks the symmetry, and Undo takes it away" {
  tab = open_paused("Toothpick")
  lay(tab, 3)
  wait(3s)
  click_at(tab, 30.0, 200.0)
  lay(tab, 1)
  expect figures(tab) == ["5", "16", "99,984", "None"] and tab.is_visible("Broke in generation 5")
  expect tab.attribute(css(".bars .break"), "d") == "M4 0v-8"

  tab.click("Undo")
  lay(tab, 1)
  expect figures(tab) == ["5", "15", "99,985", "2-fold, 2 mirrors"]
}

test "a click on the first seed is refused" {
  tab = open_paused("Toothpick")
  click_at(tab, 400.0, 300.0)
  expect tab.is_visible("There's no room for a seed there.")
}

test "a drag moves the table and plants nothing" {
  tab = open_paused("Toothpick")
  expect tab.is_disabled("Show the whole figure")
  drag_over(tab, "canvas", [(30.0, 200.0), (90.0, 240.0)])
  lay(tab, 1)
  expect figures(tab)[1] == "3" and not tab.is_disabled("Show the whole figure")
}

test "a wall across the figure takes it back, and the whole wall is undone at once" {
  tab = open_paused("Toothpick")
  lay(tab, 15)
  wait(5s)
  tab.click("Wall")
  drag_over(tab, "canvas", [(500.0, 100.0), (500.0, 250.0), (500.0, 500.0)])
  expect tab.is_visible("Back to generation 7, before the figure reached your wall.")
  lay(tab, 1)
  expect figures(tab) == ["8", "39", "99,961", "1 mirror"]

  tab.click("Undo")
  expect figures(tab) == ["16", "171", "99,829", "2-fold, 2 mirrors"]
}

test "a wall that's still being drawn is finished before the figure is replaced" {
  tab = open_paused("Toothpick")
  lay(tab, 15)
  wait(5s)
  tab.click("Wall")
  tab.point_at(css("canvas"), 500.0, 100.0)
  tab.pointer_down()
  tab.point_at(css("canvas"), 500.0, 500.0)
  for key in ["r", "p"] { tab.press(key) }
  tab.pointer_up()

  // Undo mustn't bring back generation 16, with its lace through the wall.
  tab.click("Undo")
  expect figures(tab)[..2] == ["7", "35"]
  tab.click("Undo")
  expect figures(tab)[..2] == ["16", "171"]
}

test "what's drawn after an Undo in the middle of a wall can be undone by itself" {
  tab = open_paused("Toothpick")
  lay(tab, 15)
  wait(5s)
  tab.click("Wall")
  tab.point_at(css("canvas"), 500.0, 100.0)
  tab.pointer_down()
  tab.point_at(css("canvas"), 500.0, 150.0)
  tab.press("ctrl+z")
  tab.point_at(css("canvas"), 500.0, 500.0)
  tab.pointer_up()
  expect figures(tab)[0] == "7"

  tab.click("Undo")
  expect figures(tab)[..2] == ["16", "171"]
}

test "the finger that's left at the end of a pinch builds no wall" {
  set_time_limit(3m)
  tab = open_paused("Toothpick")
  lay(tab, 15)
  wait(5s)
  tab.click("Wall")
  tab.finger_down(css("canvas"), 300.0, 300.0, finger: 1)
  tab.finger_down(css("canvas"), 480.0, 400.0, finger: 2)
  tab.finger_move(css("canvas"), 500.0, 400.0, finger: 2)
  tab.finger_up(finger: 1)
  tab.finger_move(css("canvas"), 502.0, 400.0, finger: 2)
  tab.finger_up(finger: 2)
  expect figures(tab)[..2] == ["16", "171"]
}

// Any seed or wall would leave a step to undo, and the eraser would say that it had missed.
test "a touch of two fingers only moves the table, with any tool and however it ends" {
  set_time_limit(5m)
  tab = open_tab("/")
  tab.set_frame_rate(4)
  tab.click("Pause")
  chosen = each(Tool.all)
  tab.click(chosen.label)
  for (first, last, slips) in [(1, 2, false), (2, 1, false), (1, 2, true), (2, 1, true)] {
    for finger in [1, 2] {
      tab.finger_down(css("canvas"), 300.0 * F64(finger), 500.0, finger: finger)
    }

    tab.finger_up(finger: first)
    if slips {
      tab.finger_move(css("canvas"), 300.0 * F64(last), 480.0, finger: last)
    }

    tab.finger_up(finger: last)
    expect tab.is_disabled("Undo") and tab.is_enabled("Show the whole figure") == slips
  }

  // The next touch has the tool again.
  tab.finger_down(css("canvas"), 700.0, 500.0)
  if tab.attribute("Wall", "aria-pressed") == "true" {
    tab.finger_move(css("canvas"), 700.0, 400.0)
  }

  expect not tab.is_visible("There's no wall there.")
  tab.finger_up()
  expect if chosen == :erase {
    tab.is_visible("There's no wall there.")
  } else {
    tab.is_enabled("Undo")
  }
}

test "the keyboard can plant a rival" {
  tab = open_paused("Toothpick")
  for key in ["right", "right", "right", "right", "enter", "n"] { tab.press_in(css("canvas"), key) }
  expect figures(tab)[..2] == ["2", "4"]
}

// Each press of an arrow moves the view by a tenth of its size.
fn press_arrows(tab: BrowserTab, across: Int, down: Int) {
  for _ in 0..across.abs() {
    tab.press_in(css("canvas"), if across > 0 { "right" } else { "left" })
  }

  for _ in 0..down.abs() {
    tab.press_in(css("canvas"), if down > 0 { "down" } else { "up" })
  }
}

// What the page says now, after some more growth, and after an Undo.
fn outcome(tab: BrowserTab) -> List<Text> {
  var seen = figures(tab)
  lay(tab, 10)
  seen += figures(tab)
  tab.click("Undo")
  seen + figures(tab)
}

test "each tool does the same by the keys as by the pointer" {
  set_time_limit(5m)
  (chosen, (x, y)) = (each(Tool.all), each((1, -2), (-2, 1), (4, 3)))
  tab = open_paused("Toothpick")
  lay(tab, 15)
  wait(8s)
  if chosen == :erase {
    // The eraser needs a wall, and the camera has to stay where it is while that's drawn.
    press_arrows(tab, 1, 0)
    press_arrows(tab, -1, 0)
    tab.click("Wall")
    click_at(tab, F64(400 + x * 80), F64(300 + y * 60))
  }

  before = figures(tab)
  tab.click(chosen.label)
  stops: List<(Int, Int)> = match chosen {
    :seed | :erase => [(x, y)]
    :wall => [(x, y), (x - 1, y - 2)]
  }

  drag_over(tab, "canvas", stops.map(stop => (F64(400 + stop.0 * 80), F64(300 + stop.1 * 60))))
  by_pointer = outcome(tab)

  var middle = (0, 0)
  for stop in stops {
    press_arrows(tab, stop.0 - middle.0, stop.1 - middle.1)
    tab.press("enter")
    middle = stop
  }

  expect outcome(tab) == by_pointer and figures(tab) == before
  expect chosen == :erase or before[..2] == ["16", "171"]
}

test "a wall that Enter began is heeded when the person turns to something else" {
  tab = open_paused("Toothpick")
  lay(tab, 15)
  wait(5s)
  tab.press("w")
  press_arrows(tab, 1, 1)
  tab.key_down("enter")
  tab.key_repeat("enter")
  tab.key_up("enter")
  expect figures(tab)[0] == "16" and tab.is_visible("Arrows move, and Enter ends the wall.")

  tab.press(each("s", "tab"))
  expect tab.has_text(css(".toasts"), "before the figure reached your wall")
}
