import test_tabs { css, open_tab }
import ./driving { figures, open_paused }

with test_tabs

test "the keys step, start over, undo and pick a tool" {
  tab = open_paused("Toothpick")
  for key in ["n", "n", "n"] { tab.press(key) }
  expect figures(tab)[0] == "4"
  for key in ["r", "p"] { tab.press(key) }
  expect figures(tab)[0] == "1" and tab.is_visible("Play")
  for key in ["ctrl+z", "w"] { tab.press(key) }
  expect figures(tab)[0] == "4" and tab.is_visible("Drag to build a wall.")
  tab.press("e")
  expect tab.attribute("Erase", "aria-pressed") == "true"
}

test "F makes the camera follow again, and so does 0 on the figure" {
  tab = open_paused("Toothpick")
  for key in ["f", "0"] {
    tab.press_in(css("canvas"), "left")
    expect tab.is_enabled("Show the whole figure")
    tab.press(key)
    expect tab.is_disabled("Show the whole figure")
  }
}

test "a question mark opens the help" {
  tab = open_paused("Toothpick")
  tab.press("?")
  expect tab.texts(css("dialog h2")) == ["How it works"]
}

test "the help lists the keys" {
  tab = open_tab("/")
  tab.click("How it works")
  expect tab.has_text(css("dialog"), "Play or pause")
  expect tab.has_text(css("dialog"), "Going back leaves later seeds in their own generations")
  expect tab.has_text(css("dialog"), "Keep puts the experiment in a notebook")
  expect tab.has_text(css("dialog"), "Erase takes away the whole of the wall")
  expect tab.has_text(css("dialog"), "one that comes later isn't named")
  expect tab.is_focused(css("dialog h2"))
  tab.click("Close")
  expect tab.count(css("dialog")) == 0
}

test "no run of clicks and keys makes the page panic" {
  set_time_limit(3m)
  tab = open_tab("/")
  tab.set_frame_rate(4)
  tab.run_random_steps(150)
}
