import test_tabs { css, open_tab, wait }
import ./driving { chosen_scene, figures, open_hurried }

with test_tabs

test "left alone, the page goes on to the next figure once the box runs short" {
  set_time_limit(2m)
  tab = open_hurried()
  wait(12s)
  expect chosen_scene(tab) == "Toothpick"
  wait(8s)
  expect chosen_scene(tab) == "Snowflake"
}

test "the tour goes on from the last figure to the first, and stays on" {
  set_time_limit(2m)
  tab = open_hurried()
  for target in ["Doily", "Tour them all"] { tab.click(target) }
  wait(12s)
  expect chosen_scene(tab) == "Doily" and figures(tab)[0] == "496"
  wait(8s)
  expect chosen_scene(tab) == "Toothpick"
  expect tab.is_checked("Tour them all")
}

test "the tour never takes away a figure that someone has made" {
  tab = open_tab("/")
  tab.set_frame_rate(4)
  expect tab.is_checked("Tour them all")
  tab.click("Clear")
  wait(30s)
  expect tab.is_visible("A figure of your own.") and not tab.is_checked("Tour them all")
}

test "a surprise is a new figure that grows" {
  tab = open_tab("/")
  tab.set_frame_rate(4)
  tab.click("Surprise me")
  wait(10s)
  expect tab.is_visible("A figure of your own.") and tab.texts(css("#generation")) == ["26"]
}

test "the tour leaves a figure that has been refilled, or brought back by Undo" {
  set_time_limit(2m)
  (button, after) = each(("Add 50,000", 10s), ("Undo", 20s))
  tab = open_hurried()
  wait(after)
  tab.click(button)
  wait(14s)
  expect chosen_scene(tab) == "Toothpick"
}

test "Undo after a refill keeps the piece that was drawn before it" {
  set_time_limit(2m)
  tab = open_hurried()
  tab.press_in("Stick from 0, 0 to 1, 0", "space")
  wait(10s)
  before = figures(tab)
  for button in ["Add 50,000", "Undo"] { tab.click(button) }
  expect tab.is_visible("A figure of your own.") and figures(tab) == before
}
