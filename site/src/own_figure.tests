// What's stored for a reload. opening.tests has what a link or an entry displaces.
import test_tabs { BrowserTab, css, open_blank_tab, open_tab, wait }
import ./driving {
  chosen_scene, click_bar, figures, grow_to, has_said, lay, open_hurried, open_paused, open_race,
  pause_at_start, plant_rival, reload_asks,
}
import ./seal

with test_tabs

fn has_started_afresh(tab: BrowserTab) -> Bool {
  tab.is_checked("Tour them all") and tab.is_visible("Pause") and tab.count(css(".tag")) == 0
}

test "a refilled Garden comes back with its walls and its box" {
  set_time_limit(4m)
  tab = open_hurried()
  tab.click("Garden")
  wait(9s)
  for button in ["Pause", "Add 50,000"] { tab.click(button) }
  tab.reload()
  wait(2s)
  expect figures(tab)[..3] == ["269", "99,473", "50,527"] and tab.is_disabled("Undo")
  lay(tab, 1)
  expect figures(tab)[1] == "101,047"
}

test "a figure that's playing comes back in the generation that it had reached" {
  tab = open_paused("Toothpick")
  plant_rival(tab)
  tab.click("Play")
  wait(4s)
  before = figures(tab)
  expect not reload_asks(tab)
  wait(2s)
  expect figures(tab) == before and before[0] == "8"
}

test "a figure doesn't come back once it's been undone, or the gallery or the tour has replaced it" {
  tab = open_paused("Toothpick")
  plant_rival(tab)
  match each("Undo", "Star", "the tour") {
    "the tour" => {
      for button in ["Clear", "Tour them all"] { tab.click(button) }
      wait(9s)
    }
    button => tab.click(button)
  }

  expect reload_asks(tab) and has_started_afresh(tab)
}

test "with two tabs the later change wins, and the other asks before it's left" {
  (one, other) = (open_paused("Toothpick"), open_paused("Snowflake"))
  for tab in [other, one, other] { plant_rival(tab) }
  lay(other, 1)
  lay(one, 2)
  before = figures(one)
  expect reload_asks(other) and figures(other) == before

  other.click("Star")
  one.reload()
  expect has_started_afresh(one)
}

test "a tab that only looks at the gallery leaves another tab's figure stored" {
  set_time_limit(4m)
  idle = open_paused("Star")
  grow_to(idle, 6)
  open_race().close()
  click_bar(idle, 3)
  for button in ["Start over", "Undo", "Hook"] { idle.click(button) }

  tab = open_tab("/")
  expect figures(tab)[..2] == ["30", "626"] and tab.is_visible("Play")
}

test "a figure that a reload brought back goes once the gallery replaces it, and leaving asks" {
  set_time_limit(4m)
  tab = open_race()
  expect not reload_asks(tab)
  tab.click("Star")
  expect reload_asks(tab) and has_started_afresh(tab)
}

test "the gallery leaves a figure that the tab hasn't heard of, or that it has already put away" {
  tab = open_paused("Toothpick")
  plant_rival(tab)
  is_same_figure = each(true, false)
  others = if is_same_figure { tab.stored(:local, key) else panic("it's stored") } else { "other" }
  if is_same_figure { tab.click("Star") }
  tab.store(:local, key, others, is_heard: is_same_figure)
  tab.click("Hook")
  expect tab.stored(:local, key) == others
}

test "the gallery takes away the last figure that could be stored" {
  tab = open_paused("Toothpick")
  plant_rival(tab)
  tab.set_storage_full(true)
  lay(tab, 1)
  tab.click("Star")
  expect tab.stored(:local, key) is none and not has_said(tab, "This browser won't store")
}

test "another tab's tour is no change" {
  set_time_limit(4m)
  touring = open_hurried()
  tab = open_paused("Toothpick")
  plant_rival(tab)
  wait(20s)
  expect chosen_scene(touring) == "Snowflake"
  expect not reload_asks(tab) and tab.count(css(".tag")) == 2
}

test "a wall that's still being drawn isn't stored, so leaving asks" {
  tab = open_paused("Toothpick")
  plant_rival(tab)
  lay(tab, 3)
  before = figures(tab)
  tab.press("w")
  tab.press_in(css("canvas"), "enter")
  expect reload_asks(tab) and figures(tab) == before
}

test "the page says when the browser won't store the figure, and asks before it's lost" {
  words = "This browser won't store your figure"
  tab = open_paused("Toothpick")
  tab.set_storage_full(true)
  plant_rival(tab)
  expect has_said(tab, words)
  has_room_again = each(true, false)
  tab.set_storage_full(not has_room_again)
  lay(tab, 1)
  expect has_said(tab, words) != has_room_again
  expect reload_asks(tab) != has_room_again
}

test "a stored figure that can't be read is reported, and the page starts afresh" {
  tab = open_blank_tab()
  tab.store(:local, key, each("", "\{}", seal.seal("not a table")))
  tab.visit("/")
  expect has_said(tab, "The figure that you left couldn't be read.") and has_started_afresh(tab)
}

test "a stored figure that can't be read is reported at each load, until another is made" {
  words = "The figure that you left couldn't be read."
  tab = open_blank_tab()
  tab.store(:local, key, "damaged")
  tab.visit("/")
  expect has_said(tab, words)
  tab.click("Star")
  tab.reload()
  expect has_said(tab, words)

  pause_at_start(tab, "Toothpick")
  plant_rival(tab)
  lay(tab, 1)
  tab.reload()
  expect figures(tab)[..2] == ["2", "4"] and tab.count(css(".toast, .notice p")) == 0
}
