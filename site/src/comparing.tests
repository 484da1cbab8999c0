import test_tabs { BrowserTab, css }
import ./driving {
  answer, click_bar, compare, delete_entry, figures, grow_to, keep, lay, open_paused,
  open_toothpick, pause_at_start, plant, put_post,
}
import ./samples { numbers_in }

with test_tabs

fn verdict(tab: BrowserTab) -> List<Text> { tab.texts(css(".verdict")) }

// The line's height over each generation.
fn line_of(tab: BrowserTab) -> List<Int> {
  steps = numbers_in(tab.attribute(css("path.compared"), "d") else "").chunks(2).list()
  expect steps.map(step => step[1]) == List.filled_by(steps.size, k => k)
  steps[1..].map(step => step[0])
}

test "the race is compared with plain toothpicks, until those are deleted" {
  set_time_limit(4m)
  tab = open_toothpick(32)
  keep(tab, "plain")
  tab.click("Copy births")
  births = numbers_in(tab.copied() else "")
  click_bar(tab, 20)
  plant(tab, 80)
  expect grow_to(tab, 30) == "626"

  compare(tab, "plain")
  expect verdict(tab)
    == ["They first differ in generation 21, with 17 on the table and 16 in “plain”."]
  expect tab.texts(css(".key")) == ["plain"] and line_of(tab) == births
  tab.point_at(css(".bars"), 20.5, -4.0)
  expect tab.has_text(css(".legend"), "Generation 21 laid 17 pieces. It laid 16 in “plain”.")

  click_bar(tab, 10)
  expect verdict(tab) == ["They agree through generation 10."] and line_of(tab) == births
  expect births.size == 32 and tab.is_visible("No stretch has repeated yet.")

  delete_entry(tab, "plain")
  expect tab.count(css(".compared, .verdict")) == 0
}

test "the scales hold both, and the pointer still finds its bar" {
  set_time_limit(4m)
  tab = open_toothpick(48)
  keep(tab, "long")
  compare(tab, "long")
  click_bar(tab, 10)
  expect tab.attribute(css(".bars"), "viewBox") == "0 -88 48 88"
  click_bar(tab, 9)
  tab.click("Stop comparing")
  expect tab.attribute(css(".bars"), "viewBox") == "0 -12 32 12" and verdict(tab).is_empty()
}

test "only the generations that both have are compared, whatever the table becomes" {
  tab = open_toothpick(3)
  keep(tab, "short")
  compare(tab, "short")
  lay(tab, 2)
  expect verdict(tab) == ["They agree through generation 3."] and line_of(tab) == [1, 2, 4]
  tab.press_in(css(".bars"), "left")
  expect tab.has_text(css(".legend"), "Generation 4 laid 4 pieces. It isn't in “short”.")

  put_post(tab, 0)
  expect verdict(tab) == ["They have no generation in common."] and figures(tab)[0] == "0"
  pause_at_start(tab, "Snowflake")
  expect verdict(tab)
    == ["They first differ in generation 1, with 6 on the table and 1 in “short”."]
}

test "one entry is compared at a time, until it's turned off or any tab replaces it" {
  (tab, other) = (open_paused("Toothpick"), open_paused("Star"))
  for name in ["a", "b"] {
    keep(tab, name)
    compare(tab, name)
    expect tab.texts(css(".key")) == [name]
  }

  keep(other, "a")
  answer(other, "Replace")
  expect tab.texts(css(".key")) == ["b"]
  if each(true, false) {
    compare(tab, "b")
  } else {
    keep(other, "b")
    answer(other, "Replace")
  }

  expect tab.count(css(".compared, .key")) == 0
}
