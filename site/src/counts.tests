import test_tabs { css }
import ./copying { Copier }
import ./driving { ShutCopier, click_bar, open_paused, open_race, open_toothpick, put_post }

with test_tabs

test "the births and the totals are copied" {
  tab = open_toothpick(8)
  tab.click("Copy births")
  expect tab.copied() == "1, 2, 4, 4, 4, 8, 12, 8" and tab.is_visible("Births copied.")
  tab.click("Copy totals")
  expect tab.copied() == "1, 3, 7, 11, 15, 23, 35, 43"
}

test "the race's table has each family's births, even if its seed is still to come" {
  set_time_limit(4m)
  tab = open_race()
  tab.click("Download table")
  lines = tab.downloads()[0].text().lines()
  expect lines[0] == "generation,births,total,family 1,family 2" and lines.size == 31
  expect [1, 20, 21, 30].map(row => lines[row])
    == ["1,1,1,1,0", "20,12,207,12,0", "21,17,224,16,1", "30,96,626,88,8"]

  click_bar(tab, 2)
  tab.click("Download table")
  expect tab.downloads()[1].text()
    == "generation,births,total,family 1,family 2\n1,1,1,1,0\n2,2,3,2,0\n"
}

test "a ring of seeds has one column" {
  tab = open_paused("Snowflake")
  tab.click("Download table")
  expect tab.downloads()[0].text() == "generation,births,total,family 1\n1,6,6,6\n"
}

test "all three are off while the table is empty" {
  tab = open_toothpick(2)
  button = each("Copy births", "Copy totals", "Download table")
  expect tab.is_enabled(button)
  put_post(tab, 0)
  expect tab.is_disabled(button)
}

test "the text is shown if the browser won't copy it" with Copier = ShutCopier {} {
  tab = open_toothpick(4)
  tab.press_in("Copy totals", "enter")
  expect tab.value(css("dialog textarea")) == "1, 3, 7, 11"
    and tab.is_focused(css("dialog textarea"))
  tab.press("escape")
  expect tab.count(css("dialog")) == 0 and tab.is_focused("Copy totals")
}
