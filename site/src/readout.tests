import test_tabs { BoundingBox, BrowserTab, css, open_tab, wait }
import ./driving {
  click_bar, compare, figures, grow_to, holds, keep, lay, open_entry, open_hurried, open_paused,
  open_toothpick, overlaps, plant, warns_of_earlier_figure,
}

with test_tabs

test "the figures follow the toothpick sequence" {
  tab = open_paused("Toothpick")
  lay(tab, 6)
  expect figures(tab) == ["7", "35", "99,965", "2-fold, 2 mirrors"]
}

test "growth stops when the box is short, says why, and goes on when it's refilled" {
  set_time_limit(2m)
  tab = open_hurried()
  wait(10s)
  expect figures(tab) == ["446", "99,755", "245", "2-fold, 2 mirrors"]
  expect tab.texts(css(".notice span"))
    == ["The next generation takes 1,028 pieces, and the box has 245."]
  expect tab.is_disabled("Lay one generation")

  tab.click("Pause")
  tab.click("Add 50,000")
  lay(tab, 1)
  expect figures(tab)[..3] == ["447", "100,783", "49,217"] and tab.count(css(".notice span")) == 0
}

test "the box can be refilled four times, and no more" {
  set_time_limit(4m)
  tab = open_hurried()
  tab.click("Toothpick")
  wait(10s)
  for stops_in in ["505", "634", "734", "765"] {
    tab.click("Add 50,000")
    wait(3s)
    expect figures(tab)[0] == stops_in
  }

  expect figures(tab)[1] == "298,283" and not tab.is_visible("Add 50,000")
  expect tab.texts(css(".notice span"))
    == ["The next generation takes 4,736 pieces, and the box has 1,717."]
}

test "starting over goes back to the seeds" {
  tab = open_paused("Snowflake")
  lay(tab, 2)
  expect figures(tab) == ["3", "30", "99,970", "6-fold, 6 mirrors"]
  tab.click("Start over")
  expect figures(tab)[..3] == ["1", "6", "99,994"]
}

test "each rival's pieces are counted, beside its number and color" {
  tab = open_paused("Rivals")
  lay(tab, 3)
  expect tab.texts(css(".families dd")) == ["Family 1 18", "Family 2 18", "Family 3 18"]
  expect tab.attribute(css(".families dd:first-of-type .family"), "style")
    == "background-color: rgb(255, 165, 61);"

  tab.click("Snowflake")
  expect tab.count(css(".families dd")) == 0
}

// Each number and its name is in the window, on the figure, and under nothing.
fn expect_readable(tab: BrowserTab, width: Int, height: Int) {
  window = BoundingBox { x: 0.0, y: 0.0, width: F64(width), height: F64(height) }
  stage = tab.bounding_box(css(".stage"))
  covers = tab.bounding_boxes(css(".tools, .toolbar p, .looks, .families, .notice p, .toast"))
  for box in tab.bounding_boxes(css(".readout > div:not(.families) > *")) {
    expect holds(window, box) and holds(stage, box)
    expect covers.all(cover => not overlaps(box, cover))
  }

  expect not tab.overflows_horizontally(css("html, .readout > div:not(.families) > *"))
}

test "the numbers are whole and uncovered on a phone that's held sideways" {
  set_time_limit(4m)
  (width, height) = each((844, 390), (800, 360), (932, 430), (667, 375))
  tab = open_toothpick(16)
  tab.resize(width, height)
  expect figures(tab) == ["16", "171", "99,829", "2-fold, 2 mirrors"]
  expect_readable(tab, width, height)

  tab.resize(1280, 800)
  name = "W".repeat(60)
  grow_to(tab, 21)
  keep(tab, name)
  click_bar(tab, 20)
  plant(tab, 80)
  grow_to(tab, 30)
  tab.resize(width, height)
  expect_readable(tab, width, height)

  compare(tab, name)
  expect figures(tab) == ["30", "626", "99,374", "1 mirror"]
  expect tab.is_visible("Broke in generation 21")
  expect_readable(tab, width, height)
}

test "the numbers are whole and uncovered in any window, with all else that the page can show" {
  set_time_limit(4m)
  (tab, name) = (open_toothpick(21), "W".repeat(60))
  keep(tab, name)
  click_bar(tab, 20)
  plant(tab, 80)
  grow_to(tab, 30)
  keep(tab, "race")
  lay(tab, 1)
  tab.set_storage_full(true)
  open_entry(tab, "race")
  compare(tab, name)
  expect warns_of_earlier_figure(tab) and tab.count(css(".notice p, .toast, .broken")) == 5

  // Each side of every size that layouts.css names is here.
  for width in [320, 500, 501, 568, 639, 640, 760, 761, 900, 901, 1280] {
    for height in [320, 360, 430, 560, 561, 800] {
      if width <= 501 and height < 560 { continue }
      tab.resize(width, height)
      expect_readable(tab, width, height)
    }
  }
}
