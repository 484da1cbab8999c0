// The Erase tool, as the page shows and says it. Places are in sticks from the first seed, to the
// right and down.
import test_tabs { BrowserTab, css }
import ./driving { click_at, figures, open_paused }
import ./racing { grow_to, has_said, open_toothpick, plant, tags, use_tool }

with test_tabs

fn draw_upright(tab: BrowserTab, right: Int) { use_tool(tab, "Wall", [(right, -40), (right, 40)]) }

fn erase(tab: BrowserTab, right: Int, down: Int) { use_tool(tab, "Erase", [(right, down)]) }

fn toasts(tab: BrowserTab) -> List<Text> {
  tab.texts(css(".toast")).map(text => text.replace(" ×", ""))
}

test "an erased wall stops nothing, and one Undo brings it back" {
  set_time_limit(4m)
  tab = open_toothpick(8)
  draw_upright(tab, 10)
  erase(tab, 10, 0)
  expect toasts(tab) == ["Wall erased."]
  expect figures(tab)[..2] == ["8", "43"] and tab.is_visible("Play")
  expect grow_to(tab, 32) == "683" and figures(tab)[3] == "2-fold, 2 mirrors"

  tab.click("Undo")
  expect figures(tab)[..2] == ["8", "43"]
  expect grow_to(tab, 32) == "521" and figures(tab)[3] == "1 mirror"
}

test "of two walls, only the one that's clicked goes" {
  set_time_limit(4m)
  (erases, pieces) = each((true, "549"), (false, "387"))
  tab = open_toothpick(8)
  for right in [10, -12] { draw_upright(tab, right) }
  if erases { erase(tab, 10, 0) }
  expect grow_to(tab, 32) == pieces
}

test "walls that only cross are separate" {
  set_time_limit(4m)
  (erases, pieces) = each((true, "579"), (false, "452"))
  tab = open_toothpick(8)
  draw_upright(tab, 10)
  use_tool(tab, "Wall", [(-40, -12), (40, -12)])
  if erases { erase(tab, 10, 30) }
  expect grow_to(tab, 32) == pieces
}

test "a click on either arm erases the whole of a bent wall" {
  set_time_limit(4m)
  (right, down) = each((10, 30), (-30, -12))
  tab = open_toothpick(8)
  use_tool(tab, "Wall", [(10, 40), (10, -12), (-40, -12)])
  erase(tab, right, down)
  expect grow_to(tab, 32) == "683"
}

test "a click that's 30 pixels from the wall changes nothing" {
  set_time_limit(4m)
  tab = open_toothpick(8)
  draw_upright(tab, 10)
  for target in ["Tour them all", "Erase"] { tab.click(target) }
  click_at(tab, 411.0 + 30.0, 300.0)
  expect toasts(tab) == ["There's no wall there."]
  expect tags(tab).is_empty() and tab.is_checked("Tour them all") and grow_to(tab, 32) == "521"

  tab.click("Undo")
  expect figures(tab)[..2] == ["8", "43"] and grow_to(tab, 32) == "683"
}

test "a seed that a wall took stays gone" {
  set_time_limit(4m)
  tab = open_toothpick(8)
  plant(tab, 30)
  use_tool(tab, "Wall", [(30, -5), (30, 5)])
  erase(tab, 30, 0)
  expect has_said(tab, "Wall erased.") and tags(tab).is_empty() and grow_to(tab, 32) == "683"
}

test "seven clicks erase all of Garden's walls" {
  set_time_limit(4m)
  tab = open_paused("Garden")
  for _ in 0..6 { tab.press_in(css("canvas"), "-") }
  if each(true, false) {
    // Each is a corner of one of the three hexagons.
    corners = [(0, -30), (26, 15), (-26, 15), (61, -35), (-61, 35), (0, -130), (0, 130)]
    for (right, down) in corners { erase(tab, right, down) }
    expect grow_to(tab, 60) == "6,190" and figures(tab)[3] == "3-fold, 3 mirrors"
    expect not has_said(tab, "There's no wall there.")
  } else {
    expect grow_to(tab, 60) == "3,911"
  }
}
