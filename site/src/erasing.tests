// The Erase tool, as the page shows and says it. Places are in sticks from the first seed, to the
// right and down.
import test_tabs { BrowserTab, css, open_blank_tab, wait }
import ./driving {
  click_at, figures, generation, grow_to, has_said, open_paused, open_toothpick, pause_at_start,
  plant, reload_asks, tags, use_tool, zoom_out,
}

with test_tabs

fn draw_upright(tab: BrowserTab, right: Int) { use_tool(tab, "Wall", [(right, -40), (right, 40)]) }

fn erase(tab: BrowserTab, right: Int, down: Int) { use_tool(tab, "Erase", [(right, down)]) }

// In the order that they were shown.
fn toasts(tab: BrowserTab) -> List<Text> {
  tab.texts(css(".toast")).map(text => text.replace(" ×", "")).reversed()
}

// ## What a click erases

test "an erased wall stops nothing, and one Undo brings it back" {
  set_time_limit(4m)
  tab = open_toothpick(8)
  draw_upright(tab, 10)
  erase(tab, 10, 0)
  expect toasts(tab) == ["Wall erased."]
  expect figures(tab)[..2] == ["8", "43"] and tab.is_visible("Play")
  expect grow_to(tab, 32) == "683" and figures(tab)[3] == "2-fold, 2 mirrors"

  tab.click("Undo")
  expect figures(tab)[..2] == ["8", "43"]
  expect grow_to(tab, 32) == "521" and figures(tab)[3] == "1 mirror"
}

test "of two walls, only the one that's clicked goes" {
  set_time_limit(4m)
  (erases, pieces) = each((true, "549"), (false, "387"))
  tab = open_toothpick(8)
  for right in [10, -12] { draw_upright(tab, right) }
  if erases { erase(tab, 10, 0) }
  expect grow_to(tab, 32) == pieces
}

test "walls that only cross are separate" {
  set_time_limit(4m)
  (erases, pieces) = each((true, "579"), (false, "452"))
  tab = open_toothpick(8)
  draw_upright(tab, 10)
  use_tool(tab, "Wall", [(-40, -12), (40, -12)])
  if erases { erase(tab, 10, 30) }
  expect grow_to(tab, 32) == pieces
}

test "a click on either arm erases the whole of a bent wall" {
  set_time_limit(4m)
  (right, down) = each((10, 30), (-30, -12))
  tab = open_toothpick(8)
  use_tool(tab, "Wall", [(10, 40), (10, -12), (-40, -12)])
  erase(tab, right, down)
  expect grow_to(tab, 32) == "683"
}

test "a click that's 30 pixels from the wall changes nothing" {
  set_time_limit(4m)
  tab = open_toothpick(8)
  draw_upright(tab, 10)
  for target in ["Tour them all", "Erase"] { tab.click(target) }
  click_at(tab, 411.0 + 30.0, 300.0)
  expect toasts(tab) == ["There's no wall there."]
  expect tags(tab).is_empty() and tab.is_checked("Tour them all") and grow_to(tab, 32) == "521"

  tab.click("Undo")
  expect figures(tab)[..2] == ["8", "43"] and grow_to(tab, 32) == "683"
}

test "a seed that a wall took stays gone" {
  set_time_limit(4m)
  tab = open_toothpick(8)
  plant(tab, 30)
  use_tool(tab, "Wall", [(30, -5), (30, 5)])
  erase(tab, 30, 0)
  expect has_said(tab, "Wall erased.") and tags(tab).is_empty() and grow_to(tab, 32) == "683"
}

test "seven clicks erase all of Garden's walls" {
  set_time_limit(4m)
  tab = open_paused("Garden")
  zoom_out(tab)
  if each(true, false) {
    // Each is a corner of one of the three hexagons.
    corners = [(0, -30), (26, 15), (-26, 15), (61, -35), (-61, 35), (0, -130), (0, 130)]
    for (right, down) in corners { erase(tab, right, down) }
    expect grow_to(tab, 60) == "6,190" and figures(tab)[3] == "3-fold, 3 mirrors"
    expect not has_said(tab, "There's no wall there.")
  } else {
    expect grow_to(tab, 60) == "3,911"
  }
}

// ## Going back, and playing on

test "a wall that has stopped pieces takes the figure back, and one Undo brings both back" {
  set_time_limit(4m)
  tab = open_toothpick(8)
  draw_upright(tab, 10)
  grow_to(tab, 24)
  before = figures(tab)
  tab.click("Tour them all")
  erase(tab, 10, 0)
  expect toasts(tab)
    == ["Wall erased.", "Back to generation 19, before that wall stopped anything."]
  expect tab.is_visible("Play") and not tab.is_checked("Tour them all")
  expect figures(tab)[3] == "2-fold, 2 mirrors" and grow_to(tab, 32) == "683"

  tab.click("Undo")
  expect figures(tab) == before and grow_to(tab, 32) == "521"
}

test "a playing figure plays on" {
  set_time_limit(4m)
  tab = open_toothpick(2)
  draw_upright(tab, 10)
  tab.click("Play")
  erase(tab, 10, 0)
  wait(2s)
  expect has_said(tab, "Wall erased.") and tab.is_visible("Pause") and generation(tab) > 3
}

// ## Fingers and keys

test "a drag over a wall moves the view, and a tap erases it" {
  set_time_limit(4m)
  tab = open_toothpick(2)
  draw_upright(tab, 10)
  use_tool(tab, "Erase", [(10, 0), (110, 0)])
  expect toasts(tab).is_empty()
  tab.finger_down(css("canvas"), 520.0, 300.0)
  tab.finger_up()
  expect toasts(tab) == ["Wall erased."]
}

fn press_keys(tab: BrowserTab, keys: Str) {
  for key in keys.split(' ') { tab.press_in(css("canvas"), key) }
}

test "Enter erases the wall in the middle, and all that a pair of Enters drew" {
  tab = open_paused("Toothpick")
  press_keys(tab, "right right w enter up enter e")
  expect tab.is_visible("Arrows move, and Enter erases a wall.")
  press_keys(tab, "enter down enter")
  expect toasts(tab) == ["Wall erased.", "There's no wall there."] and grow_to(tab, 8) == "43"
}

// ## Reloading

test "an erased wall stays gone after a reload, and the rest of Garden comes back" {
  set_time_limit(4m)
  tab = open_paused("Garden")
  zoom_out(tab)
  erase(tab, 0, -30)
  pieces = grow_to(tab, 30)
  expect not reload_asks(tab) and figures(tab)[..2] == ["30", pieces]

  pause_at_start(tab, "Garden")
  expect grow_to(tab, 30) != pieces
}

test "a table that was stored before walls could be erased comes back, and its wall can be" {
  tab = open_blank_tab()
  stored =
    "grF7cOuINgTLOMVvgachwZXYuu-L8AHA8KahAzRWp2ZjpwEAgq1CMUOCi634sgAAAGCiAmEKuBWCi634sgABgout"
      + "-LIAAIKLrfiyACCCi634sgAAABqghgGiA2EKuBWnZoKLrfiyAAKCi634sgACAYKLrfiyAQKCi634sgACAcAgwg.e993df1e"
  tab.store(:local, "table", stored)
  tab.visit("/")
  press_keys(tab, "right right e enter")
  expect toasts(tab) == ["Wall erased."] and grow_to(tab, 8) == "43"
}
