import test_tabs { BrowserTab, css, wait }
import ./copying { Copier }
import ./driving {
  ShutCopier, chosen_scene, counts, figures, keep, open_entry, open_toothpick, plant, put_post,
}

with test_tabs

test "a double click on Compare or Open plants no rival, and a click a second later does" {
  set_time_limit(4m)
  tab = open_toothpick(64)
  tab.resize(1280, 800)
  keep(tab, "a")
  tab.click("Notebook")
  tab.point_at("Compare a", 20.0, 10.0)
  tab.double_click("Compare a")
  expect figures(tab)[..2] == ["64", "2,731"] and counts(tab).is_empty()
  expect tab.texts(css(".verdict")) == ["They agree through generation 64."]

  wait(1s)
  tab.click("Notebook")
  tab.double_click("Open a")
  expect figures(tab)[..2] == ["64", "2,731"] and counts(tab).is_empty()

  wait(1s)
  tab.pointer_down()
  tab.pointer_up()
  expect counts(tab).size == 2
}

type Pair = clicks | click_and_drag | taps

fn middle_of(tab: BrowserTab, target: Str) -> (F64, F64) {
  box = tab.bounding_box(target)
  (box.x + box.width / 2.0, box.y + box.height / 2.0)
}

// The place is in pixels from the window's corner. The hand moves a little between two presses.
fn press_twice(tab: BrowserTab, pair: Pair, at: (F64, F64)) {
  for is_second in [false, true] {
    top = [css("dialog.confirm"), css("dialog"), css("html")].first_where(one => tab.count(one) > 0)
      else panic("there's a page")
    box = tab.bounding_box(top)
    (x, y) = (at.0 - box.x, at.1 - box.y)
    match pair {
      :clicks => if not is_second {
        tab.point_at(top, x, y)
        tab.double_click(top)
      }
      :click_and_drag => {
        tab.point_at(top, if is_second { x + 3.0 } else { x }, y)
        tab.pointer_down()
        if is_second { tab.point_at(top, x + 30.0, y) }
        tab.pointer_up()
      }
      :taps => {
        tab.finger_down(top, if is_second { x + 15.0 } else { x }, y)
        tab.finger_up()
      }
    }

    wait(if is_second { 1s } else { 300ms })
  }
}

const speed = css("input[type=range]")

// The stored table has the whole experiment, and the stage has what a tool may have said.
fn state_of(tab: BrowserTab) -> List<Text> {
  [tab.stored(:local, "table") else panic("it's a figure of one's own"), tab.value(speed)]
    + [chosen_scene(tab) else "none"]
    + tab.texts(css(".stage"))
}

fn open_walled() -> BrowserTab {
  tab = open_toothpick(16)
  tab.resize(1280, 800)
  tab.set_frame_rate(2)
  put_post(tab, 200)
  keep(tab, "a")
  open_entry(tab, "a")
  wait(6s)
  tab
}

test "whichever button closes a dialog, the second of a pair changes nothing, with any tool"
    with Copier = ShutCopier {} {
  set_time_limit(5m)
  (tab, pair) = (open_walled(), each(Pair.all))
  for tool in ["Seed", "Wall", "Erase"] {
    tab.click(tool)
    before = state_of(tab)
    for (opener, closer) in [
      ("Notebook", "Open a"),
      ("Notebook", "Close"),
      ("Keep", "Cancel"),
      ("Copy link", "Close"),
    ] {
      tab.click(opener)
      wait(1s)
      press_twice(tab, pair, middle_of(tab, closer))
      expect tab.count(css("dialog")) == 0 and state_of(tab) == before
    }
  }
}

test "a pair that closes a dialog from outside changes nothing, whatever it's over" {
  set_time_limit(5m)
  (tab, pair) = (open_walled(), each(Pair.all))
  (bars, before) = (tab.bounding_box(css(".bars")), state_of(tab))
  places = [(1200.0, 400.0), (bars.x + 100.0, bars.y + bars.height - 2.0)]
    + ["Stick from 0, 1 to 0, 2", "Hook", "Clear", speed, "Lay one generation"].map(
      target => middle_of(tab, target)
    )
  for at in places {
    tab.click(if at.0 < 240.0 { "How it works" } else { "Notebook" })
    wait(1s)
    press_twice(tab, pair, at)
    expect tab.count(css("dialog")) == 0 and state_of(tab) == before
  }
}

test "a pair that answers a question changes nothing behind it" {
  set_time_limit(5m)
  (tab, pair) = (open_walled(), each(Pair.all))
  before = state_of(tab)
  for button in ["Notebook", "Delete a"] { tab.click(button) }
  wait(1s)
  press_twice(tab, pair, middle_of(tab, css("dialog.confirm button", text: "Cancel")))
  expect tab.is_visible("Open a")
  tab.click("Close")
  keep(tab, "a")
  wait(1s)
  press_twice(tab, pair, middle_of(tab, css("dialog.confirm button", text: "Replace")))
  wait(6s)
  expect tab.count(css("dialog")) == 0 and state_of(tab) == before
}

test "a click somewhere else works at once, and so does a double click with no dialog" {
  tab = open_walled()
  for button in ["Seed", "Notebook", "Close"] { tab.click(button) }
  plant(tab, -300)
  expect counts(tab).size == 2
  tab.double_click("Lay one generation")
  expect figures(tab)[0] == "18"
}
