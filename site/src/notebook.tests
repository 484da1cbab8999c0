import test_tabs { BrowserTab, css, open_tab, wait }
import ./driving {
  answer, chosen_scene, click_bar, delete_entry, figures, grow_to, lay, listed, open_entry,
  open_paused, open_race, open_toothpick, plant_rival, reload_asks, tags,
}
import ./experiment { Experiment }
import ./scenes { Scene }
import ./seal

with test_tabs

test "an entry outlasts a reload, opens paused, grows on as it would have, and stays as it was" {
  set_time_limit(4m)
  tab = open_race()
  click_bar(tab, 10)
  driving.keep(tab, "early")
  tab.click("Star")
  expect not reload_asks(tab)

  open_entry(tab, "early")
  wait(1s)
  expect figures(tab)[..2] == ["10", "55"] and not tab.is_checked("Tour them all")
  expect tags(tab) == ["Family 1", "Family 2 to come in gen. 21"] and tab.count(css(".toast")) == 0
  expect grow_to(tab, 30) == "626" and grow_to(tab, 40) == "1,022"
  expect listed(tab) == ["early 10 55"]
}

test "opening an entry shows the whole figure, and is one step of Undo" {
  tab = open_paused("Snowflake")
  driving.keep(tab, "ring")
  tab.click("Hook")
  tab.press_in(css("canvas"), "left")
  open_entry(tab, "ring")
  expect figures(tab)[..2] == ["1", "6"] and tab.is_disabled("Show the whole figure")
  tab.click("Undo")
  expect chosen_scene(tab) == "Hook"

  tab.click("Notebook")
  expect tab.name_of(css(".thumbnail")) == "3 sticks on triangles"
    and tab.count(css(".thumbnail line")) == 3
}

test "what's kept is the figure when Keep was pressed, though it grows while it's being named" {
  tab = open_toothpick(8)
  for button in ["Play", "Keep"] { tab.click(button) }
  wait(3s)
  tab.type("Name", "then")
  tab.press("enter")
  expect listed(tab) == ["then 8 43"] and figures(tab)[0] != "8"
}

test "two tabs keep each other's entries, and a name that's used again asks first" {
  set_time_limit(4m)
  (one, other) = (open_toothpick(8), open_race())
  driving.keep(one, "a")
  driving.keep(other, "b")
  for tab in [one, other] {
    tab.reload()
    expect listed(tab) == ["b 30 626", "a 8 43"]
  }

  driving.keep(other, " a ")
  expect other.is_visible("Replace “a”?")
  answer(other, "Cancel")
  expect listed(one) == ["b 30 626", "a 8 43"]

  other.click("Keep it")
  answer(other, "Replace")
  expect listed(one) == ["a 30 626", "b 30 626"] and listed(other) == listed(one)
}

test "a name that's blank or too long is refused" {
  tab = open_toothpick(2)
  driving.keep(tab, each("   ", "x".repeat(61)))
  expect tab.has_text(css("dialog"), "A name needs 1 to 60 characters")
  tab.click("Cancel")
  expect listed(tab).is_empty()
}

test "a yes covers only the entry that was asked about, whatever another tab does meanwhile" {
  (one, other) = (open_toothpick(2), open_toothpick(3))
  driving.keep(one, "a")
  is_deleting = each(true, false)
  if is_deleting {
    for button in ["Notebook", "Delete a"] { one.click(button) }
  } else {
    driving.keep(one, "a")
  }

  driving.keep(other, "a")
  answer(other, "Replace")
  answer(one, if is_deleting { "Delete" } else { "Replace" })
  expect listed(other) == ["a 3 7"] and one.is_visible("Replace “a”?") != is_deleting
}

fn stored_entry(name: Name, number: Int) -> Text {
  Entry { name, number, specimen: Specimen.of(Experiment(Scene.toothpick.plan(), 4)) }.text()
}

test "a tab that missed another's entry still keeps it, and asks about its name" {
  tab = open_toothpick(2)
  tab.store(:unsent, "notebook/x", stored_entry("a", 7), is_heard: false)
  driving.keep(tab, "a")
  answer(tab, "Cancel")
  tab.type("Name", "b")
  tab.press("enter")
  expect listed(tab) == ["b 2 3", "a 4 11"]
}

test "deleting asks, and takes just that entry" {
  tab = open_toothpick(2)
  for name in ["a", "b"] { driving.keep(tab, name) }
  for button in ["Notebook", "Delete a"] { tab.click(button) }
  answer(tab, "Cancel")
  tab.click("Close")
  expect listed(tab) == ["b 2 3", "a 2 3"]

  delete_entry(tab, "a")
  tab.reload()
  expect listed(tab) == ["b 2 3"]
}

test "an entry that can't be read is reported, costs no other, and stays until it's deleted" {
  words = "1 entry in the notebook couldn't be read."
  (tab, whole) = (open_tab("/"), stored_entry("lost", 2))
  damaged = each("", "\{}", whole.first_bytes(whole.size - 1), seal.seal("not an entry"))
  tab.store(:unsent, "notebook/x", stored_entry("a", 1))
  tab.store(:unsent, "notebook/y", damaged)
  tab.reload()
  tab.click("Pause")
  driving.keep(tab, "b")
  expect tab.is_visible(words)
    and listed(tab).size == 2
    and tab.stored(:unsent, "notebook/y") == damaged

  for button in ["Notebook", "Delete what can't be read"] { tab.click(button) }
  answer(tab, "Delete")
  tab.click("Close")
  expect not tab.is_visible(words) and listed(tab).size == 2
}

test "if the browser won't store an entry, the page says so and the old one stays" {
  tab = open_toothpick(2)
  driving.keep(tab, "a")
  lay(tab, 1)
  tab.set_storage_full(true)
  driving.keep(tab, "a")
  answer(tab, "Replace")
  expect tab.is_visible("This browser wouldn't store it, so it hasn't been kept.")
  tab.click("Cancel")
  expect listed(tab) == ["a 2 3"]
}

test "leaving asks unless the latest figure is kept just as it was left" {
  tab = open_paused("Toothpick")
  plant_rival(tab)
  driving.keep(tab, "a")
  then = each("nothing", "grown", "deleted")
  if then == "grown" { lay(tab, 1) }
  tab.click("Star")
  if then == "deleted" { delete_entry(tab, "a") }
  expect reload_asks(tab) == (then != "nothing")
}

fn tab_to(tab: BrowserTab, control: Str) {
  for _ in 0..30 {
    if tab.is_focused(control) { return }
    tab.press("tab")
  }

  expect tab.is_focused(control)
}

fn press_by_keys(tab: BrowserTab, control: Str) {
  tab_to(tab, control)
  tab.press("enter")
}

test "an entry is kept, opened and deleted by the keyboard, and its name is no shortcut" {
  set_time_limit(4m)
  tab = open_toothpick(3)
  press_by_keys(tab, "Keep")
  for key in ["n", "r", "enter"] { tab.press(key) }
  expect tab.is_focused("Keep") and figures(tab)[0] == "3"

  tab.press("n")
  for control in ["Notebook", "Open nr"] { press_by_keys(tab, control) }
  expect tab.is_focused("Notebook") and figures(tab)[0] == "3"

  for control in ["Notebook", "Delete nr", css("dialog.confirm .danger"), "Close"] {
    press_by_keys(tab, control)
  }

  expect listed(tab).is_empty()
}

test "fifty entries with long names can be found and opened on a phone" {
  set_time_limit(4m)
  tab = open_tab("/")
  tab.resize(320, 568)
  for k in 1..=50 {
    tab.store(
      :unsent,
      "notebook/{k}",
      stored_entry(entry.name_from("{k}".pad_start(60, fill: 'W')) else panic("it fits"), k),
    )
  }

  tab.reload()
  tab.set_frame_rate(4)
  tab.click("Notebook")
  expect tab.texts(css(".name")).map(name => name.replace("W", ""))
    == List.filled_by(50, k => "{50 - k}")
  expect not tab.overflows_horizontally(css("html, dialog, dialog table"))

  tab.type("Find a name", "W17")
  expect test_tabs.becomes_true(2s, () => tab.count(css(".name")) == 1)
  tab.click(css("tbody button", text: "Open"))
  expect figures(tab)[..2] == ["4", "11"] and tab.bounding_box(css(".stage")).y == 0.0
}

test "the fifty newest entries are listed first, and the oldest is on the next page" {
  set_time_limit(4m)
  tab = open_paused("Toothpick")
  for k in 1..=51 { driving.keep(tab, "e{k}") }
  tab.click("Notebook")
  expect tab.texts(css(".name")) == List.filled_by(50, k => "e{51 - k}")
  tab.click("Next page")
  expect tab.texts(css(".name")) == ["e1"]
}
