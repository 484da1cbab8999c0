// What becomes of a figure of one's own when a link or an entry takes its place.
import test_tabs { BrowserTab, css, open_tab, wait }
import ./driving {
  chosen_scene, copied_link, figures, grow_to, keep, lay, open_entry, open_paused, open_race,
  open_toothpick, plant, plant_rival, reload_asks, warns_of_earlier_figure,
}

with test_tabs

type Way = link | entry | new_tab

// Makes the race, and opens Toothpick in generation 8 over it.
fn open_over_race(way: Way) -> BrowserTab {
  first = open_toothpick(8)
  address = copied_link(first)
  if way == :entry { keep(first, "eight") }
  first.close()

  tab = open_race()
  match way {
    :link => tab.visit(address)
    :entry => open_entry(tab, "eight")
    :new_tab => {
      tab.close()
      return open_tab(address)
    }
  }

  tab
}

test "opening over a figure that isn't kept says so, and leaving asks until Undo brings it back" {
  set_time_limit(4m)
  tab = open_over_race(each(Way.all))
  expect figures(tab)[1] == "43" and warns_of_earlier_figure(tab)
  if each(true, false) {
    expect reload_asks(tab) and figures(tab)[1] == "43"
  } else {
    tab.click("Undo")
    expect figures(tab)[1] == "626" and not warns_of_earlier_figure(tab)
    expect not reload_asks(tab) and figures(tab)[1] == "626"
  }
}

test "nothing is said or asked if the figure is kept, or is the one that's opened" {
  set_time_limit(4m)
  (address, tab) = (copied_link(open_toothpick(8)), open_race())
  is_kept = each(true, false)
  if is_kept { keep(tab, "race") }
  tab.visit(if is_kept { address } else { copied_link(tab) })
  expect not warns_of_earlier_figure(tab)
  expect not reload_asks(tab) and figures(tab)[1] == if is_kept { "43" } else { "626" }
}

// Toothpick and a rival, with 4 pieces in generation 2.
fn open_own_figure() -> BrowserTab {
  tab = open_paused("Toothpick")
  plant_rival(tab)
  lay(tab, 1)
  tab
}

test "a figure that only Undo has is told of too, and one that's been undone isn't" {
  (address, tab) = (copied_link(open_toothpick(8)), open_own_figure())
  is_undone = each(true, false)
  tab.click(if is_undone { "Undo" } else { "Star" })
  tab.visit(address)
  expect warns_of_earlier_figure(tab) != is_undone
  tab.click("Undo")
  expect chosen_scene(tab) == if is_undone { "Toothpick" } else { "Star" }
  if not is_undone {
    tab.click("Undo")
    expect figures(tab)[..2] == ["2", "4"] and not warns_of_earlier_figure(tab)
  }
}

test "a link in an idle tab leaves what a closed tab stored for Undo, and then its own table" {
  (address, idle) = (copied_link(open_toothpick(8)), open_paused("Star"))
  open_own_figure().close()
  idle.visit(address)
  expect figures(idle)[1] == "43" and warns_of_earlier_figure(idle)
  idle.click("Undo")
  expect figures(idle)[..2] == ["2", "4"] and not warns_of_earlier_figure(idle)
  idle.click("Undo")
  expect chosen_scene(idle) == "Star"
}

test "Undo brings back a tab's own figure first, and then the one that a closed tab stored" {
  set_time_limit(4m)
  (tab, other) = (open_toothpick(8), open_toothpick(20))
  address = copied_link(tab)
  plant(tab, 30)
  expect grow_to(tab, 18) == "238"
  plant(other, 80)
  expect grow_to(other, 30) == "626"
  other.close()

  tab.visit(address)
  expect figures(tab)[1] == "43" and warns_of_earlier_figure(tab)
  tab.click("Undo")
  expect figures(tab)[1] == "238" and warns_of_earlier_figure(tab)
  tab.click("Undo")
  expect figures(tab)[1] == "626" and not warns_of_earlier_figure(tab)
}

test "leaving asks whatever is opened or changed next, until the figure is kept or back" {
  set_time_limit(4m)
  (address, tab) = (copied_link(open_toothpick(8)), open_own_figure())
  other = open_tab("/")
  other.set_frame_rate(1)
  tab.visit(address)
  keep(tab, "eight")
  lay(tab, 1)
  keep(tab, "nine")
  open_entry(tab, "eight")
  tab.click("Play")
  tab.set_frame_rate(2)
  wait(20s)
  expect warns_of_earlier_figure(tab)

  then = each("nothing", "kept", "undone")
  if then == "kept" { keep(other, "mine") }
  if then == "undone" {
    for _ in 0..2 { tab.click("Undo") }
    wait(1s)
  }

  expect warns_of_earlier_figure(tab) == (then == "nothing")
  expect reload_asks(tab) == (then == "nothing")
}

test "a link that's refused says nothing of an earlier figure" {
  tab = open_own_figure()
  tab.visit("/#damaged")
  expect not warns_of_earlier_figure(tab) and not reload_asks(tab)
}

// The browser words its own question at a reload. The page's is seen on going Back to an address
// that differs in more than its fragment.
test "the question names the earlier figure, unless the last one would be lost too" {
  (address, tab) = (copied_link(open_toothpick(8)), open_tab("/?from=elsewhere"))
  tab.visit(address.replace("/#", "/?from=elsewhere#"))
  plant_rival(tab)
  tab.visit(address)
  is_put_away = each(true, false)
  if is_put_away { tab.click("Star") }
  for _ in 0..2 { tab.back() }
  lost = if is_put_away { "the figures that you've made" } else { "your earlier figure" }
  expect tab.browser_messages() == ["Leave, and lose {lost}?"]
}
