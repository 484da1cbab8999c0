import test_tabs { BrowserTab, open_tab }
import ./driving { figures }
import ./keeping { copied_link, keep, open_entry, reload_asks, warns_of_earlier_figure }
import ./racing { open_race, open_toothpick }

with test_tabs

type Way = link | entry | new_tab

// Makes the race, and opens Toothpick in generation 8 over it.
fn open_over_race(way: Way) -> BrowserTab {
  first = open_toothpick(8)
  address = copied_link(first)
  if way == :entry { keep(first, "eight") }
  first.close()

  tab = open_race()
  match way {
    :link => tab.visit(address)
    :entry => open_entry(tab, "eight")
    :new_tab => {
      tab.close()
      return open_tab(address)
    }
  }

  tab
}

test "opening over a figure that isn't kept says so, and leaving asks until Undo brings it back" {
  set_time_limit(4m)
  tab = open_over_race(each(Way.all))
  expect figures(tab)[1] == "43" and warns_of_earlier_figure(tab)
  if each(true, false) {
    expect reload_asks(tab) and figures(tab)[1] == "43"
  } else {
    tab.click("Undo")
    expect figures(tab)[1] == "626" and not warns_of_earlier_figure(tab)
    expect not reload_asks(tab) and figures(tab)[1] == "626"
  }
}

test "nothing is said or asked if the figure is kept, or is the one that's opened" {
  set_time_limit(4m)
  (address, tab) = (copied_link(open_toothpick(8)), open_race())
  is_kept = each(true, false)
  if is_kept { keep(tab, "race") }
  tab.visit(if is_kept { address } else { copied_link(tab) })
  expect not warns_of_earlier_figure(tab)
  expect not reload_asks(tab) and figures(tab)[1] == if is_kept { "43" } else { "626" }
}
