import test_tabs { css, open_tab, wait }
import ./copying { Copier }
import ./driving {
  ShutCopier, click_bar, copied_link, counts, figures, grow_to, has_said, open_paused, open_race,
  open_toothpick, plant, plant_rival, point_at, tags,
}
import ./experiment { Experiment }
import ./piece { Piece }
import ./recipe { Recipe }
import ./scenes { Scene }

with test_tabs

// The race, with a second rival that crowds out the first.
fn crowded_link() -> Text {
  tab = open_race()
  click_bar(tab, 10)
  plant(tab, 84)
  grow_to(tab, 30)
  copied_link(tab)
}

test "a link opens paused in a browser that has never seen the page" {
  set_time_limit(4m)
  tab = open_tab(crowded_link(), browser: "new")
  tab.set_frame_rate(4)
  wait(2s)
  expect figures(tab)[..2] == ["30", "778"] and counts(tab) == ["571", "0", "207"]
  expect tags(tab) == ["Family 1", "Family 2 not laid", "Family 3"]
  expect tab.is_visible("Play") and not tab.is_checked("Tour them all")
  expect tab.count(css(".toast")) == 0 and tab.address() == "/"

  grow_to(tab, 40)
  tab.reload()
  expect figures(tab)[..2] == ["40", "1,386"]
}

test "a damaged link leaves the table alone, and a whole one is one step of Undo, each time" {
  set_time_limit(4m)
  address = crowded_link()
  tab = open_race()
  tab.visit(address.first_bytes(address.size - 5))
  expect has_said(tab, "That link is damaged.") and figures(tab)[1] == "626"
  for _ in 0..2 {
    tab.visit(address)
    expect figures(tab)[1] == "778" and tab.is_disabled("Show the whole figure")
    tab.click("Undo")
    expect figures(tab)[1] == "626"
  }
}

test "a link in a new tab leaves the stored table for Undo, or on the table if it's damaged" {
  address = copied_link(open_toothpick(8))
  tab = open_paused("Toothpick")
  tab.press_in("Stick from 0, 1 to 0, 2", "space")
  tab.click("Pause")
  grow_to(tab, 3)
  before = figures(tab)
  tab.close()
  expect figures(open_tab("{address}0")) == before

  other = open_tab(address)
  expect figures(other)[1] == "43"
  other.click("Undo")
  expect figures(other) == before and other.is_disabled("Undo")
}

test "a link with a stray percent sign is only damaged" {
  expect has_said(open_tab(each("/#%", "/#%E0%A4%A", "/#é.")), "That link is damaged.")
}

test "a link has the walls, and is the same link when it's copied again" {
  tab = open_paused("Garden")
  grow_to(tab, 45)
  other = open_tab(copied_link(tab), browser: "new")
  expect figures(other) == figures(tab) and other.is_visible("Broke in generation 36")
  expect copied_link(other) == copied_link(tab)
}

test "a wall that's still being drawn is finished before the link is made" {
  set_time_limit(4m)
  tab = open_toothpick(16)
  tab.click("Wall")
  for i, down in [-40, 40] {
    point_at(tab, 4, down)
    if i == 0 { tab.pointer_down() }
  }

  tab.press_in("Copy link", "enter")
  opened = link.read(tab.copied()?.cut('#').1 else panic("it was copied"))
  expect opened.generation() == 7 and figures(tab)[0] == "7"
}

test "a link that asks for too much is refused, and says why" {
  plain = Recipe.of(Experiment(Scene.toothpick.plan(), 4))
  (recipe, words) = each(
    (
      Recipe { ..plain, sticks: Piece.of_walks(:square, "000 111 222 333 01").sticks },
      "couldn't make",
    ),
    (Recipe { ..plain, generation: 1 << 50 }, "more than 20,000 generations"),
  )
  tab = open_paused("Snowflake")
  tab.visit("/#{link.write(recipe)}")
  expect has_said(tab, words) and figures(tab)[..2] == ["1", "6"]
}

test "copying says so if the figure is beyond a link's limits" {
  plain = Recipe.of(Experiment(Scene.toothpick.plan(), 4))
  tab = open_tab(
    "/#{link.write(Recipe { ..plain, seeds: [scenes.seed(0, 0, 0, family: 1_000_000)] })}"
  )
  plant_rival(tab)
  tab.click("Copy link")
  expect has_said(tab, "can't have more than 1,000,000 as a family's number")
    and tab.copied() is none
}

test "the link is shown if the browser won't copy it" with Copier = ShutCopier {} {
  tab = open_toothpick(4)
  tab.click("Copy link")
  text = tab.value(css("dialog textarea"))
  expect link.read(text.cut('#').1 else panic("it has a fragment")).figure.laid.size == 11
}
