import test_tabs { css }
import ./driving { figures, lay, open_paused }

with test_tabs

test "the toothpicks' repeat is named, and its two stretches are drawn alike" {
  tab = open_paused("Toothpick")
  lay(tab, 18)
  expect tab.is_visible("No stretch has repeated yet.")
  lay(tab, 1)
  expect tab.texts(css(".repeats button")) == ["17–20 repeat 9–12"]
  expect tab.texts(css(".swags span")) == ["the same again"]
  expect tab.texts(css(".legend")) == ["Births per generation. Latest 12, most 32."]
  expect tab.attribute(css("path.source"), "d")
    == "M8 0v-4h.8v4zM9 0v-8h.8v8zM10 0v-12h.8v12zM11 0v-12h.8v12z"
  expect tab.attribute(css("path.echo"), "d")
    == "M16 0v-4h.8v4zM17 0v-8h.8v8zM18 0v-12h.8v12zM19 0v-12h.8v12z"
}

test "a stretch that's scaled up gives its factor" {
  tab = open_paused("Quilt")
  lay(tab, 15)
  expect tab.texts(css(".repeats button")) == ["9–16 are 2 × 1–8", "5–8 are 2 × 1–4"]
  expect tab.texts(css(".swags span")) == ["× 2"]
}

test "a bar says what it counts, and a click on it goes back there" {
  tab = open_paused("Toothpick")
  lay(tab, 19)
  tab.point_at(css(".bars"), 13.5, -5.0)
  expect tab.texts(css(".legend")) == ["Generation 14 laid 28 pieces. Click to go back to it."]
  tab.pointer_down()
  tab.pointer_up()
  expect figures(tab)[..3] == ["14", "123", "99,877"] and tab.count(css(".repeats button")) == 0
}

test "the arrow keys and Enter do the same" {
  tab = open_paused("Toothpick")
  lay(tab, 7)
  tab.press_in(css(".bars"), "left")
  expect tab.texts(css(".legend")) == ["Generation 7 laid 12 pieces. Click to go back to it."]
  tab.press("enter")
  expect figures(tab)[..2] == ["7", "35"]
}
