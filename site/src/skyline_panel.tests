import test_tabs { BrowserTab, css, wait }
import ./driving { figures, lay, open_paused }
import ./samples { numbers_in }

with test_tabs

test "the toothpicks' repeat is named, and its two stretches are drawn alike" {
  tab = open_paused("Toothpick")
  lay(tab, 18)
  expect tab.is_visible("No stretch has repeated yet.")
  lay(tab, 1)
  expect tab.texts(css(".repeats button")) == ["17–20 repeat 9–12"]
  expect tab.texts(css(".swags span")) == ["the same again"]
  expect tab.texts(css(".legend")) == ["Births per generation. Latest 12, most 32."]
  expect tab.attribute(css("path.source"), "d")
    == "M8 0v-4h.8v4zM9 0v-8h.8v8zM10 0v-12h.8v12zM11 0v-12h.8v12z"
  expect tab.attribute(css("path.echo"), "d")
    == "M16 0v-4h.8v4zM17 0v-8h.8v8zM18 0v-12h.8v12zM19 0v-12h.8v12z"
}

test "a stretch that's scaled up gives its factor" {
  tab = open_paused("Quilt")
  lay(tab, 15)
  expect tab.texts(css(".repeats button")) == ["9–16 are 2 × 1–8", "5–8 are 2 × 1–4"]
  expect tab.texts(css(".swags span")) == ["× 2"]
}

// The generation and the height of each bar in a path.
fn bars_of(tab: BrowserTab, target: Str) -> List<(Int, Int)> {
  numbers = numbers_in(tab.attribute(css(target), "d") else "")
  numbers.chunks(5).list().map(bar => (bar[0] + 1, bar[2]))
}

// The counts come from the readout, so that nothing here relies on the skyline.
test "each button's numbers are true of the pieces that were laid, and its bars are colored" {
  set_time_limit(2m)
  tab = open_paused(each("Toothpick", "Snowflake", "Star", "Quilt", "Rose"))
  var counts = List<(Int, Int)>(), total = 0
  for generation in 1..=40 {
    if generation > 1 { lay(tab, 1) }
    laid = figures(tab)[1].replace(",", "").to_int() else panic("it's a number")
    counts.push((generation, laid - total))
    total = laid
  }

  expect bars_of(tab, "path.all") == counts
  buttons = tab.texts(css(".repeats button"))
  expect not buttons.is_empty()
  for words in buttons {
    numbers = numbers_in(words)
    factor = if numbers.size == 5 { numbers[2] } else { 1 }
    echo = counts[numbers[0] - 1..numbers[1]]
    source = counts[numbers[numbers.size - 2] - 1..numbers[numbers.size - 1]]
    expect echo.map(bar => bar.1) == source.map(bar => bar.1 * factor)

    tab.click(css(".repeats button", text: words))
    expect bars_of(tab, "path.echo") == echo and bars_of(tab, "path.source") == source
    expect tab.texts(css(".swags span"))
      == [if factor == 1 { "the same again" } else { "× {factor}" }]
  }
}

test "a bar says what it counts, and a click on it goes back there" {
  tab = open_paused("Toothpick")
  lay(tab, 19)
  tab.point_at(css(".bars"), 13.5, -5.0)
  expect tab.texts(css(".legend")) == ["Generation 14 laid 28 pieces. Click to go back to it."]
  tab.pointer_down()
  tab.pointer_up()
  expect figures(tab)[..3] == ["14", "123", "99,877"] and tab.count(css(".repeats button")) == 0
}

test "the arrow keys and Enter do the same" {
  tab = open_paused("Toothpick")
  lay(tab, 7)
  tab.press_in(css(".bars"), "left")
  expect tab.texts(css(".legend")) == ["Generation 7 laid 12 pieces. Click to go back to it."]
  tab.press("enter")
  expect figures(tab)[..2] == ["7", "35"]
}

test "a pinned repeat keeps its button, however many come after it" {
  set_time_limit(2m)
  tab = open_paused("Toothpick")
  lay(tab, 19)
  tab.click(css(".repeats button"))
  tab.type("Speed", "3")
  tab.click("Play")
  wait(10s)
  tab.click("Add 50,000")
  wait(3s)
  expect tab.texts(css(".repeats [aria-pressed=true]")) == ["17–23 repeat 9–15"]

  tab.click(css(".repeats [aria-pressed=true]"))
  expect tab.count(css(".repeats button")) == 12
  expect tab.texts(css(".repeats .featured")) == ["481–492 repeat 241–252"]
}
