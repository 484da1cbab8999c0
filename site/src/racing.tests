// Steps on Toothpick and its rivals, which the page's tests share. Places are in sticks from the
// first seed, to the right and down.
import test_tabs { BrowserTab, css }
import ./driving { figures, lay, open_paused }

// Each press of the minus key halves the camera's first scale, of 70 pixels to a stick.
pub fn open_toothpick(generation: Int) -> BrowserTab {
  tab = open_paused("Toothpick")
  for _ in 0..6 { tab.press_in(css("canvas"), "-") }
  grow_to(tab, generation)
  tab
}

pub fn point_at(tab: BrowserTab, right: Int, down: Int) {
  scale = 70.0 / 64.0
  tab.point_at(css("canvas"), 400.0 + F64(right) * scale, 300.0 + F64(down) * scale)
}

pub fn use_tool(tab: BrowserTab, tool: Str, places: [(Int, Int)]) {
  tab.click(tool)
  for i, (right, down) in places {
    point_at(tab, right, down)
    if i == 0 { tab.pointer_down() }
  }

  tab.pointer_up()
}

pub fn plant(tab: BrowserTab, right: Int) { use_tool(tab, "Seed", [(right, 0)]) }

pub fn put_post(tab: BrowserTab, right: Int) { use_tool(tab, "Wall", [(right, 0)]) }

pub fn generation(tab: BrowserTab) -> Int { figures(tab)[0].to_int() else panic("it's a number") }

// Returns how many pieces are then on the table.
pub fn grow_to(tab: BrowserTab, wanted: Int) -> ignorable Text {
  lay(tab, wanted - generation(tab))
  expect generation(tab) == wanted
  figures(tab)[1]
}

pub fn has_said(tab: BrowserTab, words: Str) -> Bool { tab.has_text(css(".stage"), words) }

pub fn counts(tab: BrowserTab) -> List<Text> { tab.texts(css(".families .count")) }

pub fn tags(tab: BrowserTab) -> List<Text> { tab.texts(css(".tag")) }

// A rival is planted 80 to the right after generation 20, and both grow to generation 30.
pub fn open_race() -> BrowserTab {
  tab = open_toothpick(20)
  plant(tab, 80)
  expect grow_to(tab, 30) == "626"
  tab
}

pub fn click_bar(tab: BrowserTab, bar: Int) {
  tab.point_at(css(".bars"), F64(bar) - 0.5, -4.0)
  tab.pointer_down()
  tab.pointer_up()
  expect generation(tab) == bar
}
