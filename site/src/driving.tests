// All the steps that the page's tests share, and the ways to read back what the page shows.
import test_tabs { BoundingBox, BrowserTab, css, open_tab }
import ./copying { Copier }

// ## Opening the page

pub fn open_paused(scene: Str) -> BrowserTab {
  tab = open_tab("/")
  tab.set_frame_rate(10)
  pause_at_start(tab, scene)
  tab
}

// Toothpick is playing at full speed, on the tour.
pub fn open_hurried() -> BrowserTab {
  tab = open_tab("/")
  tab.set_frame_rate(4)
  tab.type("Speed", "3")
  tab
}

// It's paused, and zoomed out.
pub fn open_toothpick(generation: Int) -> BrowserTab {
  tab = open_paused("Toothpick")
  zoom_out(tab)
  grow_to(tab, generation)
  tab
}

// A rival is planted 80 to the right after generation 20, and both grow to generation 30.
pub fn open_race() -> BrowserTab {
  tab = open_toothpick(20)
  plant(tab, 80)
  expect grow_to(tab, 30) == "626"
  tab
}

// ## Growing and going back

// Chooses a scene, and pauses it with only its seeds laid.
pub fn pause_at_start(tab: BrowserTab, scene: Str) {
  tab.click(scene)
  tab.click("Pause")
}

pub fn lay(tab: BrowserTab, generations: Int) {
  for _ in 0..generations { tab.click("Lay one generation") }
}

// Returns how many pieces are then on the table.
pub fn grow_to(tab: BrowserTab, wanted: Int) -> ignorable Text {
  lay(tab, wanted - generation(tab))
  expect generation(tab) == wanted
  figures(tab)[1]
}

pub fn click_bar(tab: BrowserTab, bar: Int) {
  tab.point_at(css(".bars"), F64(bar) - 0.5, -4.0)
  tab.pointer_down()
  tab.pointer_up()
  expect generation(tab) == bar
}

// ## The pointer, in pixels
// Positions are from the top left corner. With no GPU the camera takes the canvas to be 800 by 600,
// and the first seed is in its middle.

pub fn click_at(tab: BrowserTab, x: F64, y: F64) { drag_over(tab, "canvas", [(x, y)]) }

// This place is well clear of a figure that has only just begun.
pub fn plant_rival(tab: BrowserTab) { click_at(tab, 30.0, 400.0) }

pub fn drag_over(tab: BrowserTab, target: Str, path: [(F64, F64)]) {
  for i, (x, y) in path {
    tab.point_at(css(target), x, y)
    if i == 0 { tab.pointer_down() }
  }

  tab.pointer_up()
}

// ## The tools, in sticks
// Places are from the first seed, to the right and down, once the view has been zoomed out.

// Each press of the minus key halves the camera's first scale, of 70 pixels to a stick.
pub fn zoom_out(tab: BrowserTab) {
  for _ in 0..6 { tab.press_in(css("canvas"), "-") }
}

pub fn point_at(tab: BrowserTab, right: Int, down: Int) {
  scale = 70.0 / 64.0
  tab.point_at(css("canvas"), 400.0 + F64(right) * scale, 300.0 + F64(down) * scale)
}

pub fn use_tool(tab: BrowserTab, tool: Str, places: [(Int, Int)]) {
  tab.click(tool)
  for i, (right, down) in places {
    point_at(tab, right, down)
    if i == 0 { tab.pointer_down() }
  }

  tab.pointer_up()
}

pub fn plant(tab: BrowserTab, right: Int) { use_tool(tab, "Seed", [(right, 0)]) }

pub fn put_post(tab: BrowserTab, right: Int) { use_tool(tab, "Wall", [(right, 0)]) }

// ## The notebook, links and leaving

// The dialog stays open if the name is refused, or asks before replacing.
pub fn keep(tab: BrowserTab, name: Str) {
  tab.click("Keep")
  tab.type("Name", name)
  tab.press("enter")
}

pub fn answer(tab: BrowserTab, button: Str) {
  tab.click(css("dialog.confirm button", text: button))
}

// Each entry's name, generation and number of pieces.
pub fn listed(tab: BrowserTab) -> List<Text> {
  tab.click("Notebook")
  cells = tab.texts(css("tbody :is(.name, td:nth-child(3), td:nth-child(4))"))
  tab.click("Close")
  cells.chunks(3).list().map(row => row.join(" "))
}

pub fn open_entry(tab: BrowserTab, name: Str) {
  for button in ["Notebook", "Open {name}"] { tab.click(button) }
}

pub fn delete_entry(tab: BrowserTab, name: Str) {
  for button in ["Notebook", "Delete {name}"] { tab.click(button) }
  answer(tab, "Delete")
  tab.click("Close")
}

pub fn compare(tab: BrowserTab, name: Str) {
  for button in ["Notebook", "Compare {name}"] { tab.click(button) }
}

// The link's address on this site.
pub fn copied_link(tab: BrowserTab) -> Text {
  tab.click("Copy link")
  whole = tab.copied() else panic("it was copied")
  expect whole.starts_with("http")
  "/#{whole.cut_text("/#").1 else panic("it has a fragment")}"
}

// Reloads, and returns whether the browser asked first. It mustn't have said anything else.
pub fn reload_asks(tab: BrowserTab) -> Bool {
  before = tab.browser_messages().size
  tab.reload()
  messages = tab.browser_messages()
  expect messages.size <= before + 1 and messages.all(message => message == "Leave site?")
  messages.size > before
}

// A browser that won't copy anything.
pub data ShutCopier {}

pub ShutCopier is Copier {
  fn write(self, text: Str) -> Copier.write { :refused }
}

// ## Reading the page

// The generation, the pieces on the table and in the box, and the symmetry.
pub fn figures(tab: BrowserTab) -> List<Text> {
  tab.texts(css("#generation, #laid, #box, #symmetry"))
}

pub fn generation(tab: BrowserTab) -> Int { figures(tab)[0].to_int() else panic("it's a number") }

// The gallery's figure whose button is pressed, if there is one.
pub fn chosen_scene(tab: BrowserTab) -> Text? {
  pressed = tab.texts(css(".gallery [aria-pressed=true]"))
  expect pressed.size <= 1
  pressed.first()
}

pub fn sticks_on_pad(tab: BrowserTab) -> Int { tab.count(css("line[aria-checked=true]")) }

// How many pieces each family has.
pub fn counts(tab: BrowserTab) -> List<Text> { tab.texts(css(".families .count")) }

pub fn tags(tab: BrowserTab) -> List<Text> { tab.texts(css(".tag")) }

pub fn has_said(tab: BrowserTab, words: Str) -> Bool { tab.has_text(css(".stage"), words) }

pub fn warns_of_earlier_figure(tab: BrowserTab) -> Bool {
  has_said(tab, "Your earlier figure isn't in the notebook. Undo brings it back.")
}

// ## Layout

pub fn overlaps(one: BoundingBox, other: BoundingBox) -> Bool {
  one.x < other.x + other.width
    and other.x < one.x + one.width
    and one.y < other.y + other.height
    and other.y < one.y + one.height
}

pub fn holds(outer: BoundingBox, inner: BoundingBox) -> Bool {
  outer.x <= inner.x
    and inner.x + inner.width <= outer.x + outer.width
    and outer.y <= inner.y
    and inner.y + inner.height <= outer.y + outer.height
}
