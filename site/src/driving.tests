// Steps that the page's tests share.
import test_tabs { BoundingBox, BrowserTab, css, open_tab }
import ./copying { Copier }

// Chooses a scene, and pauses it with only its seeds laid.
pub fn pause_at_start(tab: BrowserTab, scene: Str) {
  tab.click(scene)
  tab.click("Pause")
}

pub fn open_paused(scene: Str) -> BrowserTab {
  tab = open_tab("/")
  tab.set_frame_rate(10)
  pause_at_start(tab, scene)
  tab
}

pub fn lay(tab: BrowserTab, generations: Int) {
  for _ in 0..generations { tab.click("Lay one generation") }
}

// The generation, the pieces on the table and in the box, and the symmetry.
pub fn figures(tab: BrowserTab) -> List<Text> {
  tab.texts(css("#generation, #laid, #box, #symmetry"))
}

// Positions are in pixels from the canvas's top left corner.
pub fn click_at(tab: BrowserTab, x: F64, y: F64) {
  tab.point_at(css("canvas"), x, y)
  tab.pointer_down()
  tab.pointer_up()
}

pub fn drag_over(tab: BrowserTab, target: Str, path: [(F64, F64)]) {
  for i, (x, y) in path {
    tab.point_at(css(target), x, y)
    if i == 0 { tab.pointer_down() }
  }

  tab.pointer_up()
}

pub fn overlaps(one: BoundingBox, other: BoundingBox) -> Bool {
  one.x < other.x + other.width
    and other.x < one.x + one.width
    and one.y < other.y + other.height
    and other.y < one.y + one.height
}

pub fn holds(outer: BoundingBox, inner: BoundingBox) -> Bool {
  outer.x <= inner.x
    and inner.x + inner.width <= outer.x + outer.width
    and outer.y <= inner.y
    and inner.y + inner.height <= outer.y + outer.height
}

// A browser that won't copy anything.
pub data ShutCopier {}

pub ShutCopier is Copier {
  fn write(self, text: Str) -> Copier.write { :refused }
}
