// README.md's first experiment, step by step, in a window where the camera follows the figure.
import test_tabs { css, open_blank_tab, wait }
import ./driving { click_at, click_bar, counts, figures, lay }

with test_tabs

test "the first experiment runs as README.md shows it" {
  set_time_limit(6m)
  tab = open_blank_tab()
  tab.add_gpu()
  tab.resize(1280, 800)
  tab.visit("/")
  tab.set_gpu_drawing(false)
  tab.set_frame_rate(5)

  tab.click("Toothpick")
  wait(10s)
  tab.click("Pause")

  tab.point_at(css(".bars"), 7.5, -4.0)
  expect tab.has_text(css(".legend"), "Generation 8 laid 8 pieces.")
  click_bar(tab, 8)
  expect figures(tab) == ["8", "43", "99,957", "2-fold, 2 mirrors"]

  lay(tab, 12)
  expect figures(tab)[..2] == ["20", "207"]
  expect tab.texts(css(".repeats button")) == ["17–20 repeat 9–12"]

  wait(2s)
  canvas = tab.bounding_box(css("canvas"))
  click_at(tab, canvas.width - 60.0, canvas.height - 60.0)
  lay(tab, 1)
  expect figures(tab) == ["21", "224", "99,776", "None"] and counts(tab) == ["223", "1"]
  expect tab.is_visible("Broke in generation 21")

  tab.click("Undo")
  expect figures(tab) == ["20", "207", "99,793", "2-fold, 2 mirrors"]
}
