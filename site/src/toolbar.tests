import test_tabs { css }
import ./driving { holds, open_paused, overlaps }

with test_tabs

test "the tools, the colors, the counts and a notice don't cover each other on a phone" {
  set_time_limit(3m)
  tab = open_paused("Rivals")
  tab.set_storage_full(true)
  tab.press_in("Stick from 0, 1 to 0, 2", "space")
  tab.click("Pause")
  sizes = [(320, 568), (360, 640), (390, 800), (500, 800), (501, 800), (667, 375), (800, 360)]
  for (width, height) in sizes {
    tab.resize(width, height)
    stage = tab.bounding_box(css(".stage"))
    boxes = tab.bounding_boxes(css(".tools, .looks, .families, .notice p"))
    expect boxes.size == 4 and not tab.overflows_horizontally(css("html"))
    for i, box in boxes {
      expect holds(stage, box) and boxes[..i].all(other => not overlaps(box, other))
    }
  }
}
