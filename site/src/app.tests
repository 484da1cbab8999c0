import test_tabs { BrowserTab, css, open_blank_tab, open_tab, wait }

with test_tabs

// The GPU is drawn in software, so it only draws while a test is looking.
fn open_with_gpu() -> BrowserTab {
  tab = open_blank_tab()
  tab.add_gpu()
  tab.resize(900, 640)
  tab.visit("/")
  tab.set_gpu_drawing(false)
  tab.set_frame_rate(10)
  tab
}

fn take_picture(tab: BrowserTab) {
  tab.set_gpu_drawing(true)
  wait(200ms)
  tab.set_gpu_drawing(false)
}

// The color at this many pixels right of and below the middle of the canvas.
fn color(tab: BrowserTab, x: F64, y: F64) -> (Int, Int, Int) {
  box = tab.bounding_box(css("canvas"))
  seen = tab.color_at(css("canvas"), box.width / 2.0 + x, box.height / 2.0 + y)
  (seen.r, seen.g, seen.b)
}

fn is_wood(seen: (Int, Int, Int)) -> Bool { seen.0 > 150 and seen.0 > seen.2 + 15 }
fn is_cloth(seen: (Int, Int, Int)) -> Bool { seen.0 < 70 and seen.2 < 90 }

test "the first toothpick lies across the middle of the cloth, even after the GPU is lost" {
  set_time_limit(3m)
  tab = open_with_gpu()
  wait(1s)
  take_picture(tab)
  expect is_wood(color(tab, 20.0, 0.0)) and is_cloth(color(tab, 0.0, 30.0))

  tab.lose_gpu(missing_for: 0s)
  wait(3s)
  take_picture(tab)
  expect is_wood(color(tab, 10.0, 0.0)) and is_cloth(color(tab, 0.0, 20.0))
}

test "a browser without WebGPU is told so" {
  expect open_tab("/").is_visible("The figure can't be drawn, because this browser has no WebGPU.")
}
