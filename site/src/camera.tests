test "the camera comes to show all of the figure, and little more" {
  var camera = Camera()
  for _ in 0..100 {
    camera.drift(Bounds { low: vec2(100, -50), high: vec2(200, 250) }, 0.1)
  }

  (top_left, bottom_right) = (camera.place_under(0.0, 0.0), camera.place_under(800.0, 600.0))
  expect top_left.x < 100 and bottom_right.x > 200
  expect -90 < top_left.y < -50 and 250 < bottom_right.y < 290
}

test "zooming keeps what's under the pointer, and stops the camera from following" {
  var camera = Camera()
  before = camera.place_under(100.0, 500.0)
  camera.move(Motion { x: 100.0, y: 500.0, scale: 0.5 })
  camera.drift(Bounds.around(vec2(900, 900)), 1)
  expect (camera.place_under(100.0, 500.0) - before).length() < 0.001 and camera.scale == 35
}
