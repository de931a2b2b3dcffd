test "a tall window shows the middle of the map, from top to bottom" {
  camera = Camera(400.0, 800.0)
  expect camera.spot_under(0.0, 0.0) == spot(2600, 0)
  expect camera.in_window(spot(3600, 2000)) == (200.0, 400.0)
  expect camera.in_meters() == Camera2d { top_left: vec2(26, 0), size: vec2(20, 40) }
}

test "zooming keeps the spot under the pointer" {
  var camera = Camera(720.0, 400.0)
  camera.follow(Motion { x: 100.0, y: 300.0, scale: 2.0 })
  expect camera.spot_under(100.0, 300.0) == spot(1000, 3000)
  expect camera.spot_under(200.0, 300.0) == spot(1500, 3000)
}

test "the map can't be dragged or shrunk out of the window" {
  var camera = Camera(720.0, 400.0)
  (dx, dy) = (each(-900.0, 900.0), each(-900.0, 900.0))
  camera.follow(Motion { x: 0.0, y: 0.0, dx, dy, scale: 0.5 })
  expect camera == Camera(720.0, 400.0)
}

test "any spot can be brought into the window, at any zoom" (at: Spot, about: Spot) {
  var camera = Camera(400.0, 800.0)
  camera.zoom_about(about, each(1.0, 2.5, 6.0))
  camera.show(at)
  (x, y) = camera.in_window(at)
  expect 0.0 <= x <= 400.0 and 0.0 <= y <= 800.0 and camera.spot_under(x, y) == at
}

const covered = Covered { above: 120.0, below: 80.0 }

test "on a sideways phone, the map's edges can be dragged as far as the scoreboard and the toolbar" {
  var camera = Camera(720.0, 400.0, covered: covered)
  expect camera.point_in_window(0, promenade_lamps_end).1 == 320.0
  camera.follow(Motion { x: 0.0, y: 0.0, dy: 900.0 })
  expect camera.point_in_window(0, 0) == (0.0, 120.0)
  camera.follow(Motion { x: 0.0, y: 0.0, dy: -900.0 })
  expect camera.point_in_window(0, map_depth) == (0.0, 320.0)
}

test "the toolbar doesn't move the map on a laptop or an upright phone" {
  (width, height) = each((1366.0, 650.0), (360.0, 640.0), (320.0, 480.0), (900.0, 500.0))
  expect Camera(width, height, covered: covered) == Camera(width, height)
}
