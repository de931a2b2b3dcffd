expect spot(-5, 9000) == Spot { x: 0, y: 3999 }
expect turn_between(350, 10) == 20 and turn_between(10, 350) == -20
expect spot(100, 100).distance(spot(400, 500)) == 500
expect spot(100, 100).part_way(spot(500, 900), 1, 4) == spot(200, 300)

test "the sea is up the map, and the town is down it" {
  expect spot(500, 500).moved(seaward, 100) == spot(500, 400)
  expect spot(500, 500).moved(inland, 100) == spot(500, 600)
  expect spot(500, 500).moved(0, 100) == spot(600, 500)
}

test "a spot that's reached along a bearing lies on that bearing" (toward: Bearing) {
  middle = spot(3600, 2000)
  expect middle.bearing_to(middle.moved(toward, 1500)) == toward
}

test "a rectangle is measured from its nearest side or corner" {
  yard = Rectangle { left: 100, top: 100, right: 300, bottom: 200 }
  expect yard.distance(spot(150, 150)) == 0
  expect yard.distance(spot(150, 260)) == 60
  expect yard.distance(spot(330, 60)) == 50
}
