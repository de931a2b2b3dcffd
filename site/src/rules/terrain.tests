import ./fixtures { with_mound }

const middle = spot(3600, 2400)

test "piling raises a mound where it's asked for, and nowhere else" {
  (flat, piled) = (Terrain(), with_mound(middle))
  expect piled.height(middle) == flat.height(middle) + 1900
  expect 0 < piled.height(spot(3750, 2400)) - flat.height(spot(3750, 2400)) < 1000
  expect piled.height(spot(3900, 2400)) == flat.height(spot(3900, 2400))
}

test "raking a mound away returns all of its sand" {
  var terrain = with_mound(middle)
  expect terrain.spare_sand < sand_supply
  for _ in 0..12 { terrain.rake(middle) }
  expect terrain == Terrain()
}

test "no sand is piled on a path or in the sea" {
  center = each(spot(3600, 3000), spot(1100, 2000), spot(3600, 1200))
  expect with_mound(center).height(center) == Terrain().height(center)
}

test "dunes stop growing when the sand runs out" {
  var terrain = Terrain()
  for x in 1400..5600 by 5 { terrain.pile(spot(x, 2000)) }
  expect terrain.spare_sand == 0
  terrain.pile(spot(3600, 2700))
  expect terrain.height(spot(3600, 2700)) == Terrain().height(spot(3600, 2700))
}

test "the height between two posts lies between theirs" {
  terrain = with_mound(middle)
  (west, east) = (terrain.height(spot(3720, 2400)), terrain.height(spot(3760, 2400)))
  expect (terrain.height(spot(3730, 2400)) - (3 * west + east) / 4).abs() <= 1
}

test "the tools work up to the map's corners" {
  corner = spot(each(0, 7199), each(0, 2000, 3999))
  var terrain = with_mound(corner)
  for _ in 0..12 { terrain.rake(corner) }
  expect terrain.height(corner) == Terrain().height(corner)
}

test "at each post, the land is as high as the bare town and its dune" {
  terrain = with_mound(middle)
  for row in 0..rows - 1 {
    for column in 0..columns - 1 {
      at = spot(column * 40, row * 40)
      expect terrain.height(at) == town.bare_height(at) + terrain.dunes[row * columns + column]
    }
  }
}
