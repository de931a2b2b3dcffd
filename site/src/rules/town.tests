import ./geometry { spot }

expect is_sea(spot(3600, 1000)) and not is_sea(spot(3600, 1500))

test "the beach rises from the water to the promenade, and the hotel towers over it" {
  expect bare_height(spot(4000, 1000)) == 0
  expect 0 < bare_height(spot(4000, 1800)) < bare_height(spot(4000, 2600)) < 900
  expect bare_height(spot(4000, 3100)) == 900
  expect bare_height(spot(4000, 3500)) == 8900
}

test "water, boardwalks and streets aren't open sand" {
  for at in [spot(3600, 900), spot(1100, 2000), spot(6000, 2100), spot(3600, 3100)] {
    expect open_sand_around(at) == 0
  }

  expect open_sand_around(spot(3600, 2700)) == 300
}
