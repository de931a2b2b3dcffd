import ./terrain { Terrain }

test "every nest is on the open sand, and they erupt one after another" (seed: u32) {
  var rng = random.new(seed)
  laid = nests(edit rng)
  expect laid.map(nest => nest.due / ticks_per_second) == [18, 33, 48, 63, 78]
  expect laid.all(nest => town.open_sand_around(nest.at) > 300 and nest.eggs >= 30)
}

test "the day's footprints lie on the sand, mostly between the nests and the sea" (seed: u32) {
  var rng = random.new(seed)
  trails = footprints(edit rng)
  expect trails.all(footprint => town.open_sand_around(footprint.at) > 0)
  expect trails.count(footprint => footprint.at.y < 2120) > 124 / 2
}

test "on the 35th night a trail strays into the water, and leaves no footprints there" {
  var rng = random.new(35)
  trails = footprints(edit rng)
  expect 110 < trails.size < 124 and not trails.any(footprint => town.is_sea(footprint.at))
}

test "everyone gets to a front door, and nobody treads on a nest" (seed: u32) {
  set_time_limit(2m)
  var rng = random.new(seed)
  (laid, flat) = (nests(edit rng), Terrain())
  for start in walkers(edit rng) + strollers(edit rng) {
    var walker = copy start
    for tick in 0..150 * ticks_per_second {
      footprint = walker.walk(tick, [], flat) else continue
      expect not laid.any(nest => nest.at.is_within(50, footprint.at))
    }

    expect walker.is_home() and doors.has(walker.at)
  }
}
