import ./beach { Footprint }
import ./fixtures { lamp_at, smooth_beach }
import ./geometry { spot }

fn after_ticks(ticks: Size, lamps: [Lamp]) -> Colony {
  beach = smooth_beach()
  var colony = Colony([
    Nest { at: spot(1700, 2200), due: 0, eggs: 2 },
    Nest { at: spot(3500, 1900), due: 100, eggs: 5 },
    Nest { at: spot(5300, 2300), due: 200, eggs: 3 },
  ])
  for tick in 0..ticks {
    colony.hatch(tick)
    colony.crawl(tick, beach, lamps)
  }

  colony
}

test "a nest stays shut until it's due, and then empties" {
  expect after_ticks(100, []).nests.map(nest => nest.eggs) == [0, 5, 3]
  expect after_ticks(170, []).nests.map(nest => nest.eggs) == [0, 0, 3]
  expect after_ticks(170, []).tally() == Tally { crawling: 7 }
  expect not after_ticks(0, []).is_settled() and not after_ticks(250, []).is_settled()
}

test "on a dark beach they all swim, and nothing is blamed" {
  colony = after_ticks(1200, [])
  expect colony.tally() == Tally { swimming: 10 } and colony.is_settled()
  expect colony.blame().is_empty() and colony.tracks.all(track => track.lure is none)
}

test "each lamp is blamed for the nest beside it, and the tracks say the same" {
  lamps = [lamp_at(spot(1700, 3250), source: :bakery), lamp_at(spot(5300, 3250), source: :corner)]
  colony = after_ticks(1200, lamps)
  expect colony.tally() == Tally { swimming: 5, waiting: 5 }
  expect colony.blame()
    == [Blame { source: :corner, stranded: 3 }, Blame { source: :bakery, stranded: 2 }]

  in_town = colony.tracks.filter(track => track.to.y > 2800)
  expect in_town.size > 100
  expect in_town.all(track => track.lure == if track.to.x < 3500 { :bakery } else { :corner })
}

test "a turtle's tracks run end to end, from its nest to where it stops" {
  (beach, nest) = (smooth_beach(), spot(3500, 2200))
  lamps: List<Lamp> = if each(true, false) { [lamp_at(spot(3500, 3250))] } else { [] }
  var colony = Colony([Nest { at: nest, due: 0, eggs: 1 }])
  for tick in 0..1200 {
    colony.hatch(tick)
    colony.crawl(tick, beach, lamps)
  }

  expect colony.is_settled() and colony.tracks.size > 50
  expect colony.tracks.map(track => track.from) + [colony.turtles[0].at]
    == [nest] + colony.tracks.map(track => track.to)
}

test "the fans of tracks point to the sea, or to the lamp that they name" {
  (bakery, corner) = (spot(1700, 3250), spot(5300, 3250))
  lamps = [lamp_at(bakery, source: :bakery), lamp_at(corner, source: :corner)]
  lure: Source? = each(none, some(Source.bakery), some(Source.corner))
  fan = after_ticks(1200, lamps).tracks.filter(track => track.lure == lure)
  on_course = fan.count(track => {
    goal = match lure {
      some(:bakery) => bakery
      some(_) => corner
      none => spot(track.from.x, 0)
    }

    track.to.distance(goal) < track.from.distance(goal)
  })

  // A hatchling comes out facing any way, and may take three strides to turn round.
  expect fan.size > 100 and on_course >= fan.size - 3 * 5
}

test "turtles that wear themselves out are blamed on no lamp, and swimmers on nothing at all" {
  pitted = List.filled_by(400, k => Footprint {
    at: spot(1300 + k % 20 * 40, 1500 + k / 20 * 40),
    toward: 0,
  })

  beach = Beach { ..smooth_beach(), footprints: pitted }
  var colony = Colony([
    Nest { at: spot(1700, 2200), due: 0, eggs: 2 },
    Nest { at: spot(5300, 2300), due: 0, eggs: 3 },
  ])
  for tick in 0..2000 {
    // The eastern nest follows a lamp for a moment, and then finds the sea.
    lamps: List<Lamp> = if tick < 60 { [lamp_at(spot(5300, 3250))] } else { [] }
    colony.hatch(tick)
    colony.crawl(tick, beach, lamps)
  }

  expect colony.turtles.count(
    turtle => turtle.status == :swimming and turtle.misled_by() == :garden
  ) == 3
  expect colony.blame() == [Blame { source: none, stranded: 2 }]
}

test "the legend has the blame, and then the lures that stranded nobody" {
  at_sea = lamp_at(spot(2600, 1100), source: :pier)
  colony = after_ticks(1500, [at_sea, lamp_at(spot(5300, 3250), source: :corner)])
  expect colony.legend()[0] == Blame { source: :corner, stranded: 3 }
  expect colony.legend()[1..]
      .map(entry => (entry.source?.name else "none", entry.stranded))
      .sorted()
    == [("none", 0), ("pier", 0)]
  expect after_ticks(0, []).legend().is_empty()
}

test "the nearest turtle ashore is chosen if it's in reach, and in a tie the first hatched" {
  (west, east) = (spot(3000, 2000), spot(3100, 2000))
  var colony = Colony([east, west].map(at => Nest { at, due: 0, eggs: 1 }))
  colony.hatch(0)
  expect [3049, 3050, 3180, 3181].map(x => colony.nearest_ashore(spot(x, 2000), 80) else -1)
    == [1, 0, 0, -1]

  settled = after_ticks(1200, [lamp_at(spot(1700, 3250))])
  expect settled.tally().swimming > 0 and settled.tally().waiting > 0
  for k, turtle in settled.turtles {
    expect settled.nearest_ashore(turtle.at, 80)
      == if turtle.status == :waiting { some(k) } else { none }
  }
}
