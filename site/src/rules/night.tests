import ./colony { Blame, Nest, Tally }
import ./fixtures { at_sunrise, lamp_at, shade_well, smooth_beach }
import ./geometry { inland, seaward }
import ./outcome { Outcome }
import ./season { Season }
import ./ticks { ticks_per_second }
import ./town
import ./way_home

test "left alone, the town strands many hatchlings, and blames its lamps" {
  colony = at_sunrise(Night.first()).colony
  tally = colony.tally()
  expect tally.crawling == 0 and tally.swimming + tally.waiting == colony.laid
  expect tally.waiting > colony.laid / 2
  expect colony.blame().sum(blame => blame.stranded) == tally.waiting
  expect colony.blame()[0].source is not none
}

test "with care, every hatchling swims and nobody needs a flashlight" {
  var night = Night.first()
  shade_well(edit night)
  expect way_home.dark_checkpoints(night.lamps, night.beach.terrain).is_empty()

  // A hatchling that goes along a fresh trail can wear itself out, so rake behind the people too.
  for _ in 0..90 * ticks_per_second {
    night.step()
    footprint = night.beach.footprints.last_where(print => print.at.y < 2200) else continue
    night.rake(footprint.at)
  }

  morning = at_sunrise(night)
  expect morning.colony.tally() == Tally { swimming: morning.colony.laid }
  expect not morning.walkers.any(walker => walker.needed_flashlight)
}

test "even the moonless night can be won, with the sand that there is" {
  var night = Night.first().next().next().next().next()
  expect night.beach.moon == :dark
  shade_well(edit night)

  morning = at_sunrise(night)
  expect morning.colony.tally().swimming * 10 >= morning.colony.laid * 9
  expect not morning.walkers.any(walker => walker.needed_flashlight)
}

test "turning every hood inland brings out flashlights" {
  var night = Night.first()
  for source in Source.all { night.turn_hood(source, 90) }

  morning = at_sunrise(night)
  expect morning.walkers.count(walker => walker.needed_flashlight) >= 6
}

// One nest, on a night when the town's lamps are all out.
fn blackout(take walkers: List<Walker>) -> Night {
  colony = Colony([Nest { at: spot(3600, 2400), due: 100, eggs: 5 }])
  Night { ..Night.first(), lamps: [], colony, walkers }
}

test "a flashlight that sweeps over an erupting nest lures its hatchlings" {
  night = blackout([Walker(spot(2400, 3120), [spot(5000, 3120)], 0)])
  expect at_sunrise(night).colony.tracks.any(track => track.lure == :flashlight)
}

test "a flashlight that points away from the hatchlings makes no difference to them" {
  var night = blackout([Walker(spot(3600, 3120), [spot(6000, 3120)], 0)])
  for _ in 0..120 { night.step() }
  expect night.flashlights().size == 1 and night.colony.tally().crawling > 0
  expect at_sunrise(night).colony == at_sunrise(blackout([])).colony
}

test "a lamp that no hatchling sees can still keep a flashlight off, by lighting the street" {
  lamp = lamp_at(spot(3000, 2990), inland)
  unlit = blackout([Walker(spot(2700, 3120), [spot(3300, 3120)], 60)])
  expect at_sunrise(unlit).colony.tracks.any(track => track.lure == :flashlight)
  expect at_sunrise(Night { ..unlit, lamps: [lamp] }).colony == at_sunrise(blackout([])).colony
}

test "a lamp lures the hatchlings until the player hides it, with its hood or with a dune" {
  var night = Night { ..blackout([]), lamps: [lamp_at(spot(3600, 3250), seaward)] }
  expect at_sunrise(night).colony.tally() == Tally { waiting: 5 }

  if each(true, false) {
    night.turn_hood(:garden, inland)
  } else {
    for x in 3000..=4200 by 10 { night.pile(spot(x, 2750)) }
  }

  expect at_sunrise(night).colony == at_sunrise(Night { ..night, lamps: [] }).colony
}

test "someone who crosses the beach leaves a footprint at each pace, from the water to the street" {
  start = spot(3600, 1500)
  morning = at_sunrise(Night {
    ..Night.first(),
    beach: smooth_beach(),
    colony: Colony([]),
    walkers: [Walker(start, [spot(3600, 3120)], 0)],
  })

  expect morning.beach.footprints.map(footprint => footprint.at.y - start.y)
    == List.filled_by(33, pace => 44 * (pace + 1))
}

test "hatchlings struggle through the footprints that someone left earlier in the night" {
  quiet = Night {
    ..Night.first(),
    beach: smooth_beach(),
    lamps: [],
    colony: Colony([Nest { at: spot(3600, 2200), due: 400, eggs: 10 }]),
    walkers: [],
  }

  passer_by = Walker(spot(3000, 1900), [spot(4200, 1900)], 0)
  (smooth, trodden) = (at_sunrise(quiet), at_sunrise(Night { ..quiet, walkers: [passer_by] }))
  lost = smooth.colony.turtles.sum(turtle => turtle.yolk)
    - trodden.colony.turtles.sum(turtle => turtle.yolk)

  // Without any slips, the climb out would cost each of them just five more units.
  expect lost > 15 * 10
}

test "the sun waits for the last person, and rises as they reach their door" {
  door = spot(2400, 3120)
  var night = Night {
    ..Night.first(),
    colony: Colony([]),
    walkers: [Walker(spot(2360, 3120), [door], 0), Walker(spot(2000, 3120), [door], 50)],
  }

  // The second sets off on the fiftieth tick, and four meters take a hundred ticks.
  for _ in 0..148 { night.step() }
  expect night.sunrise is none and night.walkers.map(walker => walker.is_home()) == [true, false]
  night.step()
  expect night.sunrise == 149 and night.walkers.all(walker => walker.at == door)
}

test "the sun waits for a nest that hasn't erupted, and for its last hatchling" {
  nest = Nest { at: spot(3600, 1600), due: 300, eggs: 2 }
  morning = at_sunrise(Night { ..Night.first(), colony: Colony([nest]), walkers: [] })
  expect morning.colony.turtles.size == 2 and morning.sunrise == morning.colony.last_moved.max()
}

test "a neon sign can't be given a hood" {
  var night = Night.first()
  night.turn_hood(:hotel, 90)
  expect night.lamps == lamps.at_first
}

test "the rake smooths just the footprints that it reaches" {
  var night = Night.first()
  (near, far) = (night.beach.footprints[0].at, night.beach.footprints[10].at)
  night.rake(near)
  expect not night.beach.is_in_footprint(near) and night.beach.is_in_footprint(far)
}

test "the rake leaves the crest of a dune that's outside its ring" {
  crest = spot(3600, 2400)
  var night = Night.first()
  for _ in 0..60 { night.pile(crest) }
  height = night.beach.terrain.height(crest)
  for _ in 0..60 { night.rake(crest.moved(0, dune_radius + 30)) }
  expect night.beach.terrain.height(crest) == height
}

test "the next night has less moon, lower dunes, a new sign and three hoods astray" {
  (first, second) = (Night.first(), Night.first().next())
  expect second.number == 2 and second.beach.moon == :gibbous
  expect second.beach.terrain.spare_sand > first.beach.terrain.spare_sand
  expect second.lamps.last() == lamps.kiosk_sign
  expect second.next().lamps.map(lamp => lamp.source)
    == second.lamps.map(lamp => lamp.source) + [Source.lantern]
  expect first.lamps.count(lamp => not second.lamps.has(lamp)) == 3
}

test "each dusk can be begun again from its number and its layout" {
  var night = Night.first()
  for number in 1..=8 {
    expect Night.at_dusk(number, night.layout()) == night
    night.turn_hood(:market, 40 * number)
    night.pile(spot(2000 + 400 * number, 2500))
    night = night.next()
  }
}

// The first night, left untouched for 45 seconds.
fn with_fourteen_waiting() -> Night {
  var night = Night.first()
  for _ in 0..45 * ticks_per_second { night.step() }
  expect night.colony.tally() == Tally { crawling: 44, waiting: 14 } and night.rescues_left == 10
  night
}

fn waiting_in(night: Night) -> List<Size> {
  var waiting = List<Size>()
  for k, turtle in night.colony.turtles {
    if turtle.status == :waiting { waiting.push(k) }
  }

  waiting
}

test "a rescued turtle is let go by the water with no track, and a lamp can lure it again" {
  var night = with_fourteen_waiting()
  tracks = copy night.colony.tracks
  first = waiting_in(night).min_by(k => night.colony.last_moved[k]) else panic("none is waiting")
  night.rescue(first)
  turtle = copy night.colony.turtles[first]
  expect turtle.at.x == 2984 and 0 < turtle.at.y - town.shore_at(2984) <= 100
  expect turtle.heading == seaward and night.colony.tracks == tracks
  expect night.colony.tally() == Tally { crawling: 45, waiting: 13 } and night.rescues_left == 9

  for _ in 0..colony.ticks_per_crawl { night.step() }
  expect night.colony.tracks.filter(track => track.from == turtle.at).map(track => track.lure)
    == [some(Source.garden)]
}

test "shading the lamps late, with no rescue, saves 131" {
  var night = with_fourteen_waiting()
  shade_well(edit night)
  colony = at_sunrise(night).colony
  expect colony.tally() == Tally { swimming: 131, waiting: 41 }
  expect colony.blame()
    == [Blame { source: :garden, stranded: 31 }, Blame { source: :terrace, stranded: 10 }]
}

test "any ten that are then rescued crawl into the sea, and count for the stars and the season" {
  set_time_limit(2m)
  var night = with_fourteen_waiting()
  shade_well(edit night)
  skipped = each(0, 4)
  rescued = waiting_in(night)[skipped..skipped + 10].map(k => k)
  for k in rescued { night.rescue(k) }

  // Turtles don't affect each other, so these two tens cover any other.
  morning = at_sunrise(night)
  for k in rescued {
    var at = night.colony.turtles[k].at, strides = 0
    for track in morning.colony.tracks[night.colony.tracks.size..] {
      if track.from != at or town.is_sea(at) { continue }
      expect track.lure is none
      (at, strides) = (track.to, strides + 1)
    }

    expect town.is_sea(at) and 5 <= strides <= 10
  }

  expect Outcome.of(morning) == Outcome { swimming: 141, waiting: 31, stars: 2 }
  expect morning.colony.blame()
    == [Blame { source: :garden, stranded: 21 }, Blame { source: :terrace, stranded: 10 }]

  var season = Season.first()
  season.enter(morning)
  expect season.saved() == 141 and season.dusk().rescues_left == 10
}

test "an eleventh rescue is refused, and so is one after sunrise" {
  var night = with_fourteen_waiting()
  var morning = at_sunrise(night)
  expect morning.rescue(waiting_in(morning)[0]) fails Refusal.after_sunrise
  expect morning.rescues_left == 10 and morning.next().rescues_left == 10

  for k in waiting_in(night)[..10].map(k => k) { night.rescue(k) }
  expect night.rescue(waiting_in(night)[0]) fails Refusal.none_left
  expect night.colony.tally() == Tally { crawling: 54, waiting: 4 } and night.rescues_left == 0
}

test "a turtle that's stranded again can be rescued again, and reaches the sea though it's spent" {
  // A second nest keeps the sun down.
  nests = [0, 9000].map(due => Nest { at: spot(3600, 2400), due, eggs: 1 })
  lamp = lamp_at(spot(3600, 3250))
  var night = Night {
    ..blackout([]),
    colony: Colony(nests),
    lamps: [lamp],
    beach: Beach { ..smooth_beach(), moon: :dark },
  }

  for _ in 0..3000 {
    night.step()
    if not waiting_in(night).is_empty() { night.rescue(0) }
  }

  expect night.rescues_left == 8 and night.colony.tally() == Tally { swimming: 1 }
  expect night.colony.turtles[0].yolk < 2 and night.colony.blame().is_empty()
}

type Move = turn(Source, Bearing) | pile(Spot) | rake(Spot) | watch(ticks: u8) | rescue(which: u8)

test "whatever the player does, the sun rises and every stranding has a cause" (moves: List<Move>) {
  set_time_limit(5m)
  nests =
    [spot(1300, 2900), spot(3600, 2300), spot(6100, 2400)].map(at => Nest { at, due: 0, eggs: 2 })
  var night = Night { ..Night.first(), colony: Colony(nests), walkers: [] }
  for move in moves {
    match move {
      :turn(source, toward) => night.turn_hood(source, toward)
      :pile(at) => for _ in 0..10 { night.pile(at) }
      :rake(at) => night.rake(at)
      :watch(ticks) => for _ in 0..ticks { night.step() }
      :rescue(which) => {
        waiting = waiting_in(night)
        if waiting.is_empty() or night.sunrise is not none or night.rescues_left == 0 { continue }
        night.rescue(waiting[Int(which) % waiting.size])
      }
    }
  }

  colony = at_sunrise(night).colony
  expect colony.tally().swimming + colony.blame().sum(blame => blame.stranded) == 6
}
