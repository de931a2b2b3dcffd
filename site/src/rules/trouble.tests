import ./fixtures { at_sunrise, dusk_of, shade_well }
import ./hatchling { Hatchling }
import ./lamps { Lamp }
import ./night { Night }
import ./outcome { Outcome }
import ./outlook { Outlook }
import ./season { Season }
import ./sight
import ./terrain { Terrain }
import ./town
import ./way_home

fn well_shaded_morning(number: Size) -> Night {
  var night = dusk_of(number)
  shade_well(edit night)
  at_sunrise(night)
}

fn lantern_of(night: Night) -> Lamp { night.lamp(:lantern) else panic("there's no lantern") }

test "a quiet night's hoods and ridges earn fewer than three stars on one that has a trouble" {
  set_time_limit(2m)
  expect Outcome.of(well_shaded_morning(each(3, 4, 6, 7, 8))).stars < 3
}

test "a lantern stands on the sand on nights 3 and 8 alone, in different places" {
  places = List.filled_by(8, k => dusk_of(k + 1).lamp(:lantern)?.at)
  [none, none, some(third), none, none, none, none, some(eighth)] =
    places else panic("it's out on other nights")
  expect not third.is_within(1000, eighth)
  expect town.open_sand_around(third) > 0 and town.open_sand_around(eighth) > 0
}

test "the lantern lures hatchlings as the arrows foretell, and takes the blame" {
  set_time_limit(2m)
  morning = well_shaded_morning(3)
  expect morning.colony.blame()[0].source == :lantern
  expect Outlook.of(morning).forecasts.any(arrows => arrows[0].lure == :lantern)
}

test "the lantern rides up on a dune, and comes down when that's raked" {
  var night = dusk_of(3)
  low = lantern_of(night)
  for _ in 0..10 { night.pile(low.at) }
  expect lantern_of(night).height > low.height + 1000
  for _ in 0..20 { night.rake(low.at) }
  expect lantern_of(night) == low
}

test "a hatchling from which a dune hides the lantern crawls as it would with no lantern" {
  var night = dusk_of(3)
  for (source, toward) in fixtures.path_aims { night.turn_hood(source, toward) }
  turtle = Hatchling(lantern_of(night).at.moved(180, 600), 7)
  others = night.lamps.filter(lamp => lamp.source != :lantern)
  expect turtle.crawled(night.beach, night.lamps).lure == :lantern

  for _ in 0..5 { night.pile(turtle.at.moved(0, 300)) }
  expect not sight.can_see(lantern_of(night), turtle.at, night.beach.terrain)
  expect turtle.crawled(night.beach, night.lamps) == turtle.crawled(night.beach, others)
}

test "one hood is jammed toward the nests on nights 4 and 8, and it turns again the next night" {
  number = each(1..=8)
  var night = dusk_of(number)
  for source in Source.all { night.turn_hood(source, 77) }
  stuck = night.lamps.filter(lamp => lamp.hood is some(aim) and aim != 77)
  expected: List<Source> = match number {
    4 => [:garden]
    8 => [:corner]
    else => []
  }

  expect stuck.map(lamp => lamp.source) == expected
  for lamp in stuck {
    expect night.colony.nests.any(nest => sight.can_see(lamp, nest.at, Terrain()))
    expect Outlook.of(night).forecasts.any(arrows => arrows[0].lure == lamp.source)
  }
}

test "on night 6 alone a lamp is dead, and people and hatchlings fare as if it weren't there" {
  set_time_limit(2m)
  for number in 1..=8 {
    dead = dusk_of(number).lamps.filter(lamp => lamp.is_dead()).map(lamp => lamp.source)
    expect dead == if number == 6 { [Source.terrace] } else { [] }
  }

  var night = dusk_of(6)
  night.turn_hood(:terrace, seaward)
  others = night.lamps.filter(lamp => lamp.source != :terrace)
  for at in way_home.checkpoints + night.colony.nests.map(nest => nest.at) {
    expect night.beach.panorama(at, night.lamps) == night.beach.panorama(at, others)
  }

  expect Outlook.of(night).dark_spots == way_home.dark_checkpoints(others, night.beach.terrain)
  expect not at_sunrise(night).colony.tracks.any(track => track.lure == :terrace)
  expect well_shaded_morning(6).people_left_in_the_dark() > 0
}

test "on night 7 alone, twelve strollers trample the way to the sea, and the sun waits for them" {
  set_time_limit(2m)
  expect List.filled_by(8, k => dusk_of(k + 1).walkers.size) == [12, 12, 12, 12, 12, 12, 24, 12]

  (dusk, morning) = (dusk_of(7), well_shaded_morning(7))
  fresh = morning.beach.footprints[dusk.beach.footprints.size..]
  for nest in dusk.colony.nests {
    expect fresh.count(print => (print.at.x - nest.at.x).abs() <= 22 and print.at.y < nest.at.y)
      >= 10
  }

  expect morning.walkers.count(walker => walker.is_home()) == 24
  expect morning.people_left_in_the_dark() == 0 and morning.colony.blame()[0].source is none
}

// One sweep of the shovel, which piles sand every `step` centimeters.
fn ridge(edit night: Night, from: Spot, to: Spot, step: Int = 20) {
  piles = from.distance(to) / step
  for k in 0..=piles { night.pile(from.part_way(to, k, piles)) }
}

// A low bank round the lantern's seaward half.
fn screen_the_lantern(edit night: Night) {
  for toward in 170..=370 by 10 {
    night.pile(lantern_of(night).at.moved(geometry.bearing(toward), 330))
  }
}

// Takes back all the sand, and then builds just what the night needs.
fn prepare(edit night: Night) {
  for x in 100..7200 by 100 {
    for y in 2100..2900 by 100 {
      for _ in 0..4 { night.rake(spot(x, y)) }
    }
  }

  for (source, toward) in fixtures.path_aims { night.turn_hood(source, toward) }
  ridge(edit night, spot(3580, 2830), spot(4860, 2830))

  // The jammed lamp is taller than a sign, so this ridge has to be higher, and nearer to the nests.
  if night.number == 4 {
    ridge(edit night, spot(2100, 2650), spot(3600, 2650), step: 10)
  } else {
    ridge(edit night, spot(2020, 2830), spot(3300, 2830))
  }

  if night.number is 3 | 8 { screen_the_lantern(edit night) }
  if night.number == 6 { night.turn_hood(:bar, 60) }
  if night.number == 8 { ridge(edit night, spot(5450, 2600), spot(5550, 2400)) }
}

// As each nest erupts, two taps of the rake clear its way to the sea.
fn rake_for_each_nest(edit night: Night) {
  for nest in copy night.colony.nests {
    while night.tick < nest.due { night.step() }
    for y in [1550, 1900] { night.rake(spot(nest.at.x, y)) }
  }
}

test "with the shovel, the rake and the hoods, a player can earn all 24 stars in one season" {
  set_time_limit(5m)
  var season = Season.first()
  while not season.is_finished() {
    var night = season.dusk()
    prepare(edit night)
    if night.number == 7 { rake_for_each_nest(edit night) }
    season.enter(at_sunrise(night))
  }

  expect season.outcomes.map(outcome => outcome.stars) == [3, 3, 3, 3, 3, 3, 3, 3]
}
