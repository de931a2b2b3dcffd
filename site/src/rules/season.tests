import ./fixtures { at_sunrise, flawless_season, shade_well }
import ./geometry { spot }

// A season in which each of the first nights was left alone.
fn left_alone(nights: Size, take season: Season = Season.first()) -> Season {
  for _ in 0..nights { season.enter(at_sunrise(season.dusk())) }
  season
}

expect Season.first().dusk() == Night.first()

test "two nights that are left alone save 106 turtles, and earn no star" {
  set_time_limit(2m)
  season = left_alone(2)
  expect season.outcomes == [
    Outcome { swimming: 65, waiting: 107, stars: 0 },
    Outcome { swimming: 41, waiting: 156, stars: 0 },
  ]
  expect (season.dusk().number, season.saved(), season.stars()) == (3, 106, 0)
}

test "only the first morning of a night is entered, and never one that's still dark" {
  set_time_limit(2m)
  var season = Season.first(), night = Night.first()
  shade_well(edit night)
  season.enter(night)
  expect season == Season.first()

  won = at_sunrise(night)
  for attempt in [won, won, at_sunrise(Night.first())] { season.enter(attempt) }
  expect season.outcomes == [Outcome { swimming: 172, waiting: 0, stars: 3 }]
    and season.saved() == 172
}

test "the hoods and the dunes of the morning carry on, even through a save" {
  set_time_limit(2m)
  var season = Season.first(), morning = at_sunrise(Night.first())
  shade_well(edit morning)
  morning.rake(spot(1700, 2700))
  season.enter(morning)
  expect season.dusk() == morning.next()
  expect json.decode<Season>(json.encode(season)).dusk() == morning.next()
}

test "a season has 1,420 eggs, and a worse one leaves the record standing" {
  set_time_limit(5m)
  var season = left_alone(1, flawless_season(7))
  best = season.saved()
  expect season.is_finished() and not season.is_under_way() and season.record == best
  expect left_alone(1, season) == season

  season.start_over()
  expect season.dusk() == Night.first() and season.saved() == 0 and season.record == best

  season = left_alone(8, season)
  expect season.outcomes.size == 8 and season.saved() + season.waiting() == 1420
  expect season.saved() < best and season.record == best
}

test "a season that's given up sets no record" {
  var season = flawless_season(7)
  expect season.is_under_way()
  season.start_over()
  expect season == Season.first() and not season.is_under_way()
}

test "a save that no season could have made can't be read" {
  good = json.encode(flawless_season(8))
  expect json.try_decode<Season>(good) is not none

  ninth = json.fill(`{"swimming":?,"waiting":0,"stars":3}`, eggs_on(9))
  for bad in [
    `{}`,
    good[..good.size / 2],
    good.replace(`"swimming":172`, `"swimming":171`),
    good.replace(`"stars":3`, `"stars":4`),
    good.replace(`"stars":3}]`, `"stars":3},` + ninth + "]"),
    good.replace(`"record":1420`, `"record":1419`),
    good.replace(`"dunes":[0,`, `"dunes":[`),
    good.replace(",0,", ",1900,"),
    good.replace(`"aim":100`, `"aim":360`),
  ] {
    expect json.try_decode<Season>(bad) is none
  }
}
