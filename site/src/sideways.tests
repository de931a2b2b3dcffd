// A phone that's held sideways has little height to share between the map and the toolbar.
import test_tabs { BrowserTab, css, wait }
import ./page_steps {
  MapView, boxes_overlap, hood_reach, lies_within, night_after, open_running, reach_morning, resize,
  saved_season, slide,
}
import ./rules/fixtures { at_sunrise, flawless_season }
import ./rules/geometry { Spot, spot }
import ./rules/lamps { Source }
import ./rules/night { Night }
import ./rules/season { Season }
import ./rules/town { promenade }

with test_tabs

const toolbar = ".toolbar > *"
const every_panel = ".toolbar > *, .scoreboard > *, .troubles"

fn are_clear(tab: BrowserTab, night: Night, places: [Spot], panels: Str) -> Bool {
  (map, window) = (MapView.of(tab, night), tab.bounding_box(css("canvas")))
  covers = tab.bounding_boxes(css(panels))
  places
    .map(at => map.box_around(at, hood_reach))
    .all(box => lies_within(box, window) and not covers.any(cover => boxes_overlap(box, cover)))
}

// It drags the map down a little at a time, beside the pier, where there's no lamp to catch.
fn can_be_dragged_into_sight(tab: BrowserTab, night: Night, at: Spot) -> Bool {
  for _ in 0..8 {
    if are_clear(tab, night, [at], every_panel) { return true }
    slide(tab, 20.0, 150.0, 0.0, 40.0)
  }

  false
}

fn place_of(night: Night, source: Source) -> Spot {
  night.lamp(source)?.at else panic("the town has no such lamp")
}

test "the waiting turtles and the promenade's lamps can be seen and tapped without moving the map" {
  set_time_limit(20m)
  (width, height) = each((640, 360), (667, 375), (844, 390))
  var night = night_after(45)
  tab = open_running(has_touch: true)
  resize(tab, width, height)
  wait(45s - 400ms)
  tab.tap("Pause")

  waiting =
    night.colony.turtles.filter(turtle => turtle.status == :waiting).map(turtle => turtle.at)
  five: List<Source> = [:bakery, :market, :garden, :terrace, :corner]
  expect waiting.size == 14 and tab.texts(css(".waiting dd")) == ["14"]
  expect are_clear(tab, night, waiting + five.map(source => place_of(night, source)), toolbar)

  map = MapView.of(tab, night)
  turtle = night.colony.turtles.find_where(it => it.status == :waiting and it.at.x == 2658)
    else panic("no turtle waits there")
  map.tap(tab, night.colony.turtles[turtle].at)
  expect tab.texts(css(".waiting dd, .rescues")) == ["9 rescues left", "13"]
  map.tap(tab, place_of(night, :market))
  expect tab.texts(css(".toolbar [aria-pressed=true]"))[0] == "Look"
  expect can_be_dragged_into_sight(tab, night, place_of(night, :pier))

  // What's saved shows that the hood turned from 300 degrees to 330.
  night.rescue(turtle)
  night.turn_hood(:market, 330)
  var season = Season.first()
  season.enter(at_sunrise(night))
  expect season.dusk().lamp(:market)?.hood == 330
  reach_morning(tab)
  tab.tap("Next night")
  expect saved_season(tab) == season
}

const sizes: List<(Int, Int)> = [
  (640, 360), (667, 375), (720, 480), (740, 360), (844, 390), (882, 360), (900, 500), (932, 430),
  (956, 440), (960, 540), (1040, 480), (1200, 540),
]

test "at any size, each night opens with the promenade clear, and a drag uncovers any other lamp" {
  set_time_limit(20m)

  // Night 8 has every kind of light, and the tallest warning.
  season = flawless_season(7)
  night = season.dusk()
  lamps = night.lamps.map(lamp => lamp.at)
  along_promenade = lamps.filter(at => promenade.distance(at) < 100)
    + List.filled_by(59, k => spot(700 + 100 * k, promenade.bottom))
  tab = open_running(saved: season, has_touch: true)
  for (width, height) in sizes {
    resize(tab, width, height)
    for tool in ["Dune", "Rake", "Look"] {
      tab.tap(tool)
      expect are_clear(tab, night, along_promenade, toolbar)
    }

    for at in lamps.filter(at => not along_promenade.has(at)) {
      expect can_be_dragged_into_sight(tab, night, at)
      tab.tap("Try again")
      wait(200ms)
      expect are_clear(tab, night, along_promenade, toolbar)
    }
  }
}
