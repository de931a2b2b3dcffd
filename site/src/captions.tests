import random
import test_tabs { BoundingBox, BrowserTab, css, wait }
import ./page_steps {
  MapView, boxes_overlap, brightness, click_at, hood_reach, is_on_screen, is_wholly_on_screen,
  lies_within, look, next_nest_tag, night_after, open_running, point_at, reach_morning, resize,
  view_at, wander, warmth, whole_map, window_sizes,
}
import ./rules/fixtures { flawless_season }
import ./rules/geometry { spot }

with test_tabs

test "pointing at the sand shows the panorama from there, and pointing at a light names it" {
  set_time_limit(20m)
  here = spot(3130, 2400)
  tab = open_running()
  point_at(tab, here)
  look(tab)
  expect tab.texts(css(".caption")) == ["A hatchling here would head for the garden lamp"]

  // The ring is blue toward the sea and ablaze toward the lamp, over the dark shape of the town.
  expect warmth(tab, here.moved(270, 260)) < -70
  expect brightness(tab, here.moved(90, 270)) > 650 and brightness(tab, here.moved(90, 200)) < 120

  point_at(tab, spot(4220, 3280))
  expect tab.texts(css(".caption")) == ["Hotel sign · no hood, so hide it with a dune"]
  tab.press("l")
  tab.press("l")
  expect tab.texts(css(".caption")) == ["Boardwalk lamp · drag to turn"]
}

test "the sand has a panorama by night, and none in the morning" {
  set_time_limit(20m)
  here = spot(2400, 2200)
  tab = open_running()
  point_at(tab, here)
  expect tab.texts(css(".caption")) == ["A hatchling here would head for the boardwalk lamp"]
  reach_morning(tab)
  point_at(tab, here)
  expect tab.count(css(".caption")) == 0
}

test "a hatchling that's tapped is followed, and its yolk is shown as it's spent" {
  set_time_limit(20m)
  (early, later) = (night_after(24).colony.turtles[0], night_after(26).colony.turtles[0])
  tab = open_running()
  wait(24s - 200ms)
  click_at(tab, early.at)
  expect tab.texts(css(".caption")) == ["Heading for the garden lamp · yolk {early.yolk}"]

  wait(2s)
  expect tab.texts(css(".caption")) == ["Heading for the garden lamp · yolk {later.yolk}"]
}

test "the nest that erupts next is ringed and tagged" {
  set_time_limit(20m)
  nests = night_after(0).colony.nests.map(nest => nest.at)
  tab = open_running()
  for next in nests[..2] {
    look(tab)
    ringed = nests.filter(
      at => [115, 120, 125, 130, 135].any(
        radius => warmth(tab, at.moved(315, radius)) > 80
          and brightness(tab, at.moved(315, radius)) > 450
      )
    )
    expect ringed == [next]

    (tag, (x, y)) = (next_nest_tag(tab), whole_map.pixel(next))
    expect (tag.x - x).hypot(tag.y + tag.height / 2.0 - y) <= 160.0 * whole_map.scale
    wait(18s)
  }
}

test "on a phone, the jammed lamp's caption and the next nest's tag are wholly on the screen" {
  set_time_limit(20m)
  season = flawless_season(3)
  night = season.dusk()
  tab = open_running(saved: season, has_touch: true)
  resize(tab, 390, 780)
  map = MapView.of(tab, night)
  map.tap(tab, spot(3130, 2990))
  expect is_wholly_on_screen(tab, css(".caption", text: "Garden lamp · its hood is jammed tonight"))
  expect is_wholly_on_screen(tab, css(".pin", text: "Next nest"))
  expect not boxes_overlap(next_nest_tag(tab), map.box_around(night.colony.nests[0].at, 125))
}

// Returns how many captions there were to read.
fn read_captions(tab: BrowserTab, points: [(F64, F64)]) -> Int {
  (window, buttons) = (tab.bounding_box(css("canvas")), tab.bounding_boxes(css("button, .glass")))
  var count = 0
  for (x, y) in points {
    fingertip = BoundingBox { x: x - 1.0, y: y - 1.0, width: 2.0, height: 2.0 }
    if not lies_within(fingertip, window) or buttons.any(box => boxes_overlap(box, fingertip)) {
      continue
    }

    tab.finger_down(css("canvas"), x, y)
    if tab.count(css(".caption")) > 0 {
      expect lies_within(tab.bounding_box(css(".caption")), window)
      count += 1
    }

    tab.cancel_touch()
  }

  count
}

test "in any view, the caption or tag of what's on the screen is wholly on it too" {
  set_time_limit(20m)
  season = flawless_season(7)
  night = season.dusk()
  tagged = [
    ("Next nest", night.colony.nests[0].at),
    ("Lantern", spot(2100, 2520)),
    ("Jammed", spot(6200, 3250)),
  ]
  var rng = random.new(5), captions = 0, tags = 0
  tab = open_running(saved: season, has_touch: true)
  for target in ["Pause", "Dismiss the warning"] { tab.tap(target) }
  for (width, height) in window_sizes {
    var camera = view_at(tab, width, height)
    window = tab.bounding_box(css("canvas"))
    (right, bottom) = (window.width - 2.0, window.height - 2.0)
    for _ in 0..6 {
      edges: List<(F64, F64)> = [(2.0, bottom / 2.0), (right, bottom / 2.0), (right / 2.0, 2.0)]
      lamps = night.lamps.map(lamp => camera.in_window(lamp.at))
      outermost = lamps.filter(((x, y)) => x < 170.0 or x > right - 170.0 or y < 60.0)
      captions += read_captions(tab, edges + outermost)
      for (words, at) in tagged {
        if not is_on_screen(tab, camera, at) { continue }
        tag = tab.bounding_box(css(".pin", text: words))
        (left, top) = camera.point_in_window(0, 0)
        thing = MapView { left, top, scale: camera.scale() }.box_around(at, hood_reach)
        expect lies_within(tag, window) and not boxes_overlap(tag, thing)
        tags += 1
      }

      wander(tab, night, edit camera, edit rng)
    }
  }

  expect captions > 50 and tags > 50
}
