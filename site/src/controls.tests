import test_tabs { css, wait }
import ./page_steps { brightness, click_at, color, drag, hold, look, open_running, touch, warmth }
import ./rules/geometry { spot }
import ./rules/night { Night }
import ./rules/outlook { Outlook }

with test_tabs

test "dragging from a lamp turns its beam, and tapping it turns it a notch" {
  set_time_limit(20m)
  (lamp, north, south) = (spot(3130, 2990), spot(3200, 2750), spot(3130, 3120))
  tab = open_running()
  look(tab)
  (lit_sand, dim_street) = (brightness(tab, north), brightness(tab, south))

  drag(tab, lamp, spot(3130, 3300))
  look(tab)
  expect brightness(tab, north) < lit_sand - 100 and brightness(tab, south) > dim_street + 80

  for _ in 0..6 { click_at(tab, lamp) }
  look(tab)
  expect (brightness(tab, north) - lit_sand).abs() < 10
}

test "the wheel zooms in, and then a drag moves the map" {
  set_time_limit(20m)
  tab = open_running()
  for _ in 0..20 { tab.scroll_by(css("canvas"), 0.0, -600.0) }
  look(tab)

  // The first nest's dark hollow is now six times as far from the middle.
  nest = Night.first().colony.nests[0].at
  zoomed = spot(3600 + (nest.x - 3600) * 6, 2000 + (nest.y - 2000) * 6)
  dragged = zoomed.moved(0, 1200)
  expect brightness(tab, zoomed) < brightness(tab, dragged) - 50

  drag(tab, zoomed, dragged)

  // The pointer has to leave the map, or its panorama would cover the sand.
  tab.hover("Look")
  look(tab)
  expect brightness(tab, dragged) < brightness(tab, zoomed) - 50
}

test "a dune takes sand, grows sea oats and casts a shadow, until it's raked away" {
  set_time_limit(20m)
  (crest, behind) = (spot(3200, 2640), spot(3230, 2440))
  tab = open_running()
  tab.click("Pause")
  expect tab.texts(css(".sand")) == ["Sand 63%"]

  tab.click("Dune")
  hold(tab, crest, 600ms)
  look(tab)
  shaded = brightness(tab, behind)
  expect tab.texts(css(".sand")) == ["Sand 53%"]
  slopes = List.filled_by(20, k => crest.moved(k * 18, 50))
  expect slopes.any(at => color(tab, at).b < 70)

  tab.click("Rake")
  hold(tab, crest, 400ms)
  look(tab)
  expect brightness(tab, behind) > shaded + 80
  expect not slopes.any(at => color(tab, at).b < 70)
  expect tab.texts(css(".sand")) == ["Sand 63%"]
}

test "a pinch raises no dune" {
  set_time_limit(20m)
  tab = open_running(has_touch: true)
  tab.click("Dune")
  touch(tab, spot(3200, 2200))
  touch(tab, spot(4000, 2200), finger: 2)
  wait(1s)
  expect tab.texts(css(".sand")) == ["Sand 63%"]
}

type Ending = first_lifts | second_lifts | interrupted

test "a finger only moves sand if it's tapped or held alone" {
  set_time_limit(20m)
  (crest, beside) = (spot(1720, 2730), spot(2400, 2400))
  tab = open_running(has_touch: true)
  tab.click("Pause")
  tab.set_frame_rate(20)
  for tool in ["Dune", "Rake"] {
    tab.click(tool)
    before = tab.texts(css(".sand"))
    for ending in Ending.all {
      for lag in [0ms, 100ms] {
        touch(tab, crest)
        wait(lag)
        if ending == :interrupted {
          tab.cancel_touch()
        } else {
          touch(tab, beside, finger: 2)
          tab.finger_up(finger: if ending == :first_lifts { 1 } else { 2 })
          wait(250ms)
          tab.finger_up(finger: if ending == :first_lifts { 2 } else { 1 })
        }

        expect tab.texts(css(".sand")) == before
      }
    }

    for _ in 0..2 {
      touch(tab, crest)
      tab.finger_up()
    }

    tapped = tab.texts(css(".sand"))
    touch(tab, crest)
    wait(400ms)
    expect tapped != before and tab.texts(css(".sand")) != tapped
    tab.finger_up()
  }
}

test "the keys turn a hood, and someone who's left in the dark shines a flashlight ahead" {
  set_time_limit(20m)
  tab = open_running()
  tab.press("l")
  for _ in 0..17 { tab.press("right") }
  wait(16s - 400ms)
  look(tab)

  var night = Night.first()
  night.turn_hood(:pier, 270)
  for _ in 0..16 * 30 { night.step() }
  [flashlight] = night.flashlights() else panic("one person should be on the dark pier")
  expect brightness(tab, flashlight.at.moved(90, 150))
    > brightness(tab, flashlight.at.moved(270, 150)) + 120
}

test "arrows warn of where a nest will go, and crosses of a dark path" {
  set_time_limit(20m)
  tab = open_running()
  expect tab.texts(css(".people dd")) == ["98%", "0/12"]
  drag(tab, spot(1260, 860), spot(1260, 500))
  look(tab)

  var night = Night.first()
  night.turn_hood(:pier, 270)
  outlook = Outlook.of(night)
  expect tab.texts(css(".people dd")) == ["{outlook.percent_lit()}%", "0/12"]
    and outlook.percent_lit() < 95
  expect warmth(tab, outlook.dark_spots[5]) > 80
    and warmth(tab, outlook.dark_spots[5].moved(90, 35)) < 20
  expect outlook.forecasts[0][3..9].all(track => {
    (arrow, sand) = (color(tab, track.to.moved(100, 6)), color(tab, track.to.moved(0, 50)))
    Int(arrow.r) - arrow.g > Int(sand.r) - sand.g + 10
  })
}
