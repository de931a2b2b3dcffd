import json
import test_tabs { BoundingBox, css, wait }
import ./page_steps { next_nest_tag, open_running }
import ./rules/fixtures { flawless_season }

with test_tabs

// Where the next nest's tag is at the first dusk, after a zoom, and after trying again.
fn zoom_and_try_again(width: Int, height: Int) -> (BoundingBox, BoundingBox, BoundingBox) {
  tab = open_running(window: (width, height))
  at_first = next_nest_tag(tab)
  for _ in 0..2 { tab.press("z") }
  zoomed = next_nest_tag(tab)
  tab.press("t")
  wait(200ms)
  (at_first, zoomed, next_nest_tag(tab))
}

test "on a laptop, a new dusk leaves the map zoomed" {
  set_time_limit(20m)
  (at_first, zoomed, at_next_dusk) = zoom_and_try_again(1260, 700)
  expect zoomed != at_first and at_next_dusk == zoomed
}

test "on a sideways phone, a new dusk undoes the zoom" {
  set_time_limit(20m)
  (at_first, zoomed, at_next_dusk) = zoom_and_try_again(667, 375)
  expect zoomed != at_first and at_next_dusk == at_first
}

test "behind the season's summary the map stays zoomed, however cramped the window is" {
  set_time_limit(20m)
  tab = open_running(saved: flawless_season(7), window: (1000, 360))
  for key in ["l", "z", "z"] { tab.press(key) }
  zoomed = tab.bounding_box(css(".caption"))
  tab.store(:local, "season", json.encode(flawless_season(8)))
  wait(200ms)
  expect tab.is_visible("The season is over") and tab.bounding_box(css(".caption")) == zoomed
}
