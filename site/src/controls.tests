import test_tabs { css, wait }
import ./page_steps { brightness, drag, look, open_beach, point_at }
import ./rules/geometry { spot }
import ./rules/night { Night }

with test_tabs

test "dragging from a lamp turns its beam, and tapping it turns it a notch" {
  set_time_limit(5m)
  (lamp, north, south) = (spot(3130, 2990), spot(3200, 2750), spot(3130, 3120))
  tab = open_beach()
  look(tab)
  (lit_sand, dim_street) = (brightness(tab, north), brightness(tab, south))

  drag(tab, lamp, spot(3130, 3300))
  look(tab)
  expect brightness(tab, north) < lit_sand - 100 and brightness(tab, south) > dim_street + 80

  point_at(tab, lamp)
  for _ in 0..6 {
    tab.pointer_down()
    tab.pointer_up()
  }

  look(tab)
  expect (brightness(tab, north) - lit_sand).abs() < 10
}

test "the wheel zooms in, and then a drag moves the map" {
  set_time_limit(5m)
  tab = open_beach()
  for _ in 0..20 { tab.scroll_by(css("canvas"), 0.0, -600.0) }
  look(tab)

  // The first nest's dark hollow is now six times as far from the middle.
  nest = Night.first().colony.nests[0].at
  zoomed = spot(3600 + (nest.x - 3600) * 6, 2000 + (nest.y - 2000) * 6)
  dragged = zoomed.moved(0, 1200)
  expect brightness(tab, zoomed) < brightness(tab, dragged) - 50

  drag(tab, zoomed, dragged)
  look(tab)
  expect brightness(tab, dragged) < brightness(tab, zoomed) - 50
}
