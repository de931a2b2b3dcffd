import test_tabs { css, wait }
import ./page_steps { brightness, color, look, night_after, open_running, open_stopped, warmth }
import ./rules/geometry { spot }

with test_tabs

test "without WebGPU, the page says what it needs" {
  expect open_stopped().is_visible("This page needs a browser that has WebGPU.")
}

test "the moon hangs over a bright horizon, a blue sea, the sand and the gardens" {
  set_time_limit(20m)
  tab = open_running()
  wait(16s)
  look(tab)
  expect not tab.is_visible("This page needs a browser that has WebGPU.")
  expect brightness(tab, spot(4100, 370)) > 600
  expect brightness(tab, spot(3000, 590)) > 2 * brightness(tab, spot(3000, 50))

  (sea, sand) = (color(tab, spot(2600, 950)), color(tab, spot(6900, 1700)))
  expect sea.b > sea.g > sea.r and sand.r > sea.r
}

test "the picture comes back after the GPU is lost" {
  set_time_limit(20m)
  tab = open_running()
  tab.lose_gpu(missing_for: 1s)
  wait(3s)
  look(tab)
  expect brightness(tab, spot(4100, 370)) > 600
}

test "a lamp lights the sand in its beam, and not behind its hood or a building" {
  set_time_limit(20m)
  tab = open_running()
  look(tab)

  // The bar's lamp has a bright bulb, and a dark hood on its northeast side.
  expect brightness(tab, spot(5860, 2000)) > 700 and brightness(tab, spot(5885, 1972)) < 300
  expect warmth(tab, spot(5550, 2150)) > 50 and warmth(tab, spot(5900, 1650)) < 0

  // The hotel's sign is pink, and the hotel keeps it off the garden behind.
  pink = color(tab, spot(4220, 3150))
  expect pink.r > pink.b > pink.g and color(tab, spot(4220, 3970)).r < 60
}

test "the town has a pier, a rooftop pool, an awning and palms" {
  set_time_limit(20m)
  tab = open_running()
  look(tab)
  expect brightness(tab, spot(1170, 2500)) < brightness(tab, spot(1220, 2500)) - 50

  (pool, palm) = (color(tab, spot(4000, 3600)), color(tab, spot(2830, 3860)))
  expect pool.b > 150 and pool.r < 80
  expect palm.g > palm.r and Int(palm.g) > Int(color(tab, spot(3060, 3950)).g) + 15
  expect brightness(tab, spot(2660, 3400)) > 2 * brightness(tab, spot(2660, 3720))
}

test "nests, crawlers, swimmers and the stranded are drawn where the rules have them" {
  set_time_limit(20m)
  tab = open_running()

  // Opening the page and looking at it take a frame each.
  wait(90s - 400ms)
  look(tab)
  night = night_after(90)
  turtles = night.colony.turtles

  tally = night.colony.tally()
  expect tab.texts(css(".scoreboard dt"))[..3] == ["Crawling", "Swimming", "Awaiting rescue"]
  expect tab.texts(css(".scoreboard dd"))[..3]
    == ["{tally.crawling}", "{tally.swimming}", "{tally.waiting}"]

  nest = night.colony.nests[0].at
  expect brightness(tab, nest.moved(270, 42)) < brightness(tab, nest.moved(270, 140)) - 30

  // Sand has plenty of blue in any light, and a shell has little. Those in a crowd or under a lamp
  // may be covered.
  crawlers = turtles.filter(
    turtle => turtle.status == :crawling
      and turtles.count(other => other.at.is_within(50, turtle.at)) == 1
      and not night.lamps.any(lamp => lamp.at.is_within(200, turtle.at))
  )
  expect crawlers.size >= 8
  for turtle in crawlers {
    expect color(tab, turtle.at.moved(turtle.heading, -10)).b < 60
  }

  // Two nests have been lured west, so there are shells in the water beside the pier, and only
  // there.
  beside_the_pier = List.filled_by(60, k => spot(1220 + k % 6 * 24, 1070 + k / 6 * 16))
  expect beside_the_pier.any(at => color(tab, at).b < 60)
  expect not beside_the_pier.any(at => color(tab, at.moved(0, 600)).b < 60)

  // The ring round a stranded turtle is redder than the lamplit paving.
  stranded = turtles.filter(turtle => turtle.status == :waiting).map(turtle => turtle.at)
  westmost = stranded.min_by(at => at.x) else panic("none is stranded")
  expect warmth(tab, westmost.moved(180, 52)) > warmth(tab, westmost.moved(180, 85)) + 25
}

test "at sunrise, teal tracks run to the sea, and red ones to the terrace lamp" {
  set_time_limit(20m)
  tracks = night_after(150).colony.tracks
  tab = open_running()
  wait(150s)
  look(tab)
  expect warmth(tab, spot(4100, 450)) > 10 and brightness(tab, spot(600, 1900)) > 550

  to_the_sea = tracks.filter(track => track.from.y / 4 == 1700 / 4 and track.lure is none)
  to_the_lamp = tracks.filter(track => track.from.y / 4 == 2552 / 4 and track.lure == :terrace)
  expect to_the_sea.size >= 3 and to_the_lamp.size >= 3
  expect to_the_sea.sum(track => warmth(tab, track.from)) < -10 * to_the_sea.size
  expect to_the_lamp.sum(track => warmth(tab, track.from)) > 85 * to_the_lamp.size
}

test "people are drawn with their footprints" {
  set_time_limit(20m)
  tab = open_running()
  wait(36s - 400ms)
  look(tab)
  night = night_after(36)

  // The twelfth person is still at the water's edge, in a turquoise shirt.
  shoulders =
    [180, 200, 220, 160, 140].map(toward => color(tab, night.walkers[11].at.moved(toward, 32)))
  expect shoulders.any(shirt => Int(shirt.g) > Int(shirt.r) + 60 and shirt.r < 40)

  footprint = night.beach.footprints[30].at
  expect brightness(tab, footprint) < brightness(tab, footprint.moved(270, 70)) - 30
}
