import test_tabs { css, open_tab, wait }
import ./page_steps { brightness, color, look, open_beach, warmth }
import ./rules/geometry { spot }

with test_tabs

test "without WebGPU, the page says what it needs" {
  expect open_tab("/").is_visible("This page needs a browser that has WebGPU.")
}

test "the moon hangs over a bright horizon, a blue sea, the sand and the gardens" {
  set_time_limit(3m)
  tab = open_beach()
  wait(16s)
  look(tab)
  expect not tab.is_visible("This page needs a browser that has WebGPU.")
  expect brightness(tab, spot(4100, 370)) > 600
  expect brightness(tab, spot(3000, 590)) > 2 * brightness(tab, spot(3000, 50))

  (sea, sand) = (color(tab, spot(2600, 950)), color(tab, spot(6900, 1700)))
  expect sea.b > sea.g > sea.r and sand.r > sea.r
}

test "the picture comes back after the GPU is lost" {
  set_time_limit(3m)
  tab = open_beach()
  tab.lose_gpu(missing_for: 1s)
  wait(3s)
  look(tab)
  expect brightness(tab, spot(4100, 370)) > 600
}

test "a lamp lights the sand in its beam, and not behind its hood or a building" {
  set_time_limit(3m)
  tab = open_beach()
  look(tab)

  // The bar's lamp has a bright bulb, and a dark hood on its northeast side.
  expect brightness(tab, spot(5860, 2000)) > 700 and brightness(tab, spot(5885, 1972)) < 300
  expect warmth(tab, spot(5550, 2150)) > 50 and warmth(tab, spot(5900, 1650)) < 0

  // The hotel's sign is pink, and the hotel keeps it off the garden behind.
  pink = color(tab, spot(4220, 3150))
  expect pink.r > pink.b > pink.g and color(tab, spot(4220, 3970)).r < 60
}

test "the town has a pier, a rooftop pool, an awning and palms" {
  set_time_limit(3m)
  tab = open_beach()
  look(tab)
  expect brightness(tab, spot(1170, 2500)) < brightness(tab, spot(1220, 2500)) - 50

  (pool, palm) = (color(tab, spot(4000, 3600)), color(tab, spot(2830, 3860)))
  expect pool.b > 150 and pool.r < 80
  expect palm.g > palm.r
  expect brightness(tab, spot(2660, 3400)) > 2 * brightness(tab, spot(2660, 3720))
}
