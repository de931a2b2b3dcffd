import test_tabs { BrowserTab, css, wait }
import ./page_steps {
  brightness, click_at, color, drag, look, open_running, open_stopped, point_at, reach_morning,
  saved_season, touch, warmth,
}
import ./rules/fixtures { flawless_season }
import ./rules/geometry { spot }

with test_tabs

fn open_night(number: Size, has_touch: Bool = false) -> BrowserTab {
  open_running(saved: flawless_season(number - 1), has_touch: has_touch)
}

test "each trouble is announced at its dusk, and on no other night" {
  set_time_limit(20m)
  lantern = "A lantern has been left on the sand, and only land can hide it."
  garden = "The garden lamp's hood is jammed facing the beach."
  corner = "The corner lamp's hood is jammed facing the beach."
  dead = "The terrace lamp is dead, so other lamps must light its path."
  strollers =
    "Twelve more people will stroll between the nests and the sea, leaving deep footprints."
  for k, words in ["", "", lantern, garden, "", dead, strollers, "{lantern} {corner}"] {
    tab = open_stopped(saved: flawless_season(k))
    expect tab.texts(css(".troubles p")).join("")
      == if words == "" { "" } else { "Trouble tonight. {words}" }
    expect tab.texts(css(".people dd"))[1] == if words == strollers { "0/24" } else { "0/12" }
    tab.close()
  }
}

test "an announcement that's dismissed is made again at the next dusk" {
  tab = open_stopped(saved: flawless_season(3))
  tab.click("Dismiss the warning")
  expect tab.count(css(".troubles")) == 0 and tab.is_visible("Jammed")
  tab.click("Try again")
  expect tab.count(css(".troubles")) == 1
}

test "the lantern is drawn alight, and the panorama shows its pull" {
  set_time_limit(20m)
  lantern = spot(3750, 2500)
  tab = open_night(3)
  look(tab)
  expect tab.texts(css(".pin")).has("Lantern")
  expect brightness(tab, lantern.moved(270, 26)) > 650
  expect warmth(tab, lantern.moved(270, 150)) > warmth(tab, lantern.moved(270, 700)) + 30

  point_at(tab, lantern)
  expect tab.texts(css(".caption")) == ["Lantern · no hood, so hide it with a dune"]
  point_at(tab, lantern.moved(270, 300))
  expect tab.texts(css(".caption")) == ["A hatchling here would head for the lantern"]
}

test "neither a drag, a tap nor the keys turn a jammed hood, and each says why" {
  set_time_limit(20m)
  (lamp, sand) = (spot(3130, 2990), spot(3130, 2750))
  why: List<Text> = ["Garden lamp · its hood is jammed tonight"]
  tab = open_night(4, has_touch: true)
  tab.press("p")
  look(tab)
  (lit, rust) = (color(tab, sand), color(tab, lamp.moved(90, 36)))
  expect tab.texts(css(".pin")).has("Jammed") and Int(rust.r) > Int(rust.g) + 80

  drag(tab, lamp, lamp.moved(90, 300))
  point_at(tab, lamp)
  expect tab.texts(css(".caption")) == why
  for _ in 0..4 { tab.press("e") }

  point_at(tab, spot(3000, 500))
  for _ in 0..4 {
    touch(tab, lamp)
    tab.finger_up()
  }

  expect tab.texts(css(".caption")) == why
  for _ in 0..8 { tab.press("l") }
  for _ in 0..12 { tab.press("right") }
  expect tab.texts(css(".caption")) == why
  look(tab)
  expect color(tab, sand) == lit
}

test "a jammed hood is free the next night, and points where it was stuck" {
  set_time_limit(20m)
  tab = open_night(4)
  reach_morning(tab)
  tab.click("Next night")
  expect saved_season(tab).dusk().lamp(:garden)?.hood == 270
  expect tab.texts(css(".pin")) == ["Next nest"]
  point_at(tab, spot(3130, 2990))
  expect tab.texts(css(".caption")) == ["Garden lamp · drag to turn"]
}

test "the dead lamp is drawn dark, and says so" {
  set_time_limit(20m)
  (dead, lit) = (spot(5000, 2990), spot(3130, 2990))
  tab = open_night(6)
  look(tab)
  expect tab.texts(css(".pin")).has("Dead")
  expect brightness(tab, dead) < 250 and brightness(tab, lit) > 700
  point_at(tab, dead)
  expect tab.texts(css(".caption")) == ["Terrace lamp · dead tonight"]
}

test "a dead lamp's hood can be turned, which only matters on the next night" {
  set_time_limit(20m)
  (taps, next_aim) = each((0, 240), (3, 330))
  tab = open_night(6)
  for _ in 0..taps { click_at(tab, spot(5000, 2990)) }
  wait(200ms)
  expect tab.texts(css(".people dd"))[0] == "99%"
  reach_morning(tab)
  expect tab.texts(css(".report h2")) == ["31 of 192 reached the sea"]
  tab.click("Next night")
  expect saved_season(tab).dusk().lamp(:terrace)?.hood == next_aim
}
