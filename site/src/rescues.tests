// A rescue, from the tap to the season's score.
import test_tabs { BrowserTab, css, wait }
import ./page_steps {
  click_at, color, drag, look, night_after, open_running, open_stopped, point_at, reach_morning,
  shade_first_night, standing, touch,
}
import ./rules/geometry { Spot, spot }
import ./rules/town

with test_tabs

// Just south of the turtle that was stranded first, and out of the garden lamp's reach.
const by_the_first = spot(2984, 3128)

// Each of these is by another waiting turtle.
const by_ten: List<Spot> =
  [2984, 2976, 2912, 2896, 2880, 2808, 2656, 2616, 2512, 2488].map(x => spot(x, 3152))

const by_an_eleventh = spot(3032, 3152)

fn paused_at_45_seconds(has_touch: Bool = false) -> BrowserTab {
  tab = open_running(has_touch: has_touch)
  wait(45s - 200ms)
  tab.press("p")
  expect counts(tab) == "44, 0, 14, 10 rescues left"
  tab
}

// The crawling, the swimming, the waiting and the rescues.
fn counts(tab: BrowserTab) -> Text {
  (tab.texts(css(".scoreboard dd"))[..3] + tab.texts(css(".rescues"))).join(", ")
}

test "a click, a tap and E each rescue one turtle while paused, and it's drawn by the water" {
  set_time_limit(20m)
  by_the_water = spot(2984, town.shore_at(2984) + 95)
  tab = paused_at_45_seconds(has_touch: true)
  look(tab)
  expect color(tab, by_the_water).b > 90

  click_at(tab, by_the_first)
  expect counts(tab) == "45, 0, 13, 9 rescues left"
  point_at(tab, spot(3000, 500))
  look(tab)
  expect color(tab, by_the_water).b < 60

  touch(tab, by_the_first)
  tab.finger_up()
  expect counts(tab) == "46, 0, 12, 8 rescues left"

  // A key that's held rescues no more than one that's tapped, though two are waiting here.
  point_at(tab, spot(2640, 3152))
  tab.key_down("e")
  for _ in 0..5 { tab.key_repeat("e") }
  tab.key_up("e")
  expect counts(tab) == "47, 0, 11, 7 rescues left"
}

test "ten that are rescued once the lamps are shaded count for the stars and the season" {
  set_time_limit(20m)
  tab = paused_at_45_seconds()
  shade_first_night(tab)
  tab.click("Look")
  for at in by_ten { click_at(tab, at) }
  reach_morning(tab)
  expect tab.texts(css(".report h2, .stars")) == ["141 of 172 reached the sea", "★★☆"]
  expect tab.texts(css(".report li"))[..2]
    == ["Garden lamp stranded 21", "Terrace lamp stranded 10"]

  tab.click("Next night")
  expect standing(tab)[1] == "141 saved · 2 stars" and counts(tab) == "0, 0, 0, 10 rescues left"
}

test "an eleventh rescue is refused, trying again brings back ten, and sunrise ends them" {
  set_time_limit(20m)
  tab = paused_at_45_seconds()
  for at in by_ten[..9] { click_at(tab, at) }
  expect counts(tab) == "53, 0, 5, 1 rescue left"
  click_at(tab, by_ten[9])
  expect counts(tab) == "54, 0, 4, 0 rescues left" and tab.count(css(".toast")) == 0
  click_at(tab, by_an_eleventh)
  expect counts(tab) == "54, 0, 4, 0 rescues left"
    and tab.is_visible("No rescues are left tonight.")

  tab.click("Try again")
  expect counts(tab) == "0, 0, 0, 10 rescues left"
  reach_morning(tab)
  click_at(tab, by_the_first)
  expect tab.is_visible("Rescues end at sunrise.") and counts(tab) == "0, 65, 107, 10 rescues left"
  expect tab.texts(css(".report h2")) == ["65 of 172 reached the sea"]
}

test "a crawler is followed, and bare sand, a hood, another tool or button rescues nobody" {
  set_time_limit(20m)
  crawler = night_after(45).colony.turtles.last() else panic("none has hatched")
  tab = paused_at_45_seconds()
  click_at(tab, crawler.at)
  expect tab.has_text(css(".caption"), "yolk {crawler.yolk}")
  click_at(tab, spot(6600, 2700))
  expect not tab.has_text(css(".caption"), "yolk") and tab.count(css(".toast")) == 0

  // A turtle waits right here, under the garden lamp.
  click_at(tab, spot(3088, 3048))
  tab.press("e")
  expect tab.texts(css(".caption")) == ["Garden lamp · drag to turn"]

  for tool in ["Dune", "Rake"] {
    tab.click(tool)
    click_at(tab, by_the_first)
    tab.press("e")
  }

  // A waiting turtle is dragged to the middle of the window, which is where a right click lands.
  tab.click("Look")
  point_at(tab, by_the_first)
  for _ in 0..4 { tab.press("z") }
  drag(tab, by_the_first, spot(3600, 2000))
  for tool in ["Dune", "Look"] {
    tab.click(tool)
    tab.right_click(css("canvas"))
  }

  expect counts(tab) == "44, 0, 14, 10 rescues left"
  tab.click(css("canvas"))
  expect counts(tab) == "45, 0, 13, 9 rescues left"
}

test "the help explains rescues" {
  tab = open_stopped()
  tab.click("Help")
  expect tab.has_text(css("dialog"), "tap a waiting turtle to rescue it")
    and tab.has_text(css("dialog"), "ten rescues a night")
}
