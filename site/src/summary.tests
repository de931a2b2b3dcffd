import json
import test_tabs { BrowserTab, css, wait }
import ./page_steps {
  first_dusk, is_wholly_on_screen, open_running, open_stopped, reach_morning, saved_season,
  standing,
}
import ./rules/fixtures { at_sunrise, flawless_season }

with test_tabs

fn figures(tab: BrowserTab) -> List<Text> { tab.texts(css(".summary :is(td, dd, p)")) }

test "going on from the eighth morning shows the summary, and so does a reload" {
  set_time_limit(20m)
  last = at_sunrise(flawless_season(7).dusk()).colony.tally()
  tab = open_running(saved: flawless_season(7))
  expect standing(tab)
    == ["Night 8 of 8 · Gibbous moon · Next nest in 18 s", "1,253 saved · 21 stars"]
  reach_morning(tab)
  tab.click("Finish the season")

  var expected = List<Text>()
  for k, eggs in [172, 197, 168, 168, 182, 192, 174] {
    expected.extend(["{k + 1}", "{eggs}", "0", "★★★"])
  }

  saved = (1253 + last.swimming).with_commas()
  expected.extend(["8", "{last.swimming}", "{last.waiting}", "☆☆☆"])
  expected.extend([saved, "{167 - last.swimming}", "21 of 24", "Most saved in a season: {saved}"])
  expect figures(tab) == expected

  for key in ["enter", "n", "t", "escape", "escape"] { tab.press(key) }
  wait(1s)
  expect figures(tab) == expected
  tab.reload()
  expect figures(tab) == expected

  tab.click("New season")
  expect standing(tab) == first_dusk and tab.texts(css(".sand")) == ["Sand 63%"]
}

test "after a second season that saves fewer, the record is still the first one's" {
  set_time_limit(20m)
  tab = open_stopped(saved: flawless_season(8))
  tab.click("New season")
  var second = saved_season(tab)
  for _ in 0..8 { second.enter(at_sunrise(second.dusk())) }
  tab.store(:local, "season", json.encode(second))
  expect tab.count(css(".summary tbody tr")) == 8
  expect tab.texts(css(".summary dd"))[..2]
    == [second.saved().with_commas(), (1420 - second.saved()).with_commas()]
  expect tab.is_visible("Most saved in a season: 1,420")
}

test "a new season asks first, but only if it would discard results" {
  tab = open_stopped(saved: flawless_season(2))
  before = standing(tab)
  tab.click("New season")
  expect tab.is_visible("The results of its 2 nights will be lost.")
  tab.click("Keep playing")
  tab.reload()
  expect standing(tab) == before and before[1] == "369 saved · 6 stars"

  tab.press("b")
  tab.click("Give it up")
  expect standing(tab) == first_dusk
  tab.reload()
  expect standing(tab) == first_dusk
  tab.click("New season")
  expect not tab.is_visible("Give it up")
}

test "the night waits for the answer" {
  set_time_limit(20m)
  tab = open_running(saved: flawless_season(1))
  tab.click("New season")
  wait(3s)
  tab.click("Keep playing")
  expect standing(tab)[0] == "Night 2 of 8 · Gibbous moon · Next nest in 18 s"
}

test "on a phone, a finger can leave the summary and give up a season" {
  set_time_limit(20m)
  tab = open_stopped(saved: flawless_season(8), has_touch: true, window: (360, 640))
  expect is_wholly_on_screen(tab, css(".summary button"))
  expect not tab.overflows_horizontally(css(".summary"))
  tab.tap("New season")
  expect standing(tab) == first_dusk

  tab.store(:local, "season", json.encode(flawless_season(7)))
  for target in [
    "Dismiss the warning",
    "Try again",
    "Dismiss the warning",
    "New season",
    "Give it up",
  ] {
    tab.tap(target)
  }

  expect standing(tab) == first_dusk
}
