import json
import test_tabs { BrowserTab, css, wait }
import ./page_steps {
  color, drag, first_dusk, hold, joined, look, night_after, not_saved, open_running, open_stopped,
  point_at, reach_morning, saved_season, shade_first_night, standing,
}
import ./rules/fixtures { at_sunrise, flawless_season }
import ./rules/geometry { spot }

with test_tabs

const try_again = ".season button"

fn win_first_night(tab: BrowserTab) {
  tab.press("p")
  shade_first_night(tab)
  reach_morning(tab)
  expect tab.texts(css(".report h2")) == ["172 of 172 reached the sea"]
}

test "a morning lasts until the player goes on, and only then does it count" {
  set_time_limit(20m)
  tab = open_running()
  tab.press("n")
  expect standing(tab) == first_dusk

  reach_morning(tab)
  tab.press("f")
  wait(30s)
  expect standing(tab) == ["Night 1 of 8 · Full moon · Sunrise", "0 saved · 0 stars"]

  tab.click("Next night")
  reach_morning(tab)
  expect tab.texts(css(".report h2")) == ["41 of 197 reached the sea"]
  for _ in 0..2 { tab.press("n") }
  expect standing(tab) == ["Night 3 of 8 · Half moon · Next nest in 18 s", "106 saved · 0 stars"]
}

test "trying again, by night or in the morning, leaves nothing of the attempt" {
  set_time_limit(20m)
  tab = open_running()
  drag(tab, spot(1260, 860), spot(1260, 500))
  tab.click("Dune")
  hold(tab, spot(3200, 2640), 600ms)
  tab.click("Rake")
  hold(tab, spot(2800, 1800), 200ms)
  tab.click("Fast forward")
  wait(6s)
  expect tab.texts(css(".sand")) == ["Sand 53%"] and tab.texts(css(".scoreboard dd"))[0] != "0"

  tab.click(css(try_again, text: "Try again"))
  expect standing(tab) == first_dusk and tab.texts(css(".sand")) == ["Sand 63%"]
  expect tab.texts(css(".scoreboard dd")) == ["0", "0", "0", "98%", "0/12"]
  reach_morning(tab)
  expect tab.texts(css(".report h2")) == ["65 of 172 reached the sea"]

  tab.click(css(".report button", text: "Try again"))
  expect standing(tab) == first_dusk
  win_first_night(tab)
  tab.click("Next night")
  expect standing(tab)[1] == "172 saved · 3 stars"
}

test "an attempt's tracks aren't drawn in the next, and its hatchling isn't followed" {
  set_time_limit(20m)
  night = night_after(24)
  tracks = night.colony.tracks.map(track => track.from)
  expect tracks.size > 100
  tab = open_running()
  look(tab)
  unmarked = tracks.map(at => color(tab, at))

  wait(24s - 400ms)
  point_at(tab, night.colony.turtles[0].at)
  tab.pointer_down()
  tab.pointer_up()
  point_at(tab, spot(3000, 500))
  wait(6s)
  expect tab.has_text(css(".caption"), "yolk")

  tab.press("t")
  wait(200ms)
  look(tab)
  expect tracks.map(at => color(tab, at)) == unmarked
  wait(24s)
  expect tab.count(css(".caption")) == 0
}

fn the_beach(tab: BrowserTab) -> List<Text> {
  standing(tab) + tab.texts(css(".scoreboard dd, .sand"))
}

test "a reload returns to the dusk that the night began with" {
  set_time_limit(20m)
  (crest, pier_lamp) = (spot(3200, 2640), spot(1260, 860))
  tab = open_running()
  tab.press("2")
  hold(tab, crest, 600ms)
  reach_morning(tab)
  tab.click("Next night")
  (dusk, saved) = (the_beach(tab), saved_season(tab))
  expect dusk[0] == "Night 2 of 8 · Gibbous moon · Next nest in 18 s"
  expect saved.outcomes.size == 1 and saved.dusk().beach.terrain.height(crest) > 1700
  wait(200ms)
  look(tab)
  places = List.filled_by(60, k => spot(600 + k * 100, 2640))
  picture = places.map(at => color(tab, at))

  tab.press("3")
  hold(tab, crest, 600ms)
  drag(tab, pier_lamp, pier_lamp.moved(270, 400))
  reach_morning(tab)
  expect tab.texts(css(".sand")) != [dusk[7]]
  tab.reload()
  expect the_beach(tab) == dusk and saved_season(tab) == saved
  wait(200ms)
  look(tab)
  expect places.map(at => color(tab, at)) == picture
}

test "of two tabs at the same morning, the first to go on counts, and the other joins it" {
  set_time_limit(20m)
  second = open_running()
  reach_morning(second)
  first = open_running()
  win_first_night(first)
  expect second.texts(css(".report h2")) == ["65 of 172 reached the sea"]

  first.click("Next night")
  for key in ["n", "t", "n"] { second.press(key) }
  expect second.is_visible(joined)
  expect the_beach(second) == the_beach(first) and standing(second)[1] == "172 saved · 3 stars"
  expect saved_season(second).outcomes.size == 1
}

test "a tab that hasn't heard that the night was entered can't enter it again" {
  set_time_limit(20m)
  tab = open_running()
  reach_morning(tab)
  tab.store(:local, "season", json.encode(flawless_season(1)), is_heard: false)
  tab.click("Next night")
  expect standing(tab) == ["Night 2 of 8 · Gibbous moon · Next nest in 18 s", "172 saved · 3 stars"]
  expect saved_season(tab) == flawless_season(1)
}

test "an unreadable save starts a new season, and says so" {
  words = "The saved season couldn't be read, so this is a new one."
  tab = open_stopped()
  expect not tab.is_visible(words)
  tab.store(:local, "season", each("nonsense", "", "null", "[]", `{"outcomes":[]}`))
  tab.reload()
  expect standing(tab) == first_dusk and tab.is_visible(words)
}

test "a browser that can't save still plays" {
  set_time_limit(20m)
  tab = open_running()
  tab.set_storage_full(true)
  reach_morning(tab)
  tab.click("Next night")
  expect tab.is_visible(not_saved)
  tab.press("t")
  reach_morning(tab)
  tab.click("Next night")
  expect standing(tab) == ["Night 3 of 8 · Half moon · Next nest in 18 s", "106 saved · 0 stars"]
  expect tab.stored(:local, "season") is none
}

// Leaves the night untouched, and gives whether going on from it brought a new warning.
fn enter_night(tab: BrowserTab) -> Bool {
  reach_morning(tab)
  expect not tab.is_visible(not_saved)
  tab.click("Next night")
  tab.is_visible(not_saved)
}

fn with_two_nights_unsaved() -> BrowserTab {
  tab = open_running()
  tab.set_storage_full(true)
  for _ in 0..2 { expect enter_night(tab) }
  expect standing(tab)[1] == "106 saved · 0 stars"
  tab.set_storage_full(false)
  tab
}

fn expect_night_4_after_reload(tab: BrowserTab) {
  tab.reload()
  expect standing(tab)[0].starts_with("Night 4 of 8") and standing(tab)[1] == "142 saved · 0 stars"
}

test "a tab that couldn't save joins another that can, and saves from then on" {
  set_time_limit(20m)
  first = with_two_nights_unsaved()
  first.press("p")
  second = open_running()
  expect not enter_night(second)
  second.close()
  expect first.is_visible(joined)
  expect standing(first)
    == ["Night 2 of 8 · Gibbous moon · Next nest in 18 s", "65 saved · 0 stars"]

  for _ in 0..2 { expect not enter_night(first) }
  expect_night_4_after_reload(first)
}

test "each save that fails gives a warning, and the next that succeeds includes their nights" {
  set_time_limit(20m)
  tab = with_two_nights_unsaved()
  expect not enter_night(tab)
  expect_night_4_after_reload(tab)
}

test "the question closes on joining a tab that saved the very night that this one couldn't" {
  set_time_limit(20m)
  tab = open_running()
  tab.set_storage_full(true)
  expect enter_night(tab)
  tab.click("New season")
  expect tab.is_visible("Give it up")

  var same = Season.first()
  same.enter(at_sunrise(same.dusk()))
  tab.set_storage_full(false)
  tab.store(:local, "season", json.encode(same))
  expect tab.is_visible(joined) and not tab.is_visible("Give it up")
}
