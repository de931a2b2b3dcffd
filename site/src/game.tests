import test_tabs { css, wait }
import ./page_steps {
  click_at, color, drag, first_dusk, hold, look, night_after, open_running, point_at, reach_morning,
  standing, win_first_night,
}
import ./rules/geometry { spot }

with test_tabs

const try_again = ".season button"

test "a morning lasts until the player goes on, and only then does it count" {
  set_time_limit(20m)
  tab = open_running()
  tab.press("n")
  expect standing(tab) == first_dusk

  reach_morning(tab)
  tab.press("f")
  wait(30s)
  expect standing(tab) == ["Night 1 of 8 · Full moon · Sunrise", "0 saved · 0 stars"]

  tab.click("Next night")
  reach_morning(tab)
  expect tab.texts(css(".report h2")) == ["41 of 197 reached the sea"]
  for _ in 0..2 { tab.press("n") }
  expect standing(tab) == ["Night 3 of 8 · Half moon · Next nest in 18 s", "106 saved · 0 stars"]
}

test "trying again, by night or in the morning, leaves nothing of the attempt" {
  set_time_limit(20m)
  tab = open_running()
  drag(tab, spot(1260, 860), spot(1260, 500))
  tab.click("Dune")
  hold(tab, spot(3200, 2640), 600ms)
  tab.click("Rake")
  hold(tab, spot(2800, 1800), 200ms)
  tab.click("Fast forward")
  wait(6s)
  expect tab.texts(css(".sand")) == ["Sand 53%"] and tab.texts(css(".scoreboard dd"))[0] != "0"

  tab.click(css(try_again, text: "Try again"))
  expect standing(tab) == first_dusk and tab.texts(css(".sand")) == ["Sand 63%"]
  expect tab.texts(css(".scoreboard dd")) == ["0", "0", "0", "98%", "0/12"]
  reach_morning(tab)
  expect tab.texts(css(".report h2")) == ["65 of 172 reached the sea"]

  tab.click(css(".report button", text: "Try again"))
  expect standing(tab) == first_dusk
  win_first_night(tab)
  tab.click("Next night")
  expect standing(tab)[1] == "172 saved · 3 stars"
}

test "an attempt's tracks aren't drawn in the next, and its hatchling isn't followed" {
  set_time_limit(20m)
  night = night_after(24)
  tracks = night.colony.tracks.map(track => track.from)
  expect tracks.size > 100
  tab = open_running()
  look(tab)
  unmarked = tracks.map(at => color(tab, at))

  wait(24s - 400ms)
  click_at(tab, night.colony.turtles[0].at)
  point_at(tab, spot(3000, 500))
  wait(6s)
  expect tab.has_text(css(".caption"), "yolk")

  tab.press("t")
  wait(200ms)
  look(tab)
  expect tracks.map(at => color(tab, at)) == unmarked
  wait(24s)
  expect tab.count(css(".caption")) == 0
}
