import test_tabs { BrowserTab, css, role, wait }
import ./page_steps {
  hold, is_wholly_on_screen, open_running, open_stopped, overlap, reach_morning,
}
import ./rules/fixtures { flawless_season }
import ./rules/geometry { spot }

with test_tabs

const subtitle = ".scoreboard p"

test "the night can be paused and hurried, and it waits while the help is open" {
  set_time_limit(20m)
  tab = open_running()
  wait(3s)
  expect tab.texts(css(subtitle)) == ["Night 1 of 8 · Full moon · Next nest in 15 s"]

  tab.click("Pause")
  wait(5s)
  tab.press("f")
  wait(2s)
  expect tab.texts(css(subtitle)) == ["Night 1 of 8 · Full moon · Next nest in 7 s"]

  tab.click("Help")
  wait(5s)
  expect tab.is_visible("Pick the next lamp")
  tab.click("Back to the beach")
  expect not tab.is_visible("Pick the next lamp")
  expect tab.texts(css(subtitle)) == ["Night 1 of 8 · Full moon · Next nest in 7 s"]
}

fn is_pressed(tab: BrowserTab, button: Str) -> Bool {
  tab.attribute(role(:button, button), "aria-pressed") == "true"
}

test "trying again ends a pause, and the sunrise ends a fast forward" {
  set_time_limit(20m)
  tab = open_running()
  wait(5s - 200ms)
  tab.click("Pause")
  expect is_pressed(tab, "Pause")
  tab.press("t")
  expect not is_pressed(tab, "Pause")
  wait(3200ms)
  expect tab.texts(css(subtitle)) == ["Night 1 of 8 · Full moon · Next nest in 15 s"]

  tab.press("f")
  expect is_pressed(tab, "Fast forward")
  wait(40s)
  expect tab.is_visible("Next night") and not is_pressed(tab, "Fast forward")
}

test "the hint says when the sand has run out, until some is raked back" {
  set_time_limit(20m)
  tab = open_running()
  for button in ["Pause", "Dune"] { tab.click(button) }
  for k, percent in [53, 42, 32, 22, 12, 2, 0] {
    hold(tab, spot(1600 + 600 * k, 2000), 2s)
    expect tab.texts(css(".sand")) == ["Sand {percent}%"]
  }

  expect tab.is_visible("The sand has run out. Rake a dune away to get some back.")

  tab.click("Rake")
  hold(tab, spot(1600, 2000), 2s)
  tab.click("Dune")
  expect tab.texts(css(".sand")) == ["Sand 11%"]
  expect tab.is_visible("Hold to raise a dune between a light and a nest.")
}

test "a tool is chosen by its button or its key, and comes with advice" {
  tab = open_stopped()
  expect tab.texts(css("[aria-pressed=true]")) == ["Look"]
  tab.click("Dune")
  expect tab.is_visible("Hold to raise a dune between a light and a nest.")
  tab.press("3")
  expect tab.texts(css("[aria-pressed=true]")) == ["Rake"]
}

test "the toolbar and the scoreboard fit a phone" {
  set_time_limit(20m)
  tab = open_stopped(window: (360, 740))
  for part in [".toolbar .glass", ".scoreboard dl"] { expect is_wholly_on_screen(tab, css(part)) }
}

test "on a phone, the help opens at its top" {
  set_time_limit(20m)
  tab = open_stopped(window: (360, 640))
  tab.click("Help")
  expect tab.bounding_box(css("dialog h2")).y > 0.0
}

test "on a touch screen, night 8's buttons and figures are all on show, by night and in the morning" {
  set_time_limit(20m)
  tab = open_running(saved: flawless_season(7), has_touch: true)
  expect_to_fit(tab, ".troubles", ["Dismiss the warning"])
  reach_morning(tab)
  expect_to_fit(tab, ".report", [
    "Details",
    css(".report button", text: "Try again"),
    "Finish the season",
  ])
}

fn expect_to_fit(tab: BrowserTab, panel: Str, its_buttons: List<Text>) {
  above = ["Try again", "New season"].map(label => css(".season button", text: label))
  below: List<Text> = ["Look", "Dune", "Rake", "Pause", "Fast forward", "Help"]
  buttons = above + below + its_buttons
  expect tab.count(css("button")) == buttons.size
  for (width, height) in [(360, 640), (390, 780), (900, 500)] {
    tab.resize(width, height)
    for part in buttons
        + [css(".rescues"), css(".season span"), css(".toolbar .glass"), css(panel)] {
      expect is_wholly_on_screen(tab, part)
    }

    for part in above + below + [css(".rescues")] { expect not overlap(tab, css(panel), part) }
  }
}
