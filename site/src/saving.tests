// Whatever this tab and another do, and in whatever order, no night is lost unawares.
import json
import random { Rng }
import test_tabs { BrowserTab, css, wait }
import ./page_steps {
  color, drag, first_dusk, hold, look, open_running, open_stopped, reach_morning, saved_season,
  standing, win_first_night,
}
import ./rules/fixtures { at_sunrise, flawless_season }
import ./rules/geometry { spot }
import ./rules/season { Season }

with test_tabs

const joined = "Another tab has moved the season on, so this one has joined it."
const not_saved = "This browser can't save the season. You can play on, but don't reload."
const unreadable = "The saved season couldn't be read, so this is a new one."

// --- Reloading

fn the_beach(tab: BrowserTab) -> List<Text> {
  standing(tab) + tab.texts(css(".scoreboard dd, .sand"))
}

test "a reload returns to the dusk that the night began with" {
  set_time_limit(20m)
  (crest, pier_lamp) = (spot(3200, 2640), spot(1260, 860))
  tab = open_running()
  tab.press("2")
  hold(tab, crest, 600ms)
  reach_morning(tab)
  tab.click("Next night")
  (dusk, saved) = (the_beach(tab), saved_season(tab))
  expect dusk[0] == "Night 2 of 8 · Gibbous moon · Next nest in 18 s"
  expect saved.outcomes.size == 1 and saved.dusk().beach.terrain.height(crest) > 1700
  wait(200ms)
  look(tab)
  places = List.filled_by(60, k => spot(600 + k * 100, 2640))
  picture = places.map(at => color(tab, at))

  tab.press("3")
  hold(tab, crest, 600ms)
  drag(tab, pier_lamp, pier_lamp.moved(270, 400))
  reach_morning(tab)
  expect tab.texts(css(".sand")) != [dusk[7]]
  tab.reload()
  expect the_beach(tab) == dusk and saved_season(tab) == saved
  wait(200ms)
  look(tab)
  expect places.map(at => color(tab, at)) == picture
}

// --- Two tabs

test "of two tabs at the same morning, the first to go on counts, and the other joins it" {
  set_time_limit(20m)
  second = open_running()
  reach_morning(second)
  first = open_running()
  win_first_night(first)
  expect second.texts(css(".report h2")) == ["65 of 172 reached the sea"]

  first.click("Next night")
  for key in ["n", "t", "n"] { second.press(key) }
  expect second.is_visible(joined)
  expect the_beach(second) == the_beach(first) and standing(second)[1] == "172 saved · 3 stars"
  expect saved_season(second).outcomes.size == 1
}

test "a tab that hasn't heard that the night was entered can't enter it again" {
  set_time_limit(20m)
  tab = open_running()
  reach_morning(tab)
  tab.store(:local, "season", json.encode(flawless_season(1)), is_heard: false)
  tab.click("Next night")
  expect standing(tab) == ["Night 2 of 8 · Gibbous moon · Next nest in 18 s", "172 saved · 3 stars"]
  expect saved_season(tab) == flawless_season(1)
}

test "a new season doesn't discard results that this tab hasn't heard of" {
  tab = open_stopped(saved: Season.first())
  tab.store(:local, "season", json.encode(flawless_season(1)), is_heard: false)
  tab.click("New season")
  expect standing(tab)[1] == "172 saved · 3 stars"
}

test "the question closes when another tab goes on, and is then asked of the nights that it joined" {
  tab = open_stopped(saved: flawless_season(1))
  tab.click("New season")
  expect tab.is_visible("The results of its 1 night will be lost.")
  tab.store(:local, "season", json.encode(flawless_season(7)))
  expect not tab.is_visible("Give up this season?") and tab.is_visible(joined)
  eighth_dusk: List<Text> = [
    "Night 8 of 8 · Gibbous moon · Next nest in 18 s",
    "1,253 saved · 21 stars",
  ]
  expect standing(tab) == eighth_dusk

  tab.click("New season")
  expect tab.is_visible("The results of its 7 nights will be lost.")
  tab.click("Keep playing")
  tab.reload()
  expect standing(tab) == eighth_dusk
}

test "when another tab finishes the season, the summary has no question behind it" {
  set_time_limit(20m)
  tab = open_running(saved: flawless_season(7))
  tab.click("New season")
  expect tab.count(css("dialog.confirm")) == 1
  tab.store(:local, "season", json.encode(flawless_season(8)))
  expect tab.count(css("dialog.confirm")) == 0 and tab.is_focused(css(".summary h2"))

  tab.click("New season")
  expect standing(tab) == first_dusk and saved_season(tab).record == 1420
}

// --- Saves that fail

test "a browser that can't save still plays" {
  set_time_limit(20m)
  tab = open_running()
  tab.set_storage_full(true)
  reach_morning(tab)
  tab.click("Next night")
  expect tab.is_visible(not_saved)
  tab.press("t")
  reach_morning(tab)
  tab.click("Next night")
  expect standing(tab) == ["Night 3 of 8 · Half moon · Next nest in 18 s", "106 saved · 0 stars"]
  expect tab.stored(:local, "season") is none
}

// Leaves the night untouched, and gives whether going on from it brought a new warning.
fn enter_night(tab: BrowserTab) -> Bool {
  reach_morning(tab)
  expect not tab.is_visible(not_saved)
  tab.click("Next night")
  tab.is_visible(not_saved)
}

fn with_two_nights_unsaved() -> BrowserTab {
  tab = open_running()
  tab.set_storage_full(true)
  for _ in 0..2 { expect enter_night(tab) }
  expect standing(tab)[1] == "106 saved · 0 stars"
  tab.set_storage_full(false)
  tab
}

fn expect_night_4_after_reload(tab: BrowserTab) {
  tab.reload()
  expect standing(tab)[0].starts_with("Night 4 of 8") and standing(tab)[1] == "142 saved · 0 stars"
}

test "a tab that couldn't save joins another that can, and saves from then on" {
  set_time_limit(20m)
  first = with_two_nights_unsaved()
  first.press("p")
  second = open_running()
  expect not enter_night(second)
  second.close()
  expect first.is_visible(joined)
  expect standing(first)
    == ["Night 2 of 8 · Gibbous moon · Next nest in 18 s", "65 saved · 0 stars"]

  for _ in 0..2 { expect not enter_night(first) }
  expect_night_4_after_reload(first)
}

test "each save that fails gives a warning, and the next that succeeds includes their nights" {
  set_time_limit(20m)
  tab = with_two_nights_unsaved()
  expect not enter_night(tab)
  expect_night_4_after_reload(tab)
}

test "the question closes on joining a tab that saved the very night that this one couldn't" {
  set_time_limit(20m)
  tab = open_running()
  tab.set_storage_full(true)
  expect enter_night(tab)
  tab.click("New season")
  expect tab.is_visible("Give it up")

  var same = Season.first()
  same.enter(at_sunrise(same.dusk()))
  tab.set_storage_full(false)
  tab.store(:local, "season", json.encode(same))
  expect tab.is_visible(joined) and not tab.is_visible("Give it up")
}

// The record of 1,420 is now in a season that isn't saved.
fn with_a_failed_save() -> BrowserTab {
  tab = open_stopped(saved: flawless_season(8))
  tab.set_storage_full(true)
  tab.click("New season")
  expect tab.is_visible(not_saved)
  tab.set_storage_full(false)
  tab
}

test "a tab says that it has joined, even if the other saved just what it couldn't" {
  tab = with_a_failed_save()
  var same = flawless_season(8)
  same.start_over()
  tab.store(:local, "season", json.encode(same))
  expect tab.is_visible(joined)
}

// --- Storage that's cleared, or can't be read

test "clearing the storage during a night begins a new season" {
  set_time_limit(20m)
  tab = open_running(saved: flawless_season(2))
  wait(5s)
  expect standing(tab) == ["Night 3 of 8 · Half moon · Next nest in 13 s", "369 saved · 6 stars"]
  tab.store(:local, "season", none)
  expect standing(tab) == first_dusk
  tab.reload()
  expect standing(tab) == first_dusk
}

test "clearing the storage to make room drops nothing that's waiting to be saved" {
  tab = with_a_failed_save()
  tab.store(:local, "season", none)
  tab.click("New season")
  expect not tab.is_visible(joined) and saved_season(tab).record == 1420
}

test "an unreadable save starts a new season, and says so" {
  tab = open_stopped()
  expect not tab.is_visible(unreadable)
  tab.store(:local, "season", each("nonsense", "", "null", "[]", `{"outcomes":[]}`))
  tab.reload()
  expect standing(tab) == first_dusk and tab.is_visible(unreadable)
}

test "another tab's unreadable save is announced, and is set aside by the next" {
  tab = if each(false, true) {
    with_a_failed_save()
  } else {
    open_stopped(saved: flawless_season(2))
  }

  tab.store(:local, "season", "nonsense")
  expect tab.is_visible(unreadable)
  tab.click("New season")
  expect saved_season(tab) == Season.first() and tab.stored(:local, "season.unread") == "nonsense"
}

// --- Any steps, in any order

// `go_ahead` presses "New season", or "Give it up" if the question is open. A tab that's frozen
// doesn't hear of another's save.
type Step =
  | go_ahead
  | keep_playing
  | other_tab_saves(nights: Size, is_heard: Bool)
  | fill_or_free_storage
  | reload

// What the player is owed. `known` is what this tab last knew to be stored, and `said` is what the
// last step had to tell them.
data Model {
  shown: Season,
  known: Season,
  stored: Season,
  is_asking: Bool = false,
  is_full: Bool = false,
  said: List<Text> = [],
}

fn Model.load(edit self) { (@shown, @known, @is_asking) = (@stored, @stored, false) }

fn Model.join(edit self) {
  @load()
  @said = [joined]
}

fn Model.start_over(edit self) {
  if @stored != @known { return @join() }
  @is_asking = false
  @shown.start_over()
  if @is_full and @shown != @stored {
    @said = [not_saved]
  } else {
    (@stored, @known) = (@shown, @shown)
  }
}

fn Model.take_step(edit self, tab: BrowserTab, step: Step) {
  // The last step's notices have to go first.
  if not @said.is_empty() { wait(11s) }
  @said = []
  match step {
    :go_ahead if @is_asking => {
      give_up(tab)
      @start_over()
    }
    :go_ahead => {
      tab.click("New season")
      if @shown.is_under_way() { @is_asking = true } else { @start_over() }
    }
    :keep_playing => if replace(edit @is_asking, false) { tab.click("Keep playing") }
    :other_tab_saves(nights, is_heard) => {
      if flawless_season(nights) == @stored { return }
      @stored = flawless_season(nights)
      tab.store(:local, "season", json.encode(@stored), is_heard: is_heard)
      if is_heard and @stored != @known { @join() }
    }
    :fill_or_free_storage => {
      @is_full = not @is_full
      tab.set_storage_full(@is_full)
    }
    :reload => {
      tab.reload()
      @load()
    }
  }
}

// Whatever the model says, the only nights that go are those that the question counted.
fn give_up(tab: BrowserTab) {
  before = saved_season(tab)
  is_counted = tab.has_text(css("dialog.confirm"), "its {before.outcomes.size} night")
  tab.click("Give it up")
  expect is_counted or saved_season(tab) == before
}

fn Model.check(self, tab: BrowserTab) {
  expect saved_season(tab) == @stored
  for words in [joined, not_saved] { expect tab.is_visible(words) == @said.has(words) }
  expect tab.count(css("dialog.confirm")) == if @is_asking { 1 } else { 0 }
  if @shown.is_finished() {
    expect tab.is_visible("The season is over")
  } else {
    expect tab.has_text(css(".scoreboard p"), "Night {@shown.outcomes.size + 1} of 8")
  }
}

fn draw_step(edit rng: Rng) -> Step {
  match rng.below(14) {
    0..=5 => :go_ahead
    6 => :keep_playing
    7 | 8 => :fill_or_free_storage
    9..=12 => :other_tab_saves([0, 1, 2, 7, 8][rng.below(5)], is_heard: rng.below(3) > 0)
    else => :reload
  }
}

// A page is slow to open, so there are a few long walks in place of many short ones.
test "each save is stored or warned of, another tab's is joined, and no uncounted night is given up" {
  set_time_limit(20m)
  var rng = random.new(each(1, 2))
  start = flawless_season(1)
  tab = open_stopped(saved: start)
  var model = Model { shown: start, known: start, stored: start }
  for _ in 0..100 {
    model.take_step(tab, draw_step(edit rng))
    model.check(tab)
  }
}
