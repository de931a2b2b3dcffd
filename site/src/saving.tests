// Whatever this tab and another do, and in whatever order, no night is lost unawares.
import json
import random { Rng }
import test_tabs { BrowserTab, css, wait }
import ./page_steps {
  first_dusk, joined, not_saved, open_running, open_stopped, saved_season, standing,
}
import ./rules/fixtures { flawless_season }
import ./rules/season { Season }

with test_tabs

// `go_ahead` presses "New season", or "Give it up" if the question is open. A tab that's frozen
// doesn't hear of another's save.
type Step =
  | go_ahead
  | keep_playing
  | other_tab_saves(nights: Size, is_heard: Bool)
  | fill_or_free_storage
  | reload

// What the player is owed. `known` is what this tab last knew to be stored, and `said` is what the
// last step had to tell them.
data Model {
  shown: Season,
  known: Season,
  stored: Season,
  is_asking: Bool = false,
  is_full: Bool = false,
  said: List<Text> = [],
}

fn Model.load(edit self) { (@shown, @known, @is_asking) = (@stored, @stored, false) }

fn Model.join(edit self) {
  @load()
  @said = [joined]
}

fn Model.start_over(edit self) {
  if @stored != @known { return @join() }
  @is_asking = false
  @shown.start_over()
  if @is_full and @shown != @stored {
    @said = [not_saved]
  } else {
    (@stored, @known) = (@shown, @shown)
  }
}

fn Model.take_step(edit self, tab: BrowserTab, step: Step) {
  // The last step's notices have to go first.
  if not @said.is_empty() { wait(11s) }
  @said = []
  match step {
    :go_ahead if @is_asking => {
      give_up(tab)
      @start_over()
    }
    :go_ahead => {
      tab.click("New season")
      if @shown.is_under_way() { @is_asking = true } else { @start_over() }
    }
    :keep_playing => if replace(edit @is_asking, false) { tab.click("Keep playing") }
    :other_tab_saves(nights, is_heard) => {
      if flawless_season(nights) == @stored { return }
      @stored = flawless_season(nights)
      tab.store(:local, "season", json.encode(@stored), is_heard: is_heard)
      if is_heard and @stored != @known { @join() }
    }
    :fill_or_free_storage => {
      @is_full = not @is_full
      tab.set_storage_full(@is_full)
    }
    :reload => {
      tab.reload()
      @load()
    }
  }
}

// Whatever the model says, the only nights that go are those that the question counted.
fn give_up(tab: BrowserTab) {
  before = saved_season(tab)
  is_counted = tab.has_text(css("dialog.confirm"), "its {before.outcomes.size} night")
  tab.click("Give it up")
  expect is_counted or saved_season(tab) == before
}

fn Model.check(self, tab: BrowserTab) {
  expect saved_season(tab) == @stored
  for words in [joined, not_saved] { expect tab.is_visible(words) == @said.has(words) }
  expect tab.count(css("dialog.confirm")) == if @is_asking { 1 } else { 0 }
  if @shown.is_finished() {
    expect tab.is_visible("The season is over")
  } else {
    expect tab.has_text(css(".scoreboard p"), "Night {@shown.outcomes.size + 1} of 8")
  }
}

fn draw_step(edit rng: Rng) -> Step {
  match rng.below(14) {
    0..=5 => :go_ahead
    6 => :keep_playing
    7 | 8 => :fill_or_free_storage
    9..=12 => :other_tab_saves([0, 1, 2, 7, 8][rng.below(5)], is_heard: rng.below(3) > 0)
    else => :reload
  }
}

// A page is slow to open, so there are a few long walks in place of many short ones.
test "each save is stored or warned of, another tab's is joined, and no uncounted night is given up" {
  set_time_limit(20m)
  var rng = random.new(each(1, 2))
  start = flawless_season(1)
  tab = open_stopped(saved: start)
  var model = Model { shown: start, known: start, stored: start }
  for _ in 0..100 {
    model.take_step(tab, draw_step(edit rng))
    model.check(tab)
  }
}

// The record of 1,420 is now in a season that isn't saved.
fn with_a_failed_save() -> BrowserTab {
  tab = open_stopped(saved: flawless_season(8))
  tab.set_storage_full(true)
  tab.click("New season")
  expect tab.is_visible(not_saved)
  tab.set_storage_full(false)
  tab
}

test "clearing the storage during a night begins a new season" {
  set_time_limit(20m)
  tab = open_running(saved: flawless_season(2))
  wait(5s)
  expect standing(tab) == ["Night 3 of 8 · Half moon · Next nest in 13 s", "369 saved · 6 stars"]
  tab.store(:local, "season", none)
  expect standing(tab) == first_dusk
  tab.reload()
  expect standing(tab) == first_dusk
}

test "clearing the storage to make room drops nothing that's waiting to be saved" {
  tab = with_a_failed_save()
  tab.store(:local, "season", none)
  tab.click("New season")
  expect not tab.is_visible(joined) and saved_season(tab).record == 1420
}

test "a tab says that it has joined, even if the other saved just what it couldn't" {
  tab = with_a_failed_save()
  var same = flawless_season(8)
  same.start_over()
  tab.store(:local, "season", json.encode(same))
  expect tab.is_visible(joined)
}

test "another tab's unreadable save is announced, and is set aside by the next" {
  tab = if each(false, true) {
    with_a_failed_save()
  } else {
    open_stopped(saved: flawless_season(2))
  }

  tab.store(:local, "season", "nonsense")
  expect tab.is_visible("The saved season couldn't be read, so this is a new one.")
  tab.click("New season")
  expect saved_season(tab) == Season.first() and tab.stored(:local, "season.unread") == "nonsense"
}
