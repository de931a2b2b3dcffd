// The season, and the night that's being played.
import json
import storage
import widgets/toasts
import ./rules/geometry { Spot, bearing }
import ./rules/lamps { Source }
import ./rules/outlook { Outlook }
import ./rules/season { Season }
import ./rules/ticks { ticks_per_second }

// The sun has the picture to itself for this long.
const ticks_before_report = 3 * ticks_per_second

pub table Pace | steps_per_tick: Int {
  paused       | 0
  normal       | 1
  fast         | 4
}

const save_key = "season"

// A slot that has failed to save hears no other tab, so the stored text is watched instead.
live save = storage.slot(save_key, Season.first(), shows_notice: false)
live other_tabs = storage.watch(save_key, on.outside_change: _ = join_other_tab())

// What this tab last knew to be stored, and whether it has since failed to save over that.
var known_text = Storage.get(:local, save_key)
var is_unsaved = false

// The season that tonight belongs to.
pub var season = @save.value
pub var tonight = @season.dusk()
pub var pace = Pace.normal
pub var forecast = Outlook.of(@tonight)

// Counts the dusks, so that what's remembered of one attempt isn't used in the next.
pub var attempt: Size = 0

pub var is_report_folded = false
pub live shows_report = @tonight.ticks_since_sunrise() >= ticks_before_report

// The outlook takes some working out, so that's done at most once a frame, after a change.
var has_changed = false

pub fn update_outlook() {
  if replace(edit @has_changed, false) { @forecast = Outlook.of(@tonight) }
}

pub fn toggle_pace(chosen: Pace) {
  @pace = if @pace == chosen { :normal } else { chosen }
}

pub fn tick() {
  for _ in 0..@pace.steps_per_tick {
    @tonight.step()

    // The sunrise is worth seeing, even for someone who has hurried through the night.
    if @tonight.sunrise == @tonight.tick { @pace = :normal }
  }
}

pub fn return_to_dusk() {
  (@tonight, @pace, @is_report_folded) = (@season.dusk(), :normal, false)
  @forecast = Outlook.of(@tonight)
  @attempt += 1
}

pub fn fold_report() {
  if @shows_report { @is_report_folded = not @is_report_folded }
}

pub fn go_on() {
  if not @shows_report { return }
  var next = copy @season
  next.enter(@tonight)
  if move_to(next) and not next.is_finished() {
    toasts.show("The day's wind has swung some hoods round, and worn down the dunes.")
  }
}

pub fn start_over() {
  var next = copy @season
  next.start_over()
  _ = move_to(next)
}

// Returns false if another tab has moved the season on first, even if this one hadn't heard yet.
fn move_to(next: Season) -> Bool {
  if join_other_tab() { return false }
  @save.set(next)
  @is_unsaved = @save.has_failed
  if @is_unsaved {
    toasts.show(
      "This browser can't save the season. You can play on, but don't reload.",
      kind: :warning,
      duration: 10s,
    )
  } else {
    @known_text = Storage.get(:local, save_key)
  }

  @season = next
  return_to_dusk()
  true
}

// Returns whether there was another tab's save to join.
fn join_other_tab() -> Bool {
  text = Storage.get(:local, save_key)
  if replace(edit @known_text, text) == text { return false }

  // Clearing the storage is a way to make room, so it mustn't drop the nights that need that.
  if text is none and @is_unsaved { return false }

  found = if text is some(saved) { json.try_decode<Season>(saved) } else { Season.first() }
  if found == @season and not @is_unsaved { return false }
  (@season, @is_unsaved) = (found else Season.first(), false)
  return_to_dusk()
  if found is none {
    tell_of_unreadable_save()
  } else {
    toasts.show("Another tab has moved the season on, so this one has joined it.")
  }

  true
}

task check_first_save {
  if @save.is_unreadable { tell_of_unreadable_save() }
}

fn tell_of_unreadable_save() {
  toasts.show(
    "The saved season couldn't be read, so this is a new one.",
    kind: :warning,
    duration: 0s,
  )
}

pub fn point_hood(source: Source, at: Spot) {
  lamp = @tonight.lamp(source) else return
  @tonight.turn_hood(source, lamp.at.bearing_to(at))
  @has_changed = true
}

pub fn nudge_hood(source: Source, degrees: Int) {
  aim = @tonight.lamp(source)?.hood else return
  @tonight.turn_hood(source, bearing(aim + degrees))
  @has_changed = true
}

pub fn pile(at: Spot) {
  @tonight.pile(at)
  @has_changed = true
}

pub fn rake(at: Spot) {
  @tonight.rake(at)
  @has_changed = true
}

pub fn rescue(turtle: Size) {
  @tonight.rescue(turtle) catch refusal {
    toasts.show(match refusal {
      :after_sunrise => "Rescues end at sunrise."
      :none_left => "No rescues are left tonight."
    })
  }
}
