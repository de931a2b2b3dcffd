// The night that's being played, and the season that it belongs to.
import widgets/toasts
import ./rules/geometry { Spot, bearing }
import ./rules/lamps { Source }
import ./rules/outlook { Outlook }
import ./rules/ticks { ticks_per_second }
import ./saving

// The sun has the picture to itself for this long.
const ticks_before_report = 3 * ticks_per_second

pub table Pace | steps_per_tick: Int {
  paused       | 0
  normal       | 1
  fast         | 4
}

live kept = saving.kept_season(on.change: return_to_dusk())
pub live season = @kept.season

pub var tonight = @season.dusk()
pub var pace = Pace.normal
pub var forecast = Outlook.of(@tonight)

// Counts the dusks, so that what's remembered of one attempt isn't used in the next.
pub var attempt: Size = 0

pub var is_report_folded = false
pub live shows_report = @tonight.ticks_since_sunrise() >= ticks_before_report

// The outlook takes some working out, so that's done at most once a frame, after a change.
var has_changed = false

pub fn update_outlook() {
  if replace(edit @has_changed, false) { @forecast = Outlook.of(@tonight) }
}

pub fn toggle_pace(chosen: Pace) {
  @pace = if @pace == chosen { :normal } else { chosen }
}

pub fn tick() {
  for _ in 0..@pace.steps_per_tick {
    @tonight.step()

    // The sunrise is worth seeing, even for someone who has hurried through the night.
    if @tonight.sunrise == @tonight.tick { @pace = :normal }
  }
}

pub fn return_to_dusk() {
  (@tonight, @pace, @is_report_folded) = (@season.dusk(), :normal, false)
  @forecast = Outlook.of(@tonight)
  @attempt += 1
}

pub fn fold_report() {
  if @shows_report { @is_report_folded = not @is_report_folded }
}

pub fn go_on() {
  if not @shows_report { return }
  var next = copy @season
  next.enter(@tonight)
  taken = @kept.move_on(next)
  if taken == :ours and not next.is_finished() {
    toasts.show("The day's wind has swung some hoods round, and worn down the dunes.")
  }
}

pub fn start_over() {
  var next = copy @season
  next.start_over()
  _ = @kept.move_on(next)
}

pub fn point_hood(source: Source, at: Spot) {
  lamp = @tonight.lamp(source) else return
  @tonight.turn_hood(source, lamp.at.bearing_to(at))
  @has_changed = true
}

pub fn nudge_hood(source: Source, degrees: Int) {
  aim = @tonight.lamp(source)?.hood else return
  @tonight.turn_hood(source, bearing(aim + degrees))
  @has_changed = true
}

pub fn pile(at: Spot) {
  @tonight.pile(at)
  @has_changed = true
}

pub fn rake(at: Spot) {
  @tonight.rake(at)
  @has_changed = true
}

pub fn rescue(turtle: Size) {
  @tonight.rescue(turtle) catch refusal {
    toasts.show(match refusal {
      :after_sunrise => "Rescues end at sunrise."
      :none_left => "No rescues are left tonight."
    })
  }
}
