// The season, and the night that's being played.
import widgets/toasts
import ./rules/evening { ticks_per_second }
import ./rules/geometry { Spot, bearing }
import ./rules/lamps { Source }
import ./rules/outlook { Outlook }
import ./rules/season { Season }

// The sun has the picture to itself for this long.
const ticks_before_report = 3 * ticks_per_second

pub table Pace | steps_per_tick: Int {
  paused       | 0
  normal       | 1
  fast         | 4
}

pub var season = Season.first()
pub var tonight = @season.dusk()
pub var pace = Pace.normal
pub var forecast = Outlook.of(@tonight)

// Counts the dusks, so that what's remembered of one attempt isn't used in the next.
pub var attempt: Size = 0

pub live shows_report = @tonight.ticks_since_sunrise() >= ticks_before_report

// The outlook takes some working out, so that's done at most once a frame, after a change.
var has_changed = false

pub fn update_outlook() {
  if replace(edit @has_changed, false) { @forecast = Outlook.of(@tonight) }
}

pub fn toggle_pace(chosen: Pace) {
  @pace = if @pace == chosen { :normal } else { chosen }
}

pub fn tick() {
  for _ in 0..@pace.steps_per_tick {
    @tonight.step()

    // The sunrise is worth seeing, even for someone who has hurried through the night.
    if @tonight.sunrise == @tonight.tick { @pace = :normal }
  }
}

pub fn return_to_dusk() {
  (@tonight, @pace) = (@season.dusk(), :normal)
  @forecast = Outlook.of(@tonight)
  @attempt += 1
}

pub fn go_on() {
  if not @shows_report { return }
  @season.enter(@tonight)
  return_to_dusk()
  toasts.show("The day's wind has swung some hoods round, and worn down the dunes.")
}

pub fn point_hood(source: Source, at: Spot) {
  lamp = @tonight.lamp(source) else return
  @tonight.turn_hood(source, lamp.at.bearing_to(at))
  @has_changed = true
}

pub fn nudge_hood(source: Source, degrees: Int) {
  aim = @tonight.lamp(source)?.hood else return
  @tonight.turn_hood(source, bearing(aim + degrees))
  @has_changed = true
}

pub fn pile(at: Spot) {
  @tonight.pile(at)
  @has_changed = true
}

pub fn rake(at: Spot) {
  @tonight.rake(at)
  @has_changed = true
}
