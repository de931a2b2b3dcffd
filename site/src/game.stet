// The night that's being played.
import widgets/toasts
import ./rules/evening { ticks_per_second }
import ./rules/geometry { Spot, bearing }
import ./rules/lamps { Source }
import ./rules/night { Night }
import ./rules/outlook { Outlook }

const morning_seconds = 40

pub table Pace | steps_per_tick: Int {
  paused       | 0
  normal       | 1
  fast         | 4
}

pub var tonight = Night.first()
pub var pace = Pace.normal
pub var forecast = Outlook.of(@tonight)

// The outlook takes some working out, so that's done at most once a frame, after a change.
var has_changed = false

pub fn update_outlook() {
  if replace(edit @has_changed, false) { @forecast = Outlook.of(@tonight) }
}

pub fn toggle_pace(chosen: Pace) {
  @pace = if @pace == chosen { :normal } else { chosen }
}

pub fn tick() {
  for _ in 0..@pace.steps_per_tick {
    @tonight.step()

    // The sunrise is worth seeing, even for someone who has hurried through the night.
    if @tonight.sunrise == @tonight.tick { @pace = :normal }
  }

  if seconds_until_dusk() <= 0 { begin_next_night() }
}

pub fn seconds_until_dusk() -> Int {
  morning_seconds - @tonight.ticks_since_sunrise() / ticks_per_second
}

pub fn begin_next_night() {
  (@tonight, @pace) = (@tonight.next(), :normal)
  @forecast = Outlook.of(@tonight)
  toasts.show("The day's wind has swung some hoods round, and worn down the dunes.")
}

pub fn point_hood(source: Source, at: Spot) {
  lamp = @tonight.lamp(source) else return
  @tonight.turn_hood(source, lamp.at.bearing_to(at))
  @has_changed = true
}

pub fn nudge_hood(source: Source, degrees: Int) {
  aim = @tonight.lamp(source)?.hood else return
  @tonight.turn_hood(source, bearing(aim + degrees))
  @has_changed = true
}

pub fn pile(at: Spot) {
  @tonight.pile(at)
  @has_changed = true
}

pub fn rake(at: Spot) {
  @tonight.rake(at)
  @has_changed = true
}
