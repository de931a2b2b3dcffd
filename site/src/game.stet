// The night that's being played.
import ./rules/geometry { Spot, bearing }
import ./rules/lamps { Source }
import ./rules/night { Night }

pub table Pace | steps_per_tick: Int {
  paused       | 0
  normal       | 1
  fast         | 4
}

pub var tonight = Night.first()
pub var pace = Pace.normal

pub fn toggle_pace(chosen: Pace) {
  @pace = if @pace == chosen { :normal } else { chosen }
}

pub fn tick() {
  for _ in 0..@pace.steps_per_tick { @tonight.step() }
}

pub fn point_hood(source: Source, at: Spot) {
  lamp = @tonight.lamp(source) else return
  @tonight.turn_hood(source, lamp.at.bearing_to(at))
}

pub fn nudge_hood(source: Source, degrees: Int) {
  aim = @tonight.lamp(source)?.hood else return
  @tonight.turn_hood(source, bearing(aim + degrees))
}

pub fn pile(at: Spot) { @tonight.pile(at) }

pub fn rake(at: Spot) { @tonight.rake(at) }
