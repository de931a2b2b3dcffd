// A person on their way home. One who's left in the dark switches on a flashlight, which is a lamp
// that the player can't shade.
import ./beach { Footprint }
import ./geometry { Bearing, Spot, bearing, seaward }
import ./lamps { Lamp }
import ./terrain { Terrain }
import ./town
import ./way_home

const centimeters_per_tick = 4
pub const ticks_per_pace = 11

// People will walk for this many ticks in the dark, which is three meters.
const nerve = 75

// `route` has the corners that are still to come, and `leaves` is the tick at which to set off.
pub type Walker {
  pub readonly at: Spot,
  pub readonly heading: Bearing = seaward,
  pub readonly ticks_walked: Size = 0,
  pub readonly needed_flashlight: Bool = false,
  route: List<Spot>,
  leaves: Size,
  ticks_in_dark: Size = 0,
}
  // The morning hears of every flashlight that was switched on.
  claim if @ticks_in_dark > nerve { @needed_flashlight }
  claim every method {
    if old @needed_flashlight { @needed_flashlight }
  }

pub fn Walker.new(at: Spot, take route: List<Spot>, leaves: Size) -> Walker {
  Walker { at, route, leaves }
}

// Where the walk ends.
pub spec fn Walker.door(self) -> Spot { @route.last() else @at }

pub fn Walker.is_home(self) -> Bool {
  claim if result { @at == @door() }

  @route.is_empty()
}

// Walks for one tick, and returns the footprint that this leaves, if any.
pub fn Walker.walk(edit self, tick: Size, lamps: [Lamp], terrain: Terrain) -> Footprint? {
  claim @door() == old @door()
  claim @ticks_walked == old @ticks_walked + Int(tick >= @leaves and not old @is_home())
  claim result == @footprint_since(old self)

  if tick < @leaves { return none }
  @head_for(try @route.first())

  is_dark = way_home.includes(@at) and way_home.is_dark(@at, lamps, terrain)
  @ticks_in_dark = if is_dark { @ticks_in_dark + 1 } else { 0 }
  if @ticks_in_dark > nerve { @needed_flashlight = true }
  @footprint()
}

// The footprint that a person has just left, given how they were a tick ago.
pub spec fn Walker.footprint_since(self, before: Walker) -> Footprint? {
  if @ticks_walked > before.ticks_walked { @footprint() } else { none }
}

fn Walker.head_for(edit self, corner: Spot) {
  @ticks_walked += 1
  if @at.is_within(centimeters_per_tick, corner) {
    @at = @route.remove(0)
  } else {
    @heading = @at.bearing_to(corner)
    @at = @at.moved(@heading, centimeters_per_tick)
  }
}

fn Walker.footprint(self) -> Footprint? {
  if @ticks_walked % ticks_per_pace != 0 { return none }
  side = if @ticks_walked / ticks_per_pace % 2 == 0 { 90 } else { -90 }
  foot = @at.moved(bearing(@heading + side), 13)
  if town.open_sand_around(foot) < 20 { return none }
  Footprint { at: foot, toward: @heading }
}

pub fn Walker.flashlight(self, terrain: Terrain) -> Lamp? {
  claim (result is not none) == (@ticks_in_dark > nerve and not @is_home())

  // It's in the person's hand, and is hooded so that it only shines ahead.
  claim if result is some(lamp) {
    lamp.source == :flashlight and lamp.at == @at and lamp.hood == @heading
  }

  if @ticks_in_dark <= nerve or @is_home() { return none }
  Lamp {
    source: :flashlight,
    at: @at,
    height: u16(terrain.height(@at) + 1200),
    power: 110,
    hood: @heading,
  }
}
