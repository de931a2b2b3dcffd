// One night on the beach, from dusk to sunrise, and all that the player can do in it.
import random { Rng }
import ./beach { Beach }
import ./colony { Colony, Nest, ticks_since_turn, tracks_between }
import ./evening { Evening }
import ./geometry { Bearing, Spot, spot }
import ./lamps { Lamp, Source }
import ./layout { Layout }
import ./panorama { Moon }
import ./terrain { Terrain, dune_radius }
import ./trouble
import ./walker { Walker }

pub const rescues_a_night = 10

const hoods_turned_by_wind = 3

const moons: List<Moon> = [:full, :gibbous, :half, :crescent, :dark, :crescent, :half, :gibbous]

pub type Rescues = Int where 0 <= it <= rescues_a_night
pub type Refusal = after_sunrise | none_left

// `sunrise` is the tick at which the sun came up, once it has. Time passes in `step`, and the other
// methods that edit a night are what the player can do.
pub type Night {
  pub readonly number: Size,
  pub readonly beach: Beach,
  pub readonly lamps: List<Lamp>,
  pub readonly colony: Colony,
  pub readonly walkers: List<Walker>,
  pub readonly tick: Size = 0,
  pub readonly sunrise: Size? = none,
  pub readonly rescues_left: Rescues = rescues_a_night,
}
  claim every method { @number == old @number }

  // --- Turtles
  // No turtle is lost, and one that's counted as swimming stays that way.
  claim every method {
    @colony.laid == old @colony.laid
      and @colony.turtles.size >= old @colony.turtles.size
      and every k, turtle in old @colony.turtles {
        turtle.status != :swimming or @colony.turtles[k] == turtle
      }
  }
  // No turtle ever gains yolk, even by being rescued.
  claim every method {
    every k, turtle in old @colony.turtles { @colony.turtles[k].yolk <= turtle.yolk }
  }
  // The player only moves a turtle by rescuing it, and even that touches no track.
  claim every method except [step, rescue] { @colony == old @colony }
  claim every method except [step] { @colony.tracks == old @colony.tracks }

  // --- Rescues
  // Nothing but a rescue ends a turtle's wait, or changes how many rescues are left.
  claim every method except [rescue] {
    @rescues_left == old @rescues_left and every k, turtle in old @colony.turtles {
      turtle.status != :waiting or @colony.turtles[k] == turtle
    }
  }
  // The player frees just one waiting turtle for each rescue that's used up.
  claim every method except [step] {
    @colony.tally().waiting - @rescues_left == old (@colony.tally().waiting - @rescues_left)
  }

  // --- Lamps
  // Nothing moves a lamp, lights a dead one, or frees or turns a jammed hood.
  claim every method {
    @lamps.size == old @lamps.size and every k, lamp in old @lamps {
      @lamps[k] == Lamp {
        ..lamp,
        height: @lamps[k].height,
        hood: if lamp.is_jammed { lamp.hood } else { @lamps[k].hood },
      }
    }
  }
  // A lantern has no hood, and stands on the sand, however that's piled or raked.
  claim every lamp in @lamps {
    if lamp.source == :lantern {
      lamp.hood is none and lamp.height == @beach.terrain.height(lamp.at) + lamps.lantern_height
    }
  }

  // --- People
  // Nobody vanishes, or settles for another door.
  claim every method {
    @walkers.size == old @walkers.size
      and every k, walker in old @walkers { @walkers[k].door() == walker.door() }
  }
  // The player can't move a person.
  claim every method except [step] { @walkers == old @walkers }
  // Only the rake takes a footprint away.
  claim every method except [rake] {
    every footprint in old @beach.footprints { @beach.footprints.has(footprint) }
  }

  // --- Sunrise
  // The sun waits until no egg is left to hatch, no turtle is crawling and everyone is home.
  claim if @sunrise is not none {
    @colony.turtles.size == @colony.laid
      and @colony.turtles.count(turtle => turtle.status == :crawling) == 0
  }
  claim if @sunrise is not none {
    every walker in @walkers { walker.is_home() }
  }
  // The player can't hurry it.
  claim every method except [step] { @sunrise == old @sunrise }
  // Once it's up it stays up, and the turtles and their tracks are left as they were.
  claim every method {
    if old @sunrise is not none { @sunrise == old @sunrise and @colony == old @colony }
  }

pub fn Night.first() -> Night {
  var terrain = Terrain()
  for x in [200, 420, 640, 1640, 1800, 5480, 6500, 6750, 7000] {
    for _ in 0..4 { terrain.pile(spot(x, 2640 + x % 130)) }
  }

  Night.at_dusk(1, Layout.of(terrain, lamps.at_first))
}

// During the day the wind wears down the dunes, and swings a few hoods toward the beach.
pub fn Night.next(self) -> Night {
  var terrain = @beach.terrain, town_lamps = @lamps, rng = random.stream(@number, 1)
  terrain.erode()
  for source in rng.sample(@hooded_lamps(), hoods_turned_by_wind) {
    aim(edit town_lamps, source, rng.between(200, 340))
  }

  Night.at_dusk(@number + 1, Layout.of(terrain, town_lamps))
}

// The number and the layout settle everything, so a night can be begun again from just those.
pub fn Night.at_dusk(number: Size, layout: Layout) -> Night {
  claim result.number == number and result.tick == 0 and result.sunrise is none
  claim result.beach.terrain.dunes == layout.dunes
  claim result.colony.turtles.is_empty() and result.colony.tracks.is_empty()
  claim result.colony.laid == evening.eggs_on(number)
  claim result.rescues_left == 10

  (terrain, moon) = (Terrain.with_dunes(layout.dunes), moons[(number - 1) % moons.size])
  var town_lamps = lamps.at_first, tonight = Evening.of(number)
  for hood in layout.hoods { aim(edit town_lamps, hood.source, hood.aim) }
  if number > 1 { town_lamps.push(lamps.kiosk_sign) }
  for mishap in trouble.on_night(number) { mishap.strike(edit town_lamps, edit tonight, terrain) }

  Evening { footprints, nests, walkers, .. } = take tonight
  Night {
    number,
    beach: Beach { terrain, footprints, moon },
    lamps: town_lamps,
    colony: Colony(nests),
    walkers,
  }
}

pub fn Night.layout(self) -> Layout { Layout.of(@beach.terrain, @lamps) }

// The sun waits for the last hatchling to stop crawling, and for the last person to get home.
pub fn Night.step(edit self) {
  claim @tick == old @tick + 1

  // A turtle, even one that has only just hatched, changes in just one way: on its turn, it crawls
  // on this beach under these lights. So all that's proved of one crawl holds all night, such as
  // that only the lamps in its view count.
  spec hatched = (old @colony).after_hatching(old @tick + 1)
  claim if old @sunrise is none {
    @colony.turtles.size == hatched.turtles.size and every k, turtle in hatched.turtles {
      @colony.turtles[k]
        == if ticks_since_turn(k, @tick) == 0 {
          turtle.crawled(@beach, @all_lights())
        } else {
          turtle
        }
    }
  }

  // The new tracks are those of these crawls.
  claim if old @sunrise is none {
    @colony.tracks == old @colony.tracks + tracks_between(hatched.turtles, @colony.turtles)
  }

  // The hoods and the dunes stay as the player left them.
  claim @lamps == old @lamps
    and @beach.terrain == old @beach.terrain
    and @beach.moon == old @beach.moon

  // Every footprint that someone leaves is on the beach.
  claim every k, walker in @walkers {
    if walker.footprint_since(old @walkers[k]) is some(footprint) {
      @beach.footprints.has(footprint)
    }
  }

  // The sun rises as soon as there's nothing to wait for.
  claim if old @sunrise is none
      and @colony.turtles.size == @colony.laid
      and (every turtle in @colony.turtles { turtle.status != :crawling })
      and (every walker in @walkers { walker.is_home() }) {
    @sunrise == @tick
  }

  @tick += 1
  if @sunrise is not none { return }
  for edit walker in @walkers {
    if walker.walk(@tick, @lamps, @beach.terrain) is some(footprint) {
      @beach.footprints.push(footprint)
    }
  }

  @colony.hatch(@tick)
  @colony.crawl(@tick, @beach, @all_lights())
  if @colony.is_settled() and @walkers.all(walker => walker.is_home()) { @sunrise = @tick }
}

pub fn Night.ticks_since_sunrise(self) -> Int { @tick - (@sunrise else @tick) }

pub fn Night.next_nest(self) -> Nest? { @colony.nests.first_where(nest => nest.due > @tick) }

pub fn Night.people_left_in_the_dark(self) -> Int {
  @walkers.count(walker => walker.needed_flashlight)
}

pub fn Night.lamp(self, source: Source) -> Lamp? {
  @lamps.first_where(lamp => lamp.source == source)
}

pub fn Night.hooded_lamps(self) -> List<Source> {
  @lamps.filter(lamp => lamp.hood is not none).map(lamp => lamp.source)
}

pub fn Night.flashlights(self) -> List<Lamp> {
  @walkers.filter_map(walker => walker.flashlight(@beach.terrain))
}

pub fn Night.all_lights(self) -> List<Lamp> {
  claim result == @lamps + @walkers.filter_map(walker => walker.flashlight(@beach.terrain))

  @lamps + @flashlights()
}

// Carries a waiting turtle to the water, or fails with a Refusal.
pub fn Night.rescue(edit self, turtle: Size) {
  require turtle < @colony.turtles.size and @colony.turtles[turtle].status == :waiting
  claim succeeds == (old @sunrise is none and old @rescues_left > 0)
  claim if fails { identical(self, old self) }

  // It takes one rescue, and changes just that turtle.
  claim if succeeds {
    self == Night { ..old self, colony: @colony, rescues_left: old @rescues_left - 1 }
      and @colony.nests == old @colony.nests
      and @colony.turtles.size == old @colony.turtles.size
      and every k, before in old @colony.turtles {
        @colony.turtles[k] == if k == turtle { before.rescued() } else { before }
      }
  }

  if @sunrise is not none { fail Refusal.after_sunrise }
  if @rescues_left == 0 { fail Refusal.none_left }
  @colony.rescue(turtle, @tick)
  @rescues_left -= 1
}

pub fn Night.turn_hood(edit self, source: Source, toward: Bearing) {
  aim(edit @lamps, source, toward)
}

fn aim(edit town_lamps: List<Lamp>, source: Source, toward: Bearing) {
  for edit lamp in town_lamps {
    if lamp.source == source and lamp.hood is not none and not lamp.is_jammed { lamp.hood = toward }
  }
}

pub fn Night.pile(edit self, at: Spot) {
  claim @beach.terrain.is_higher_only_within(dune_radius, at, than: old @beach.terrain)

  @beach.terrain.pile(at)
  stand_lantern(edit @lamps, @beach.terrain)
}

// Lowers the dunes and smooths over any footprints, within one ring.
pub fn Night.rake(edit self, at: Spot) {
  claim (old @beach.terrain).is_higher_only_within(dune_radius, at, than: @beach.terrain)
  claim @beach.footprints
    == old @beach.footprints.filter(footprint => not footprint.at.is_within(dune_radius, at))

  @beach.terrain.rake(at)
  stand_lantern(edit @lamps, @beach.terrain)
  @beach.footprints.retain(footprint => not footprint.at.is_within(dune_radius, at))
}

// A lantern rides up on a dune, and comes down with it.
fn stand_lantern(edit town_lamps: List<Lamp>, terrain: Terrain) {
  for edit lamp in town_lamps {
    if lamp.source == :lantern { lamp.height = lamps.flame_height(lamp.at, terrain) }
  }
}
