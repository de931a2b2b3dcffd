// What each evening brings: nests that are ready, people who are still out, and the day's
// footprints.
import random { Rng }
import ./beach { Footprint }
import ./colony { Nest }
import ./geometry { Spot, bearing, spot }
import ./ticks { ticks_per_second }
import ./town { street_y }
import ./walker { Walker }
import ./way_home { bar_door, pier_end }

// `rng` has drawn the rest, and goes on to draw any strollers.
pub data Evening { footprints: List<Footprint>, nests: List<Nest>, walkers: List<Walker>, rng: Rng }

// A night of the season always has the same evening.
pub fn Evening.of(night: Size) -> Evening {
  var rng = random.new(night)
  Evening {
    footprints: footprints(edit rng),
    nests: nests(edit rng),
    walkers: walkers(edit rng),
    rng,
  }
}

pub fn Evening.add_strollers(edit self) { @walkers.append(strollers(edit @rng)) }

pub fn eggs_on(night: Size) -> Int { Evening.of(night).nests.sum(nest => nest.eggs) }

// One nest lies in each fifth of the beach, and they erupt in any order.
fn nests(edit rng: Rng) -> List<Nest> {
  var places: List<Int> = [1750, 2600, 3450, 4300, 5150]
  rng.shuffle(edit places)
  List.filled_by(places.size, k => Nest {
    at: spot(places[k] + rng.between(-150, 250), rng.between(2120, 2420)),
    due: (18 + 15 * k) * ticks_per_second,
    eggs: rng.between(30, 42),
  })
}

// People leave the pier, the beach bar and the water's edge in turn.
fn walkers(edit rng: Rng) -> List<Walker> {
  List.filled_by(12, k => {
    way_to_the_street = match k % 3 {
      0 => from_venue(pier_end, edit rng)
      1 => from_venue(bar_door, edit rng)
      else => from_the_water(edit rng)
    }

    going_home(way_to_the_street, k, edit rng)
  })
}

// They set out in turn from the two ends of the beach, and pass between every nest and the sea.
fn strollers(edit rng: Rng) -> List<Walker> {
  List.filled_by(12, k => {
    lane = 1530 + 40 * (k * 5 % 12)
    var stroll = List.filled_by(5, leg => spot(1400 + 1060 * leg, lane + rng.between(-50, 50)))
    if k % 2 == 1 { stroll.reverse() }
    stroll.push(spot(stroll[4].x, street_y))
    going_home(stroll, k, edit rng)
  })
}

// Nobody lives next door, so that every walk passes a few lamps.
fn going_home(take route: List<Spot>, turn: Size, edit rng: Rng) -> Walker {
  start = route.remove(0)
  distant = doors.filter(door => (door.x - start.x).abs() > 1500)
  home = rng.choice(distant) else panic("the town is wider than thirty meters")
  route.extend([spot(home.x, street_y), home])
  Walker(start, route, (8 + 4 * turn) * ticks_per_second)
}

// The front door of each home that's on the way.
const doors: List<Spot> = town.buildings
  .filter(building => building.style != :hut)
  .map(building => spot((building.plot.left + building.plot.right) / 2, building.plot.top + 40))
  .filter(door => way_home.includes(spot(door.x, street_y)))

fn from_venue(exit: Spot, edit rng: Rng) -> List<Spot> {
  standing = spot(exit.x + rng.between(-150, 130), exit.y - rng.between(0, 140))
  [standing, exit, spot(exit.x, street_y)]
}

// They cross the beach on a slant, through one of the gaps between the nests.
fn from_the_water(edit rng: Rng) -> List<Spot> {
  (gap, slant) = (2225 + 850 * rng.below(4), rng.between(-350, 350))
  (x, steps) = (gap - slant, gap + slant)
  [spot(x, town.shore_at(x) + 110), spot(steps, town.promenade.top), spot(steps, street_y)]
}

// Two trails that wander along the beach, mostly between the nests and the sea. Where one strays
// into the water, it has been washed away.
fn footprints(edit rng: Rng) -> List<Footprint> {
  trails = trail(spot(rng.between(1300, 2600), 1640), edit rng)
    + trail(spot(rng.between(2000, 3000), 1900), edit rng)
  trails.filter(footprint => town.open_sand_around(footprint.at) > 0)
}

fn trail(start: Spot, edit rng: Rng) -> List<Footprint> {
  var at = start, slant = 0
  List.filled_by(62, pace => {
    slant = (slant + rng.between(-9, 9) + (start.y - at.y) / 30).clamp(-30, 30)
    at = at.moved(bearing(slant), 44)
    side = if pace % 2 == 0 { 90 } else { -90 }
    Footprint { at: at.moved(bearing(slant + side), 13), toward: bearing(slant) }
  })
}
