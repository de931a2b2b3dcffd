// One turtle's crawl from its nest.
import ./beach { Beach }
import ./geometry { Bearing, Spot, bearing, seaward, spot, turn_between }
import ./lamps { Lamp, Source }
import ./panorama { Panorama }
import ./sight
import ./town

pub const most_yolk = 520
pub const stride = 13
const sharpest_turn = 35

// A hatchling can't rise by more millimeters than this in one stride, so a wall stops it.
const steepest_climb = 220

// On average, it takes this many tries to get out of a footprint.
const tries_to_escape = 6

pub type Yolk = Int where 0 <= it <= most_yolk
type Veer = Int where -30 <= it <= 30
pub type Status = crawling | swimming | waiting

// `veer` is how many degrees this turtle tends to stray from the heading that it chooses, which
// spreads a nest's tracks into a fan. `lure` is the lamp that it followed on its latest crawl, and
// `lures` has one entry for each crawl on which it followed any.
pub type Hatchling {
  pub readonly at: Spot,
  pub readonly heading: Bearing,
  pub readonly yolk: Yolk,
  pub readonly status: Status = :crawling,
  pub readonly lure: Source? = none,
  lures: List<Source> = [],
  veer: Veer,
  luck: u32,
}

// The seed settles all that differs between one hatchling and the next.
pub fn Hatchling.new(at: Spot, seed: u32) -> Hatchling {
  claim result.status == :crawling and result.at == at and result.lures.is_empty()

  var luck = seed *% 2_654_435_761
  heading = roll(edit luck, 360)
  yolk = most_yolk - roll(edit luck, 110)
  veer = roll(edit luck, 31) + roll(edit luck, 31) - 30
  Hatchling { at, heading, yolk, veer, luck }
}

// The yolk that a crawl takes, if it rises by this many millimeters.
pub fn yolk_cost(rise: Int) -> Int {
  claim if rise <= 0 { result == 2 } else { result > 2 }

  2 + max(rise, 0).ceil_div(10)
}

pub proof fn steeper_never_costs_less(gentle: Int, steep: Int) {
  require gentle <= steep
  claim yolk_cost(gentle) <= yolk_cost(steep)
}

// Looks around, turns, and tries one stride.
pub fn Hatchling.crawled(self, beach: Beach, lamps: [Lamp]) -> Hatchling {
  // A turtle that's swimming or waiting doesn't crawl.
  claim if @status != :crawling { result == self }

  // Yolk is never gained, and no turtle goes on crawling without spending some.
  claim result.yolk <= @yolk
  claim if result.status == :crawling { result.yolk < @yolk }

  // Each move is paid for in full, by how far it rose.
  claim if result.at != @at {
    @yolk - result.yolk == yolk_cost(beach.level(result.at) - beach.level(@at))
  }

  // It turns toward the heading in its panorama, until it's within 50 degrees of that. One that has
  // its back to it may turn either way.
  spec seen = panorama.seen_from(@at, beach.terrain, lamps, beach.moon)
  spec astray = turn_between(@heading, seen.heading).abs()
  claim turn_between(@heading, result.heading).abs() <= sharpest_turn
  claim if @status == :crawling and astray < 130 {
    turn_between(result.heading, seen.heading).abs() <= max(astray - sharpest_turn, 50)
  }

  // It follows the lure in that panorama, and remembers having done so.
  claim if @status == :crawling {
    result.lure == seen.lure
      and result.lures == if seen.lure is some(source) { @lures + [source] } else { @lures }
  }

  // A stride is paid for even if it slips, and a turtle that can't pay for it waits where it is.
  spec ahead = @at.moved(result.heading, stride)
  spec rise = beach.level(ahead) - beach.level(@at)
  spec can_pay = yolk_cost(rise) <= @yolk
  claim if @status == :crawling and can_pay { result.yolk == @yolk - yolk_cost(rise) }
  claim if @status == :crawling and not can_pay { result.status == :waiting and result.at == @at }

  // It goes one stride the way that it faces. Only a wall, or a footprint's rim, holds it back.
  spec is_at_rim = beach.is_in_footprint(@at) and not beach.is_in_footprint(ahead)
  claim result.at == @at or (result.at == ahead and rise <= steepest_climb)
  claim if @status == :crawling and can_pay and rise <= steepest_climb and not is_at_rim {
    result.at == ahead
  }

  // One that can pay is only given up for lost on the promenade or beyond it.
  claim if @status == :crawling and can_pay and result.status == :waiting {
    result.at.y > town.promenade.top
  }

  // It only swims if it's in the sea, and it isn't left crawling or waiting once it gets there.
  claim if @status == :crawling and not town.is_sea(@at) {
    (result.status == :swimming) == town.is_sea(result.at)
  }

  var next = self
  if @status == :crawling {
    next.steer(beach.panorama(@at, lamps))
    next.push_on(beach)
  }

  next
}

// Adding a lamp that's hidden from a hatchling, or taking one away, changes nothing about its
// crawl.
pub proof fn hidden_lamps_have_no_influence(
  turtle: Hatchling,
  beach: Beach,
  with_it: [Lamp],
  without_it: [Lamp],
  hidden: Size,
) {
  require hidden < with_it.size and sight.is_hidden(with_it[hidden], turtle.at, beach.terrain)
  require without_it == with_it[..hidden] + with_it[hidden + 1..]
  claim turtle.crawled(beach, with_it) == turtle.crawled(beach, without_it)

  // The same lamps are in view, and so the panorama is the same.
  prove sight.in_view(with_it, turtle.at, beach.terrain)
    == sight.in_view(without_it, turtle.at, beach.terrain)
  prove beach.panorama(turtle.at, with_it) == beach.panorama(turtle.at, without_it)
}

// So it crawls as it would if the lamps in its view were the only ones.
pub proof fn only_lamps_in_view_count(turtle: Hatchling, beach: Beach, lamps: [Lamp]) {
  spec in_view = sight.in_view(lamps, turtle.at, beach.terrain)
  claim turtle.crawled(beach, lamps) == turtle.crawled(beach, in_view)

  filter_all(in_view, lamp => not sight.is_hidden(lamp, turtle.at, beach.terrain))
}

pub proof fn a_dead_lamp_lures_no_hatchling(turtle: Hatchling, beach: Beach, lamps: [Lamp]) {
  require turtle.status == :crawling
  claim if turtle.crawled(beach, lamps).lure is some(source) {
    any lamp in lamps { lamp.source == source and not lamp.is_dead() }
  }
}

// Carried to the water's edge. It gains no yolk, so it's let go no further up the beach than its
// own will take it, and just in the water if it can't pay for a single stride.
pub fn Hatchling.rescued(self) -> Hatchling {
  // It goes straight seaward, to within a meter of the water's edge, and faces the sea.
  claim result.at.x == @at.x and result.at.y <= @at.y and result.heading == seaward
  claim if not town.is_sea(@at) { (result.at.y - town.shore_at(@at.x)).abs() <= 100 }

  // Its yolk, its memory of lamps and its habits are as they were.
  claim result == Hatchling { ..self, at: result.at, heading: seaward, status: result.status }

  // It swims if it's in the sea, and is only put there if it's down to its last stride's yolk.
  claim result.status == if town.is_sea(result.at) { Status.swimming } else { Status.crawling }
  claim if @yolk < 2 { result.status == :swimming }
  claim if @yolk > 2 and not town.is_sea(@at) { result.status == :crawling }

  shore = town.shore_at(@at.x)
  release = shore + release_distance(@yolk, @at.y - shore)

  // One that's already nearer than that isn't carried inland.
  at = spot(@at.x, min(@at.y, release))
  Hatchling {
    ..self,
    at,
    heading: seaward,
    status: if town.is_sea(at) { :swimming } else { :crawling },
  }
}

// How many centimeters up the beach a turtle can be let go, and be sure to reach the sea on its own
// yolk if nothing is in its way. `stranded_at` is how far up the beach it is now.
fn release_distance(yolk: Yolk, stranded_at: Int) -> Int {
  // By the water the sand is so flat that even a seaward stride may rise, though only by this much.
  worst_rise_in_mm = 1
  (worst_cost, downhill_cost) = (yolk_cost(worst_rise_in_mm), yolk_cost(0))

  // From just this far up, one stride is sure to end in the sea without rising. A turtle that's
  // stranded nearer sets out from where it is, so its one stride may rise.
  last_stride = 8
  last_stride_cost = if stranded_at < last_stride { worst_cost } else { downhill_cost }

  // One that can't pay even for that is put just into the water.
  into_the_water = 8
  if yolk < last_stride_cost { return -into_the_water }

  // The rest of its yolk pays for the strides before that. However it wobbles, each of them takes
  // it this much nearer to the sea.
  least_headway = 6
  earlier_strides = (yolk - last_stride_cost) / worst_cost

  // It's drawn finishing a stride, and from here even that begins within a meter of the water.
  furthest_release = 85
  min(last_stride + earlier_strides * least_headway, furthest_release)
}

// The lamp that it followed for longest.
pub fn Hatchling.misled_by(self) -> Source? {
  claim (result is none) == @lures.is_empty()
  claim if result is some(blamed) {
    every other: Source { @crawls_toward(other) <= @crawls_toward(blamed) }
  }

  // A lamp that it never followed isn't blamed.
  claim if result is some(blamed) { @lures.has(blamed) }

  if @lures.is_empty() { return none }
  Source.all.max_by(source => @lures.count(lure => lure == source))
}

spec fn Hatchling.crawls_toward(self, source: Source) -> Int {
  @lures.count(lure => lure == source)
}

fn Hatchling.steer(edit self, seen: Panorama) {
  wanted = bearing(seen.heading + @veer + roll(edit @luck, 41) - 20)
  @heading = bearing(@heading + turn_between(@heading, wanted).clamp(-sharpest_turn, sharpest_turn))
  @lure = seen.lure
  if seen.lure is some(source) { @lures.push(source) }
}

// A stride that slips back costs as much as one that succeeds.
fn Hatchling.push_on(edit self, beach: Beach) {
  ahead = @at.moved(@heading, stride)
  rise = beach.level(ahead) - beach.level(@at)
  cost = yolk_cost(rise)
  if cost > @yolk {
    @status = :waiting
    return
  }

  @yolk -= cost
  is_climbing_out = beach.is_in_footprint(@at) and not beach.is_in_footprint(ahead)
  slips = rise > steepest_climb or (is_climbing_out and roll(edit @luck, tries_to_escape) > 0)
  if slips { return }

  @at = ahead
  if town.is_sea(ahead) {
    @status = :swimming
  } else if ahead.y >= town.street_y + @veer * 3 {
    // It's lost in town. Each one gets a little more or less far across the promenade.
    @status = :waiting
  }
}

fn roll(edit luck: u32, sides: Int) -> Int {
  require sides > 0
  claim 0 <= result < sides

  luck = luck *% 1_664_525 +% 1_013_904_223
  Int(luck >> 16) % sides
}
