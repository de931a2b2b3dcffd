// One night's nests, and every turtle that has come out of them.
import ./beach { Beach }
import ./geometry { Spot }
import ./hatchling { Hatchling }
import ./lamps { Lamp, Source }

// Hatchlings take turns, so that only a few of them look around on any one tick.
pub const ticks_per_crawl = 6
const ticks_per_hatching = 13

// `due` is the tick at which it erupts, and `eggs` are those that haven't hatched yet.
pub data Nest { at: Spot, due: Size, eggs: Size }

// The mark that one stride leaves in the sand, and the lamp that it was heading for, if any.
pub data Track { from: Spot, to: Spot, lure: Source? }

pub data Tally { crawling: Int = 0, swimming: Int = 0, waiting: Int = 0 }

// `last_moved` has the tick of each turtle's latest stride, or of its rescue.
pub type Colony {
  pub readonly nests: List<Nest>,
  pub readonly turtles: List<Hatchling> = [],
  pub readonly last_moved: List<Size> = [],
  pub readonly tracks: List<Track> = [],
  pub readonly laid: Int,
}
  claim @last_moved.size == @turtles.size
  // Every egg is still in its nest, or has become exactly one turtle.
  claim @nests.sum(nest => nest.eggs) + @turtles.size == @laid

pub fn Colony.new(take nests: List<Nest>) -> Colony {
  laid = nests.sum(nest => nest.eggs)
  Colony { nests, laid }
}

// Lets the next turtle out of each nest that's erupting.
pub fn Colony.hatch(edit self, tick: Size) {
  claim @laid == old @laid and @turtles.size >= old @turtles.size and @tracks == old @tracks
  claim every k, turtle in old @turtles { @turtles[k] == turtle }

  // A turtle sets out from a nest that's due.
  claim every k in old @turtles.size..@turtles.size {
    @turtles[k].status == :crawling
      and any nest in old @nests { nest.at == @turtles[k].at and nest.due <= tick }
  }

  // No nest moves or is put off, and one that's due can't keep its eggs.
  claim @nests.size == old @nests.size and every k, nest in old @nests {
    @nests[k].at == nest.at
      and @nests[k].due == nest.due
      and @nests[k].eggs
        == nest.eggs - Int(nest.eggs > 0 and nest.due <= tick and tick % ticks_per_hatching == 0)
  }

  if tick % ticks_per_hatching != 0 { return }
  for k in 0..@nests.size {
    nest = @nests[k]
    if tick < nest.due or nest.eggs == 0 { continue }
    @turtles.push(Hatchling(nest.at, u32.wrap(nest.at.x * 1000 + nest.eggs)))
    @last_moved.push(tick)
    @nests[k].eggs -= 1
  }
}

pub spec fn Colony.after_hatching(self, tick: Size) -> Colony {
  var colony = self
  colony.hatch(tick)
  colony
}

// Moves each turtle whose turn it is.
pub fn Colony.crawl(edit self, tick: Size, beach: Beach, lamps: [Lamp]) {
  claim @laid == old @laid and @turtles.size == old @turtles.size
  claim every k, turtle in old @turtles {
    @turtles[k]
      == if ticks_since_turn(k, tick) == 0 { turtle.crawled(beach, lamps) } else { turtle }
  }

  // Each move leaves one track, and nothing else does.
  claim @tracks == old @tracks + tracks_between(old @turtles, @turtles)

  for k in 0..@turtles.size {
    invariant @tracks == old @tracks + tracks_between((old @turtles)[..k], @turtles[..k])

    if ticks_since_turn(k, tick) != 0 { continue }
    from = @turtles[k].at
    moved = @turtles[k].crawled(beach, lamps)
    if moved.at != from {
      @tracks.push(Track { from, to: moved.at, lure: moved.lure })
      @last_moved[k] = tick
    }

    @turtles[k] = moved
  }
}

// A track for each turtle that has moved, from where it was to where it is, with its latest lure.
pub spec fn tracks_between(before: [Hatchling], after: [Hatchling]) -> [Track] {
  require before.size == after.size

  last = before.size - 1
  if last < 0 { return [] }
  earlier = tracks_between(before[..last], after[..last])
  if after[last].at == before[last].at { return earlier }
  earlier + [Track { from: before[last].at, to: after[last].at, lure: after[last].lure }]
}

pub fn ticks_since_turn(turtle: Size, tick: Size) -> Int { (tick + turtle) % ticks_per_crawl }

// The nearest turtle in reach that's waiting or crawling, or in a tie the first hatched.
pub fn Colony.nearest_ashore(self, at: Spot, reach: Int) -> Size? {
  claim (result is none) == not any turtle in @turtles { is_in_reach(turtle, at, reach) }
  claim if result is some(chosen) {
    chosen < @turtles.size
      and is_in_reach(@turtles[chosen], at, reach)
      and every k, turtle in @turtles {
        if is_in_reach(turtle, at, reach) {
          (@turtles[chosen].at.distance_squared(at), chosen) <= (turtle.at.distance_squared(at), k)
        }
      }
  }

  var nearest: Size? = none
  for k, turtle in @turtles {
    if turtle.status == :swimming or not turtle.at.is_within(reach, at) { continue }
    if nearest is some(best)
        and @turtles[best].at.distance_squared(at) <= turtle.at.distance_squared(at) {
      continue
    }

    nearest = k
  }

  nearest
}

spec fn is_in_reach(turtle: Hatchling, at: Spot, reach: Int) -> Bool {
  turtle.status is :waiting | :crawling and turtle.at.is_within(reach, at)
}

// Carries one turtle to the water, which leaves no track.
pub fn Colony.rescue(edit self, turtle: Size, tick: Size) {
  require turtle < @turtles.size
  claim @laid == old @laid and @nests == old @nests and @tracks == old @tracks
  claim @turtles.size == old @turtles.size and every k, before in old @turtles {
    @turtles[k] == if k == turtle { before.rescued() } else { before }
  }

  @turtles[turtle] = @turtles[turtle].rescued()
  @last_moved[turtle] = tick
}

pub fn Colony.tally(self) -> Tally {
  claim result.crawling == @turtles.count(turtle => turtle.status == :crawling)
  claim result.swimming == @turtles.count(turtle => turtle.status == :swimming)
  claim result.waiting == @turtles.count(turtle => turtle.status == :waiting)

  // No hatched turtle is left out, and none is counted twice.
  claim result.crawling + result.swimming + result.waiting == @laid - @nests.sum(nest => nest.eggs)

  var tally = Tally {}
  for turtle in @turtles {
    match turtle.status {
      :crawling => tally.crawling += 1
      :swimming => tally.swimming += 1
      :waiting => tally.waiting += 1
    }
  }

  tally
}

pub fn Colony.is_settled(self) -> Bool { @turtles.size == @laid and @tally().crawling == 0 }

// `source` is none for turtles that wore themselves out without following any lamp.
pub data Blame { source: Source?, stranded: Int }

// Why turtles are waiting for rescue, with the worst cause first.
pub fn Colony.blame(self) -> List<Blame> {
  claim result.sum(blame => blame.stranded) == @turtles.count(turtle => turtle.status == :waiting)

  // Each cause is listed once, with just the turtles that it stranded.
  claim every blame in result {
    blame.stranded > 0 and blame.stranded == stranded_by(blame.source, @turtles)
  }

  claim every later in 0..result.size {
    every earlier in 0..later {
      result[earlier].source != result[later].source
        and result[earlier].stranded >= result[later].stranded
    }
  }

  var counts = Map<Source?, Int>()
  for done, turtle in @turtles {
    invariant counts.values().sum() == @turtles[..done].count(earlier => earlier.status == :waiting)
    invariant every _, stranded in counts { stranded > 0 }
    invariant every source: Source? {
      (counts.get(source) else 0) == stranded_by(source, @turtles[..done])
    }

    if turtle.status == :waiting { counts.get_or_insert(turtle.misled_by(), 0) += 1 }
  }

  counts.map((source, stranded) => Blame { source, stranded }).sorted_by(blame => -blame.stranded)
}

spec fn stranded_by(source: Source?, turtles: [Hatchling]) -> Int {
  turtles.count(turtle => turtle.status == :waiting and turtle.misled_by() == source)
}

// The blame, and then each other lure that has left a track, though it stranded nobody.
pub fn Colony.legend(self) -> List<Blame> {
  claim every track in @tracks {
    any entry in result { entry.source == track.lure }
  }

  var entries = @blame()
  for track in @tracks {
    if not entries.any(entry => entry.source == track.lure) {
      entries.push(Blame { source: track.lure, stranded: 0 })
    }
  }

  entries
}
