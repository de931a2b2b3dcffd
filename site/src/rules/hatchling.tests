import ./beach { Footprint }
import ./fixtures { lamp_at, smooth_beach, with_mound }
import ./geometry { inland, map_width, seaward, spot }
import ./panorama { Moon }

const nest = spot(3000, 2200)
const post = spot(3000, 3250)

fn journey(beach: Beach, lamps: [Lamp], seed: u32) -> Hatchling {
  at_rest(Hatchling(nest, seed), beach, lamps)
}

fn at_rest(take turtle: Hatchling, beach: Beach, lamps: [Lamp]) -> Hatchling {
  while turtle.status == :crawling { turtle = turtle.crawled(beach, lamps) }
  turtle
}

fn after_stride(beach: Beach, from: Spot, heading: Bearing, yolk: Yolk = 100) -> Hatchling {
  var turtle = Hatchling { ..Hatchling(from, 1), heading, yolk }
  turtle.push_on(beach)
  turtle
}

test "on a dark beach a hatchling reaches the sea" {
  turtle = journey(smooth_beach(), [], each(1, 2, 3, 4))
  expect turtle.status == :swimming and town.is_sea(turtle.at) and turtle.misled_by() is none
}

test "a bare lamp leads it to the street, where it waits for rescue" {
  turtle = journey(smooth_beach(), [lamp_at(post)], each(1, 2, 3, 4))
  expect turtle.status == :waiting and turtle.misled_by() == :garden
  expect turtle.at.is_within(300, post) and turtle.at.y < town.street_y + turtle.veer * 3 + stride
}

test "a lamp that stays hidden makes no difference to a whole journey" {
  beach = smooth_beach()
  expect journey(beach, [lamp_at(post, inland)], 1) == journey(beach, [], 1)
}

test "a lamp that's only just behind the flank of a dune doesn't lure it" {
  dune = Beach { ..smooth_beach(), terrain: with_mound(spot(3000, 2600)) }
  turtle = Hatchling(spot(3260, 2200), 1)
  expect turtle.crawled(dune, [lamp_at(post)]) == turtle.crawled(dune, [])
}

test "a stride costs more up the beach than down it, and more again up a dune" {
  dune = Beach { ..smooth_beach(), terrain: with_mound(spot(3000, 2350)) }
  expect after_stride(smooth_beach(), nest, seaward).yolk == 98
  expect after_stride(smooth_beach(), nest, inland).yolk == 97
  expect after_stride(dune, nest, inland).yolk < 88
}

test "a hatchling that can't pay for a stride waits where it is" {
  turtle = after_stride(smooth_beach(), nest, inland, yolk: 2)
  expect turtle.status == :waiting and turtle.at == nest and turtle.yolk == 2
  expect after_stride(smooth_beach(), nest, inland, yolk: 3).status == :crawling
}

test "a wall can't be climbed" {
  beside_hut = spot(6160, 2120)
  expect after_stride(smooth_beach(), beside_hut, 0, yolk: 500).at == beside_hut
}

test "struggling through footprints uses up yolk" {
  trail = List.filled_by(60, k => Footprint { at: spot(2400 + k * 20, 1900), toward: 0 })
  trodden = Beach { ..smooth_beach(), footprints: trail }
  seeds: List<u32> = [1, 2, 3, 4, 5, 6]
  lost = seeds.sum(seed => journey(smooth_beach(), [], seed).yolk - journey(trodden, [], seed).yolk)

  // Without any slips, the climb out would cost each of them just five more units.
  expect lost > 15 * seeds.size
}

test "about one try in six gets out of a footprint, and each try is a climb" {
  trodden = Beach { ..smooth_beach(), footprints: [Footprint { at: nest, toward: 0 }] }
  tries = List.filled_by(600, seed => {
    var turtle = Hatchling { ..Hatchling(spot(3010, 2200), u32(seed)), heading: 0, yolk: 100 }
    turtle.push_on(trodden)
    turtle
  })

  expect 75 < tries.count(turtle => turtle.at == spot(3023, 2200)) < 125
  expect tries.all(turtle => turtle.yolk == 93)
}

test "a footprint is easy to fall into and to cross" {
  trodden = Beach { ..smooth_beach(), footprints: [Footprint { at: nest, toward: 0 }] }
  from = spot(3000, each(2225, 2212, 2199))
  turtle = after_stride(trodden, from, seaward)
  expect turtle.at == spot(3000, from.y - 13) and turtle.yolk == 98
}

test "the lamp that was followed longest takes the blame" {
  turtle = Hatchling { ..Hatchling(nest, 1), lures: [:pier, :hotel, :hotel, :flashlight] }
  expect turtle.misled_by() == :hotel
}

test "of two lamps that were followed equally long, the first in the town's list takes the blame" {
  turtle = Hatchling { ..Hatchling(nest, 1), lures: [:hotel, :pier, :pier, :hotel, :bar] }
  expect turtle.misled_by() == :pier
}

test "a lamp that's followed for longer takes the blame from the first and the last" {
  beach = smooth_beach()
  var turtle = Hatchling(nest, 1)
  for (source, crawls) in [(Source.pier, 5), (Source.hotel, 12), (Source.bar, 8)] {
    for _ in 0..crawls {
      turtle = turtle.crawled(beach, [lamp_at(post, source: source)])
    }
  }

  expect turtle.lure == :bar and turtle.misled_by() == :hotel
}

fn stranded(at: Spot, yolk: Yolk) -> Hatchling {
  Hatchling { ..Hatchling(at, u32(at.x + yolk)), yolk, status: :waiting }
}

test "a rescued turtle is let go nearer to the water the less yolk it has, or in it if it's spent" {
  (yolk, up_the_beach, status) = each(
    (520, 85, Status.crawling),
    (20, 44, Status.crawling),
    (2, 8, Status.crawling),
    (1, -8, Status.swimming),
    (0, -8, Status.swimming),
  )
  turtle = stranded(post, yolk).rescued()
  expect turtle.at == spot(3000, town.shore_at(3000) + up_the_beach) and turtle.heading == seaward
  expect turtle.status == status and turtle.yolk == yolk
}

test "a turtle that's stranded at the water's edge isn't carried inland" {
  edge = spot(3000, town.shore_at(3000) + 10)
  expect stranded(edge, 100).rescued().at == edge
}

test "all along a dark beach, a rescued turtle reaches the sea, however little yolk it has" {
  set_time_limit(2m)
  beach = Beach { ..smooth_beach(), moon: each(Moon.full, Moon.dark) }
  is_near_the_water = each(false, true)
  for x in 0..map_width {
    at = spot(x, if is_near_the_water { town.shore_at(x) + x % 11 } else { 3100 })
    for yolk in [0, 1, 2, 3, 4, 5, 6 + x % 46, most_yolk] {
      turtle = Hatchling { ..stranded(at, yolk), veer: [-30, 0, 30][x % 3] }
      expect at_rest(turtle.rescued(), beach, []).status == :swimming
    }
  }
}

test "a rescued turtle can be lured away again, and the blame goes by its whole night" {
  beach = smooth_beach()
  turtle = Hatchling { ..stranded(post, 100), lures: List.filled(70, Source.garden) }
  again = at_rest(turtle.rescued(), beach, [lamp_at(spot(3000, 2400), source: :bar)])
  expect again.status == :waiting and again.lure == :bar and again.misled_by() == :garden
  expect again.at.y > town.shore_at(again.at.x) + 200
  expect at_rest(again.rescued(), beach, []).status == :swimming
}
