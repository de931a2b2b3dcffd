// The height of the land, and the fixed supply of sand that dunes are made from. Heights are in
// millimeters, and are kept for a grid of posts.
import ./geometry { Spot, map_depth, map_width, spot }
import ./town

pub const post_spacing = 40
pub const columns = map_width / post_spacing + 1
pub const rows = map_depth / post_spacing + 1
const post_count = columns * rows

// One unit of sand raises one post by a millimeter.
pub const sand_supply = 900_000
pub const tallest_dune = 1900

// The shovel and the rake both reach this far, so that the rake can take back all of a dune.
pub const dune_radius = 270

pub type DuneHeight = Int where 0 <= it <= tallest_dune
pub type Dunes = List<DuneHeight> where it.size == post_count and it.sum() <= sand_supply

pub fn post_spot(post: Size) -> Spot {
  spot(post % columns * post_spacing, post / columns * post_spacing)
}

pub type Terrain {
  bare: List<u16>,
  pub readonly dunes: List<DuneHeight>,
  pub readonly spare_sand: Size,
} where bare.size == post_count and dunes.size == post_count
  // Sand is only ever moved.
  claim @dunes.sum() + @spare_sand == sand_supply

// A beach with no dunes.
pub fn Terrain.new() -> Terrain { Terrain.with_dunes(List.filled(post_count, 0)) }

pub fn Terrain.with_dunes(dunes: Dunes) -> Terrain {
  claim result.dunes == dunes

  Terrain {
    bare: List.filled_by(post_count, post => u16(town.bare_height(post_spot(post)))),
    dunes,
    spare_sand: sand_supply - dunes.sum(),
  }
}

pub fn Terrain.post_height(self, post: Int) -> Int { Int(@bare[post]) + @dunes[post] }

// Blends the four posts around the spot.
pub fn Terrain.height(self, at: Spot) -> Int {
  corner = at.y / post_spacing * columns + at.x / post_spacing
  (east, south) = (at.x % post_spacing, at.y % post_spacing)
  upper = blend(@post_height(corner), @post_height(corner + 1), east)
  lower = blend(@post_height(corner + columns), @post_height(corner + columns + 1), east)
  blend(upper, lower, south)
}

// A post counts by the area between the spot and the opposite post. Rounding adds less than 2 mm.
pub proof fn height_is_the_blend_of_four_posts(terrain: Terrain, at: Spot) {
  spec corner = at.y / post_spacing * columns + at.x / post_spacing
  spec (a, b) = (terrain.post_height(corner), terrain.post_height(corner + 1))
  spec (c, d) = (terrain.post_height(corner + columns), terrain.post_height(corner + columns + 1))
  spec (x, y, side) = (at.x % post_spacing, at.y % post_spacing, post_spacing)
  spec exact = (a * (side - x) + b * x) * (side - y) + (c * (side - x) + d * x) * y
  claim (terrain.height(at) * side * side - exact).abs() < 2 * side * side

  (upper, lower) = (blend(a, b, x), blend(c, d, x))
  two_blends(a * (side - x) + b * x, c * (side - x) + d * x, upper, lower, y, terrain.height(at))
}

proof fn two_blends(north: Int, south: Int, upper: Int, lower: Int, y: Int, height: Int) {
  require 0 <= y < post_spacing
  require (upper * post_spacing - north).abs() < post_spacing,
    (lower * post_spacing - south).abs() < post_spacing
  require (height * post_spacing - upper * (post_spacing - y) - lower * y).abs() < post_spacing
  claim (height * post_spacing * post_spacing - north * (post_spacing - y) - south * y).abs()
    < 2 * post_spacing * post_spacing
}

// A height that the land doesn't pass, anywhere in the rectangle that has these two corners.
pub fn Terrain.ceiling(self, one: Spot, other: Spot) -> Int {
  claim every at: Spot {
    if at.lies_between(one, other) { @height(at) <= result }
  }

  (west, east) = (min(one.x, other.x) / post_spacing, max(one.x, other.x) / post_spacing + 1)
  (north, south) = (min(one.y, other.y) / post_spacing, max(one.y, other.y) / post_spacing + 1)
  var highest = 0
  for row in north..south + 1 {
    invariant every r in north..row {
      every c in west..=east { @post_height(r * columns + c) <= highest }
    }

    for column in west..east + 1 {
      invariant every r in north..row {
        every c in west..=east { @post_height(r * columns + c) <= highest }
      }

      invariant every c in west..column { @post_height(row * columns + c) <= highest }

      highest = max(highest, @post_height(row * columns + column))
    }
  }

  prove every at: Spot {
    if at.lies_between(one, other) { @height(at) <= highest }
  } by {
    below_its_posts(self, at, highest)
  }

  highest
}

proof fn below_its_posts(terrain: Terrain, at: Spot, highest: Int) {
  spec (row, column) = (at.y / post_spacing, at.x / post_spacing)

  require every r in row..=row + 1 {
    every c in column..=column + 1 { terrain.post_height(r * columns + c) <= highest }
  }

  claim terrain.height(at) <= highest
}

fn blend(from: Int, to: Int, along: Int) -> Int {
  claim if 0 <= along < post_spacing { result <= max(from, to) }

  from + (to - from) * along / post_spacing
}

// The two are alike, except that some of this one's posts in the circle may be higher.
pub spec fn Terrain.is_higher_only_within(self, radius: Int, center: Spot, than: Terrain) -> Bool {
  every post in 0..post_count {
    @post_height(post) == than.post_height(post)
      or (@post_height(post) > than.post_height(post) and post_spot(post).is_within(radius, center))
  }
}

// Builds a little more of a mound, for as long as there's sand to spare.
pub fn Terrain.pile(edit self, center: Spot) {
  claim @is_higher_only_within(dune_radius, center, than: old self)

  for post in posts_around(center) {
    invariant @is_higher_only_within(dune_radius, center, than: old self)

    at = post_spot(post)

    // A dune slopes down to nothing at the water and the paths.
    room = town.open_sand_around(at) * 10
    missing = min(mound(center, at), room) - @dunes[post]
    if missing > 0 { @set_dune(post, @dunes[post] + missing.ceil_div(7)) }
  }
}

// Takes a little off the dunes, and keeps that sand for later.
pub fn Terrain.rake(edit self, center: Spot) {
  claim (old self).is_higher_only_within(dune_radius, center, than: self)

  for post in posts_around(center) {
    @set_dune(post, max(@dunes[post] - mound(center, post_spot(post)).ceil_div(12), 0))
  }
}

// A day's wind takes a third off every dune, and the sand can be used again.
pub fn Terrain.erode(edit self) {
  for post in 0..post_count { @set_dune(post, @dunes[post] * 2 / 3) }
}

// Brings one post to a height, or as near to it as the spare sand allows.
fn Terrain.set_dune(edit self, post: Size, wanted: DuneHeight) {
  moved = min(wanted - @dunes[post], @spare_sand)
  @dunes[post] += moved
  @spare_sand -= moved
}

// The height of a finished, bell-shaped mound.
fn mound(center: Spot, at: Spot) -> Int {
  claim result >= 0 and (result == 0 or at.is_within(dune_radius, center))

  whole = dune_radius * dune_radius
  nearness = max(whole - center.distance_squared(at), 0)
  tallest_dune * nearness / whole * nearness / whole
}

fn posts_around(center: Spot) -> List<Size> {
  first = spot(center.x - dune_radius, center.y - dune_radius)
  last = spot(center.x + dune_radius, center.y + dune_radius)
  var posts = List<Size>()
  for row in first.y / post_spacing..=last.y / post_spacing {
    for column in first.x / post_spacing..=last.x / post_spacing {
      posts.push(row * columns + column)
    }
  }

  posts
}
