// The shape of the land, as textures that cover the map.
import gpu
import graphics { Texture, create_writable_texture }
import shading { Vec2, rgb, smoothstep, vec2 }
import ../rules/terrain { Terrain, columns, post_spacing, rows }
import ../rules/town
import ./shapes { map_size }

// The way to the moon and to the rising sun, across the ground.
pub const skyward = vec2(0.5, -0.866)

pub const post_meters = F32(post_spacing) / 100

// A pixel of `posts` has the land's height, the dune's height and the distance from the shore. One
// of `surface` has the dune's slope to the east and to the south, and how open it is to the moon.
pub type Relief { posts: Texture, surface: Texture }

pub fn Relief.new() -> Relief {
  Relief {
    posts: create_writable_texture(columns, rows),
    surface: create_writable_texture(540, 300),
  }
}

pub fn Relief.redraw(self, land: Terrain) {
  posts = gpu.Buffer.of(List.filled_by(columns * rows, post => {
    at = terrain.post_spot(post)
    from_shore = F32(at.y - town.shore_at(at.x)) / 100
    rgb(F32(land.post_height(post)) / 1000, F32(land.dunes[post]) / 1000, from_shore)
  }))

  @posts.fill((column, row) => posts.items()[row * columns + column].opaque())

  (heights, surface) = (@posts, @surface)
  size = vec2(F32(surface.width), F32(surface.height))
  surface.fill((column, row) => {
    at = (vec2(F32(column), F32(row)) + 0.5) / size * map_size
    (east, south) = (dune_slope(heights, at, vec2(1, 0)), dune_slope(heights, at, vec2(0, 1)))
    rgb(east, south, openness(heights, at)).opaque()
  })
}

pub fn Relief.height(self, at: Vec2) -> F32 { @posts.sample(post_uv(at)).r }
pub fn Relief.dune(self, at: Vec2) -> F32 { @posts.sample(post_uv(at)).g }
pub fn Relief.from_shore(self, at: Vec2) -> F32 { @posts.sample(post_uv(at)).b }
pub fn Relief.slope(self, at: Vec2) -> Vec2 { @surface.sample(at / map_size).rg() }
pub fn Relief.unshaded(self, at: Vec2) -> F32 { @surface.sample(at / map_size).b }

fn post_uv(at: Vec2) -> Vec2 { (at / post_meters + 0.5) / vec2(F32(columns), F32(rows)) }

fn dune_slope(posts: Texture, at: Vec2, along: Vec2) -> F32 {
  (posts.sample(post_uv(at + along * 0.2)).g - posts.sample(post_uv(at - along * 0.2)).g) / 0.4
}

fn openness(posts: Texture, at: Vec2) -> F32 {
  here = posts.sample(post_uv(at)).r
  var steepest: F32 = 0
  for k in 1..=14 {
    distance = F32(k) * 0.25
    rise = posts.sample(post_uv(at + skyward * distance)).r - here

    // Limiting the rise lets a building's long shadow fade out before the search ends.
    steepest = max(steepest, min(rise, 1.2) / distance)
  }

  smoothstep(0.8, 0.3, steepest)
}
