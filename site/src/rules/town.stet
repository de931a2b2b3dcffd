// The parts of the map that never change: the shore, the paths and the buildings.
import ./geometry { Easting, Rectangle, Southing, Spot, map_width }

pub const promenade = Rectangle { left: 0, top: 3000, right: map_width, bottom: 3240 }
pub const pier = Rectangle { left: 1010, top: 900, right: 1190, bottom: 3000 }
pub const pier_head = Rectangle { left: 900, top: 820, right: 1300, bottom: 1060 }
pub const bar_walk = Rectangle { left: 5910, top: 2300, right: 6090, bottom: 3000 }
pub const bar_deck = Rectangle { left: 5820, top: 1960, right: 6560, bottom: 2380 }

pub const boardwalks: List<Rectangle> = [pier, pier_head, bar_walk, bar_deck]

// Heights are in millimeters.
pub table Style | height: Int {
  cottage       | 4000
  hotel         | 8000
  hut           | 2600
}

pub data Building { style: Style, plot: Rectangle }

fn building(style: Style, left: Int, top: Int, width: Int, depth: Int) -> Building {
  Building { style, plot: Rectangle { left, top, right: left + width, bottom: top + depth } }
}

pub const buildings: List<Building> = [
  building(:hut, 6200, 2000, 320, 320),
  building(:cottage, 80, 3400, 440, 400),
  building(:cottage, 640, 3360, 480, 400),
  building(:cottage, 1280, 3400, 400, 440),
  building(:cottage, 1800, 3360, 520, 400),
  building(:hut, 2520, 3360, 280, 280),
  building(:cottage, 2960, 3400, 440, 400),
  building(:hotel, 3600, 3360, 1240, 520),
  building(:cottage, 5040, 3400, 440, 440),
  building(:cottage, 5600, 3360, 480, 400),
  building(:cottage, 6240, 3400, 400, 400),
  building(:cottage, 6760, 3360, 400, 440),
]

const shoreline: List<Southing> = List.filled_by(map_width, x => {
  bay = (F64(x) / 2290.0).sin() * 190.0
  cusps = (F64(x) / 410.0).sin() * 26.0 + (F64(x) / 173.0).sin() * 8.0
  (1190.0 + bay + cusps).to_int_clamped(0, 2000)
})

// Where the water ends and the sand begins.
pub fn shore_at(x: Easting) -> Southing { shoreline[x] }

pub fn is_sea(at: Spot) -> Bool { at.y < shore_at(at.x) }

// The middle of the promenade, where people walk.
pub const street_y = 3120

// It's on the promenade, or within a meter of it.
pub fn is_along_promenade(at: Spot) -> Bool { promenade.distance(at) <= 100 }

// How far a spot is from the nearest water, path or street. It's 0 unless the spot is on open sand.
pub fn open_sand_around(at: Spot) -> Size {
  var nearest = min(at.y - shore_at(at.x), promenade.top - at.y)
  for boardwalk in boardwalks { nearest = min(nearest, boardwalk.distance(at)) }
  max(nearest, 0)
}

// Millimeters above the sea, without any dunes. The beach rises steadily to the promenade.
pub fn bare_height(at: Spot) -> Int {
  shore = shore_at(at.x)
  ground = ((at.y - shore) * 900 / (promenade.top - shore)).clamp(0, 900)
  ground + (buildings.first_where(house => house.plot.distance(at) == 0)?.style.height else 0)
}
