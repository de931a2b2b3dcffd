// How many of the morning's tracks a box would cover. That's asked of hundreds of boxes whenever
// the map moves, so the tracks are only gone through once.
import ./rules/colony { Track }
import ./rules/geometry { Rectangle, map_depth, map_width }

// Tracks are counted in squares of this many centimeters, which is about as wide as one is drawn.
const square = 20
const columns = map_width / square
const rows = map_depth / square

// For each corner of a square, how many tracks end to its north and west.
pub type Crowding { totals: List<Int> }

fn corner(column: Int, row: Int) -> Int { row * (columns + 1) + column }

pub fn Crowding.of(tracks: [Track]) -> Crowding {
  var totals = List.filled(corner(columns, rows) + 1, 0)
  for track in tracks {
    totals[corner(track.to.x / square + 1, track.to.y / square + 1)] += 1
  }

  for row in 1..=rows {
    var in_row = 0
    for column in 1..=columns {
      in_row += totals[corner(column, row)]
      totals[corner(column, row)] = totals[corner(column, row - 1)] + in_row
    }
  }

  Crowding { totals }
}

// The tracks that end in any square that the box touches. It may reach beyond the map.
pub fn Crowding.under(self, box: Rectangle) -> Int {
  (west, east) = squares_between(box.left, box.right, columns)
  (north, south) = squares_between(box.top, box.bottom, rows)
  @totals[corner(east, south)]
    - @totals[corner(west, south)]
    - @totals[corner(east, north)]
    + @totals[corner(west, north)]
}

fn squares_between(from: Int, to: Int, count: Size) -> (Int, Int) {
  (from.floor_div(square).clamp(0, count), (to.floor_div(square) + 1).clamp(0, count))
}
