// What the lamps and the dunes, as they stand, are likely to do to the night.
import ./beach { Beach }
import ./colony { Track }
import ./geometry { Spot }
import ./lamps { Lamp }
import ./night { Night }
import ./town
import ./way_home

const forecast_stride = 42
const forecast_strides = 16

// `forecasts` has the first few meters that each nest's hatchlings would crawl, and `dark_spots`
// are the places on the way home that are too dark for people.
pub data Outlook { forecasts: List<List<Track>>, dark_spots: List<Spot> }

pub fn Outlook.of(night: Night) -> Outlook {
  Outlook {
    forecasts: night.colony.nests.map(nest => forecast(nest.at, night.beach, night.lamps)),
    dark_spots: way_home.dark_checkpoints(night.lamps, night.beach.terrain),
  }
}

pub fn Outlook.percent_lit(self) -> Int {
  100 - (@dark_spots.size * 100).ceil_div(way_home.checkpoints.size)
}

fn forecast(nest: Spot, beach: Beach, lamps: [Lamp]) -> List<Track> {
  var tracks = List<Track>(), from = nest
  while tracks.size < forecast_strides and not town.is_sea(from) and from.y < town.street_y {
    seen = beach.panorama(from, lamps)
    to = from.moved(seen.heading, forecast_stride)
    tracks.push(Track { from, to, lure: seen.lure })
    from = to
  }

  tracks
}
