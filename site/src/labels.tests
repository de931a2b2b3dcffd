import ./rules/fixtures { dusk_of }
import ./rules/geometry { map_width, spot }

test "a label on the beach goes to a side that's free of tracks" {
  (lamp, toward) = (spot(3750, 2100), each(0, 45, 90, 135, 180, 225, 270, 315))
  tracks =
    List.filled_by(60, k => Track { from: lamp, to: lamp.moved(toward, k * 13), lure: :lantern })
  box = place_labels([Request { lamp, width: 1100, height: 230 }], tracks)[0]
  expect spot((box.left + box.right) / 2, box.bottom).is_within(600, lamp)
  expect not tracks.any(track => covers(box, track.to))
}

test "with every lamp blamed, each label is by its lamp and on the map, even on a phone" {
  set_time_limit(2m)
  var town_lamps = dusk_of(3).lamps
  if each(false, true) { town_lamps.reverse() }

  // These are the scales of 900 by 500, 360 by 640, 1260 by 700 and 1920 by 1080.
  for scale in [0.125, 0.16, 0.175, 0.27] {
    boxes = place_labels(town_lamps.map(lamp => Request.of(lamp.source, lamp.at, scale)), [])
    for k, box in boxes {
      expect box.distance(town_lamps[k].at) <= 450
      expect box.left >= 0 and box.right <= map_width and box.top >= 0 and box.bottom <= southmost
    }
  }
}

test "on a phone that's held sideways, every label is still on the map" {
  boxes = place_labels(dusk_of(3).lamps.map(lamp => Request.of(lamp.source, lamp.at, 0.09)), [])
  expect boxes.all(box => box.left >= 0 and box.right <= map_width and box.top >= 0)
}

test "labels that find every place taken are stacked above the others" {
  boxes =
    place_labels(List.filled(3, Request { lamp: spot(3000, 3000), width: 3000, height: 1000 }), [])
  expect boxes.map(box => box.bottom) == [3330, 2330, 1330]
}
