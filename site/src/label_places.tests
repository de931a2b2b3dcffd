import page { Rect }
import extra/gestures { Motion }
import ./camera { Covered }
import ./rules/colony { Track }
import ./rules/fixtures { dusk_of, lamp_at }
import ./rules/geometry { spot }
import ./rules/lamps { Lamp, at_first, kiosk_sign }

const no_toolbar = Rectangle { left: 0, top: 0, right: 0, bottom: 0 }
const no_tracks = Crowding.of([])

fn covers(box: Rectangle, at: Spot) -> Bool {
  box.left <= at.x <= box.right and box.top <= at.y <= box.bottom
}

fn is_inside(box: Rectangle, room: Rectangle) -> Bool {
  box.left >= room.left
    and box.right <= room.right
    and box.top >= room.top
    and box.bottom <= room.bottom
}

// It's about where a touch screen has it.
fn toolbar_in(camera: Camera, width: F64, height: F64) -> Rectangle {
  camera.area_under(Rect { x: width / 2.0 - 250.0, y: height - 64.0, width: 500.0, height: 54.0 })
}

fn place_all(town_lamps: [Lamp], camera: Camera, toolbar: Rectangle) -> List<Rectangle> {
  place_labels(town_lamps.map(lamp => Request.of(lamp.source, lamp.at, camera)), toolbar, no_tracks)
}

test "a label on the beach goes to a side that's free of tracks" {
  (lamp, toward) = (spot(3750, 2100), each(0, 45, 90, 135, 180, 225, 270, 315))
  tracks =
    List.filled_by(60, k => Track { from: lamp, to: lamp.moved(toward, k * 13), lure: :lantern })
  request = Request { lamp, width: 1100, height: 230, room: whole_map }
  box = place_labels([request], no_toolbar, Crowding.of(tracks))[0]
  expect spot((box.left + box.right) / 2, box.bottom).is_within(600, lamp)
  expect not tracks.any(track => covers(box, track.to))
}

test "with every lamp blamed, each label is by its lamp and on the map, even on a phone" {
  set_time_limit(2m)
  var town_lamps = dusk_of(3).lamps
  if each(false, true) { town_lamps.reverse() }

  for (width, height) in [(900.0, 500.0), (360.0, 640.0), (1260.0, 700.0), (1920.0, 1080.0)] {
    camera = Camera(width, height)
    for k, box in place_all(town_lamps, camera, toolbar_in(camera, width, height)) {
      expect box.distance(town_lamps[k].at) <= 450 and is_inside(box, whole_map)
    }
  }
}

test "on a phone that's held sideways, every label is still on the map" {
  camera = Camera(640.0, 360.0)
  boxes = place_all(dusk_of(3).lamps, camera, toolbar_in(camera, 640.0, 360.0))
  expect boxes.all(box => is_inside(box, whole_map))
}

const every_lamp = at_first + [kiosk_sign, lamp_at(spot(3750, 2500), source: :lantern)]

test "with every lamp blamed, the label of each that's on the screen is too, in any view" (
  is_sideways: Bool,
  spare_width: u8,
  spare_height: u8,
  zoom: u8,
  about: Spot,
  drag: (i8, i8),
  is_reversed: Bool,
) {
  width = F64(if is_sideways { 640 } else { 360 }) + F64(spare_width) * 5.0
  height = F64(if is_sideways { 360 } else { 640 }) + F64(spare_height) * 2.0
  var camera = Camera(width, height, covered: Covered { above: 122.0, below: 80.0 })
  camera.zoom_about(about, 1.0 + F64(zoom) / 50.0)
  camera.follow(Motion { x: 0.0, y: 0.0, dx: F64(drag.0) * 4.0, dy: F64(drag.1) * 2.0 })
  town_lamps = if is_reversed { every_lamp.reversed() } else { every_lamp }
  for k, box in place_all(town_lamps, camera, toolbar_in(camera, width, height)) {
    (x, y) = camera.in_window(town_lamps[k].at)
    if 0.0 <= x <= width and 0.0 <= y <= height { expect is_inside(box, camera.in_view()) }
  }
}

test "labels that find every place taken are stacked above the others" {
  room = Rectangle { left: 1500, top: 2330, right: 4500, bottom: 3330 }
  request = Request { lamp: spot(3000, 3000), width: 3000, height: 1000, room }
  boxes = place_labels(List.filled(3, request), no_toolbar, no_tracks)
  expect boxes.map(box => box.bottom) == [3330, 2330, 1330]
}
