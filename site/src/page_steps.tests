// Steps that the tests of the page share. Drawing is slow without a real GPU, so it's only turned
// on for a look.
import json
import random { Rng }
import test_tabs { BoundingBox, BrowserTab, TestColor, css, open_blank_tab, wait }
import extra/gestures { Motion }
import ./camera { Camera, Covered }
import ./rules/evening { ticks_per_second }
import ./rules/fixtures { old_aims }
import ./rules/geometry { Spot, spot }
import ./rules/night { Night }
import ./rules/season { Season }

// The window has the map's shape, so that all of the map shows.
const centimeters_per_pixel = 8
const whole_map_window = (7200 / centimeters_per_pixel, 4000 / centimeters_per_pixel)

// The page with a GPU, where the night goes on while a test waits. Opening it takes one frame.
pub fn open_running(
  saved: Season? = none,
  has_touch: Bool = false,
  window: (Int, Int) = whole_map_window,
) -> BrowserTab {
  tab = prepare_tab(saved, has_touch, window)
  tab.add_gpu()
  tab.set_gpu_drawing(false)
  tab.set_frame_rate(5)
  tab.visit("/")
  wait(200ms)
  tab
}

// The page with no GPU, where the night stays at its dusk. It's much quicker to open.
pub fn open_stopped(
  saved: Season? = none,
  has_touch: Bool = false,
  window: (Int, Int) = whole_map_window,
) -> BrowserTab {
  tab = prepare_tab(saved, has_touch, window)
  tab.visit("/")
  tab
}

fn prepare_tab(saved: Season?, has_touch: Bool, window: (Int, Int)) -> BrowserTab {
  tab = open_blank_tab()
  if saved is some(season) { tab.store(:local, "season", json.encode(season)) }
  if has_touch { tab.add_touch_screen() }
  tab.resize(window.0, window.1)
  tab
}

// Draws one frame, which takes a fifth of a second.
pub fn look(tab: BrowserTab) {
  tab.set_gpu_drawing(true)
  wait(200ms)
  tab.set_gpu_drawing(false)
}

fn in_pixels(centimeters: Int) -> F64 { F64(centimeters) / F64(centimeters_per_pixel) }

pub fn color(tab: BrowserTab, at: Spot) -> TestColor {
  tab.color_at(css("canvas"), in_pixels(at.x), in_pixels(at.y))
}

pub fn brightness(tab: BrowserTab, at: Spot) -> Int {
  seen = color(tab, at)
  Int(seen.r) + seen.g + seen.b
}

// Moonlit sand is blue, and any lamp warms it.
pub fn warmth(tab: BrowserTab, at: Spot) -> Int {
  seen = color(tab, at)
  Int(seen.r) - seen.b
}

// A night always goes the same way if it's left alone, so this says where things should be drawn.
pub fn night_after(seconds: Size) -> Night {
  var night = Night.first()
  for _ in 0..seconds * ticks_per_second { night.step() }
  night
}

// Whether any of these places is under something that lies over the map. The window must have the
// map's shape.
pub fn covers_any(tab: BrowserTab, target: Str, places: [Spot]) -> Bool {
  (box, scale) = (tab.bounding_box(target), tab.bounding_box(css("canvas")).width / 7200.0)
  places.any(
    at => box.x <= F64(at.x) * scale <= box.x + box.width
      and box.y <= F64(at.y) * scale <= box.y + box.height
  )
}

pub fn overlap(tab: BrowserTab, one: Str, other: Str) -> Bool {
  boxes_overlap(tab.bounding_box(one), tab.bounding_box(other))
}

pub fn boxes_overlap(a: BoundingBox, b: BoundingBox) -> Bool {
  a.x < b.x + b.width and b.x < a.x + a.width and a.y < b.y + b.height and b.y < a.y + a.height
}

pub fn point_at(tab: BrowserTab, at: Spot) {
  tab.point_at(css("canvas"), in_pixels(at.x), in_pixels(at.y))
}

pub fn click_at(tab: BrowserTab, at: Spot) {
  point_at(tab, at)
  tab.pointer_down()
  tab.pointer_up()
}

pub fn touch(tab: BrowserTab, at: Spot, finger: Int = 1) {
  tab.finger_down(css("canvas"), in_pixels(at.x), in_pixels(at.y), finger: finger)
}

pub fn drag(tab: BrowserTab, from: Spot, to: Spot) {
  point_at(tab, from)
  tab.pointer_down()
  point_at(tab, to)
  tab.pointer_up()
}

pub fn hold(tab: BrowserTab, at: Spot, time: Duration) {
  point_at(tab, at)
  tab.pointer_down()
  wait(time)
  tab.pointer_up()

  // The pointer is moved to the sky, where it doesn't show in the picture.
  point_at(tab, Spot { x: 3000, y: 500 })
}

// Aims the hoods, and sweeps the shovel along in front of the hotel's sign.
pub fn shade_first_night(tab: BrowserTab) {
  for (source, toward) in old_aims {
    lamp = Night.first().lamp(source) else panic("the town has no such lamp")
    drag(tab, lamp.at, lamp.at.moved(toward, 700))
  }

  tab.press("2")
  for x in 3580..=4860 by 80 { hold(tab, spot(x, 2800), 200ms) }
}

// Hurries through the rest of the night, until the report is up.
pub fn reach_morning(tab: BrowserTab) {
  tab.press("f")
  for _ in 0..15 {
    if tab.count(css(".report")) == 0 { wait(4s) }
  }

  expect tab.count(css(".report")) == 1
}

pub fn win_first_night(tab: BrowserTab) {
  tab.press("p")
  shade_first_night(tab)
  reach_morning(tab)
  expect tab.texts(css(".report h2")) == ["172 of 172 reached the sea"]
}

// The night, the moon, what comes next and the season's score.
pub fn standing(tab: BrowserTab) -> List<Text> { tab.texts(css(".scoreboard p, .season span")) }

pub const first_dusk: List<Text> = [
  "Night 1 of 8 · Full moon · Next nest in 18 s",
  "0 saved · 0 stars",
]

pub fn saved_season(tab: BrowserTab) -> Season {
  json.decode<Season>(tab.stored(:local, "season") else panic("nothing is saved"))
}

// Where the map lies in the window, in pixels. It mustn't have been zoomed or dragged sideways.
pub data MapView { left: F64, top: F64, scale: F64 }

// The tag of the next nest is level with it, which shows how far up the map is.
pub fn MapView.of(tab: BrowserTab, night: Night) -> MapView {
  nest = night.next_nest() else panic("the last nest is out")
  (window, tag) =
    (tab.bounding_box(css("canvas")), tab.bounding_box(css(".pin", text: "Next nest")))
  scale = max(window.width / 7200.0, window.height / 4000.0)
  MapView {
    left: (window.width - 7200.0 * scale) / 2.0,
    top: tag.y + tag.height / 2.0 - F64(nest.at.y) * scale,
    scale,
  }
}

// The pixels of something that reaches this many centimeters from a spot.
pub fn MapView.box_around(self, at: Spot, radius: Int) -> BoundingBox {
  side = F64(2 * radius) * @scale
  BoundingBox {
    x: @left + F64(at.x - radius) * @scale,
    y: @top + F64(at.y - radius) * @scale,
    width: side,
    height: side,
  }
}

pub fn MapView.tap(self, tab: BrowserTab, at: Spot) {
  point = @box_around(at, 0)
  tab.finger_down(css("canvas"), point.x, point.y)
  tab.finger_up()
}

pub fn lies_within(box: BoundingBox, window: BoundingBox) -> Bool {
  box.x >= 0.0
    and box.y >= 0.0
    and box.x + box.width <= window.width
    and box.y + box.height <= window.height
}

// It waits a frame, for the page to notice.
pub fn resize(tab: BrowserTab, width: Int, height: Int) {
  tab.resize(width, height)
  wait(200ms)
}

pub fn slide(tab: BrowserTab, x: F64, y: F64, dx: F64, dy: F64) {
  tab.finger_down(css("canvas"), x, y)
  tab.finger_move(css("canvas"), x + dx, y + dy)
  tab.finger_up()
}

// The smallest windows that are catered for, and some phones, tablets and laptops.
pub const window_sizes: List<(Int, Int)> = [
  (360, 640), (640, 360), (390, 780), (844, 390), (667, 375), (768, 1024), (1366, 650), (1920, 950),
]

// Gives a camera that has the same view as the page's.
pub fn view_at(tab: BrowserTab, width: Int, height: Int) -> Camera {
  resize(tab, width, height)
  Camera(F64(width), F64(height), covered: Covered {
    above: tab.bounding_box(css(".scoreboard")).height,
    below: F64(height) - tab.bounding_box(css(".toolbar")).y,
  })
}

// Drags or zooms the map at random, and the camera with it.
pub fn wander(tab: BrowserTab, night: Night, edit camera: Camera, edit rng: Rng) {
  (x, y) = (180.0, 250.0)
  is_on_lamp =
    night.lamps.any(lamp => lamp.at.is_within(camera.reach() + 20, camera.spot_under(x, y)))
  if is_on_lamp or rng.below(4) == 0 {
    is_in = rng.below(3) > 0
    tab.press(if is_in { "z" } else { "x" })
    camera.zoom_about(camera.middle(), F64(if is_in { 2.0 } else { 0.5 }).sqrt())
  } else {
    (dx, dy) = (F64(rng.between(-3, 2) * 60 + 30), F64(rng.between(-3, 2) * 40 + 20))
    slide(tab, x, y, dx, dy)
    camera.follow(Motion { x, y, dx, dy })
  }
}

pub fn is_on_screen(tab: BrowserTab, camera: Camera, at: Spot) -> Bool {
  (x, y) = camera.in_window(at)
  lies_within(BoundingBox { x, y, width: 0.0, height: 0.0 }, tab.bounding_box(css("canvas")))
}
