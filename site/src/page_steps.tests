// Steps that the tests of the page share. Drawing is slow without a real GPU, so it's only turned
// on for a look.
import json
import random { Rng }
import test_tabs { BoundingBox, BrowserTab, TestColor, css, open_blank_tab, wait }
import extra/gestures { Motion }
import ./camera { Camera, Covered }
import ./rules/fixtures { path_aims }
import ./rules/geometry { Spot, map_depth, map_width, spot }
import ./rules/night { Night }
import ./rules/season { Season }
import ./rules/ticks { ticks_per_second }

// Where the map lies in the window, in pixels. It's found without asking the camera, which it
// checks.
pub data MapView { left: F64, top: F64, scale: F64 }

// The map covers the window, and is centered in it, until something moves it.
pub fn MapView.centered(width: F64, height: F64) -> MapView {
  scale = max(width / F64(map_width), height / F64(map_depth))
  MapView {
    left: (width - F64(map_width) * scale) / 2.0,
    top: (height - F64(map_depth) * scale) / 2.0,
    scale,
  }
}

// The tag of the next nest is level with it, which shows how far up the map is. It mustn't have
// been zoomed or dragged sideways.
pub fn MapView.of(tab: BrowserTab, night: Night) -> MapView {
  nest = night.next_nest() else panic("the last nest is out")
  (map, tag) = (unmoved_map(tab), next_nest_tag(tab))
  MapView { ..map, top: tag.y + tag.height / 2.0 - F64(nest.at.y) * map.scale }
}

fn unmoved_map(tab: BrowserTab) -> MapView {
  window = tab.bounding_box(css("canvas"))
  MapView.centered(window.width, window.height)
}

pub fn next_nest_tag(tab: BrowserTab) -> BoundingBox {
  tab.bounding_box(css(".pin", text: "Next nest"))
}

pub fn MapView.pixel(self, at: Spot) -> (F64, F64) {
  (@left + F64(at.x) * @scale, @top + F64(at.y) * @scale)
}

// The pixels of something that reaches this many centimeters from a spot.
pub fn MapView.box_around(self, at: Spot, radius: Int) -> BoundingBox {
  (x, y) = @pixel(at)
  reach = F64(radius) * @scale
  BoundingBox { x: x - reach, y: y - reach, width: 2.0 * reach, height: 2.0 * reach }
}

pub fn MapView.tap(self, tab: BrowserTab, at: Spot) {
  (x, y) = @pixel(at)
  tab.finger_down(css("canvas"), x, y)
  tab.finger_up()
}

// A lamp's hood reaches this many centimeters, which is more than a waiting turtle's ring does.
pub const hood_reach = 62

// The usual window has the map's shape, so that all of the map shows. The steps that take a spot
// and no MapView are for that window.
const usual_window = (900, 500)
pub const whole_map = MapView.centered(F64(usual_window.0), F64(usual_window.1))

// The page with a GPU, where the night goes on while a test waits. Opening it takes one frame.
pub fn open_running(
  saved: Season? = none,
  has_touch: Bool = false,
  window: (Int, Int) = usual_window,
) -> BrowserTab {
  tab = prepare_tab(saved, has_touch, window)
  tab.add_gpu()
  tab.set_gpu_drawing(false)
  tab.set_frame_rate(5)
  tab.visit("/")
  wait(200ms)
  tab
}

// The page with no GPU, where the night stays at its dusk. It's much quicker to open.
pub fn open_stopped(
  saved: Season? = none,
  has_touch: Bool = false,
  window: (Int, Int) = usual_window,
) -> BrowserTab {
  tab = prepare_tab(saved, has_touch, window)
  tab.visit("/")
  tab
}

fn prepare_tab(saved: Season?, has_touch: Bool, window: (Int, Int)) -> BrowserTab {
  tab = open_blank_tab()
  if saved is some(season) { tab.store(:local, "season", json.encode(season)) }
  if has_touch { tab.add_touch_screen() }
  tab.resize(window.0, window.1)
  tab
}

// Draws one frame, which takes a fifth of a second.
pub fn look(tab: BrowserTab) {
  tab.set_gpu_drawing(true)
  wait(200ms)
  tab.set_gpu_drawing(false)
}

pub fn color(tab: BrowserTab, at: Spot) -> TestColor {
  (x, y) = whole_map.pixel(at)
  tab.color_at(css("canvas"), x, y)
}

pub fn brightness(tab: BrowserTab, at: Spot) -> Int {
  seen = color(tab, at)
  Int(seen.r) + seen.g + seen.b
}

// Moonlit sand is blue, and any lamp warms it.
pub fn warmth(tab: BrowserTab, at: Spot) -> Int {
  seen = color(tab, at)
  Int(seen.r) - seen.b
}

// A night always goes the same way if it's left alone, so this says where things should be drawn.
pub fn night_after(seconds: Size) -> Night {
  var night = Night.first()
  for _ in 0..seconds * ticks_per_second { night.step() }
  night
}

// Whether any of these places is under something that lies over the map, which mustn't have moved.
pub fn covers_any(tab: BrowserTab, target: Str, places: [Spot]) -> Bool {
  (box, map) = (tab.bounding_box(target), unmoved_map(tab))
  places.any(at => lies_within(map.box_around(at, 0), box))
}

pub fn overlap(tab: BrowserTab, one: Str, other: Str) -> Bool {
  boxes_overlap(tab.bounding_box(one), tab.bounding_box(other))
}

pub fn boxes_overlap(a: BoundingBox, b: BoundingBox) -> Bool {
  a.x < b.x + b.width and b.x < a.x + a.width and a.y < b.y + b.height and b.y < a.y + a.height
}

pub fn lies_within(box: BoundingBox, outer: BoundingBox) -> Bool {
  box.x >= outer.x
    and box.y >= outer.y
    and box.x + box.width <= outer.x + outer.width
    and box.y + box.height <= outer.y + outer.height
}

pub fn is_wholly_on_screen(tab: BrowserTab, target: Str) -> Bool {
  lies_within(tab.bounding_box(target), tab.bounding_box(css("canvas")))
}

pub fn point_at(tab: BrowserTab, at: Spot) {
  (x, y) = whole_map.pixel(at)
  tab.point_at(css("canvas"), x, y)
}

pub fn click_at(tab: BrowserTab, at: Spot) {
  point_at(tab, at)
  tab.pointer_down()
  tab.pointer_up()
}

pub fn touch(tab: BrowserTab, at: Spot, finger: Int = 1) {
  (x, y) = whole_map.pixel(at)
  tab.finger_down(css("canvas"), x, y, finger: finger)
}

pub fn drag(tab: BrowserTab, from: Spot, to: Spot) {
  point_at(tab, from)
  tab.pointer_down()
  point_at(tab, to)
  tab.pointer_up()
}

pub fn hold(tab: BrowserTab, at: Spot, time: Duration) {
  point_at(tab, at)
  tab.pointer_down()
  wait(time)
  tab.pointer_up()

  // The pointer is moved to the sky, where it doesn't show in the picture.
  point_at(tab, Spot { x: 3000, y: 500 })
}

// Aims the hoods, and sweeps the shovel along in front of the hotel's sign.
pub fn shade_first_night(tab: BrowserTab) {
  for (source, toward) in path_aims {
    lamp = Night.first().lamp(source) else panic("the town has no such lamp")
    drag(tab, lamp.at, lamp.at.moved(toward, 700))
  }

  tab.press("2")
  for x in 3580..=4860 by 80 { hold(tab, spot(x, 2800), 200ms) }
}

// Hurries through the rest of the night, until the report is up.
pub fn reach_morning(tab: BrowserTab) {
  tab.press("f")
  for _ in 0..15 {
    if tab.count(css(".report")) == 0 { wait(4s) }
  }

  expect tab.count(css(".report")) == 1
}

pub fn win_first_night(tab: BrowserTab) {
  tab.press("p")
  shade_first_night(tab)
  reach_morning(tab)
  expect tab.texts(css(".report h2")) == ["172 of 172 reached the sea"]
}

// The night, the moon, what comes next and the season's score.
pub fn standing(tab: BrowserTab) -> List<Text> { tab.texts(css(".scoreboard p, .season span")) }

pub const first_dusk: List<Text> = [
  "Night 1 of 8 · Full moon · Next nest in 18 s",
  "0 saved · 0 stars",
]

pub fn saved_season(tab: BrowserTab) -> Season {
  json.decode<Season>(tab.stored(:local, "season") else panic("nothing is saved"))
}

// It waits a frame, for the page to notice.
pub fn resize(tab: BrowserTab, width: Int, height: Int) {
  tab.resize(width, height)
  wait(200ms)
}

pub fn slide(tab: BrowserTab, x: F64, y: F64, dx: F64, dy: F64) {
  tab.finger_down(css("canvas"), x, y)
  tab.finger_move(css("canvas"), x + dx, y + dy)
  tab.finger_up()
}

// The smallest windows that are catered for, and some phones, tablets and laptops.
pub const window_sizes: List<(Int, Int)> = [
  (360, 640), (640, 360), (390, 780), (844, 390), (667, 375), (768, 1024), (1366, 650), (1920, 950),
]

// Gives a camera that has the same view as the page's.
pub fn view_at(tab: BrowserTab, width: Int, height: Int) -> Camera {
  resize(tab, width, height)
  Camera(F64(width), F64(height), covered: Covered {
    above: tab.bounding_box(css(".scoreboard")).height,
    below: F64(height) - tab.bounding_box(css(".toolbar")).y,
  })
}

// Drags or zooms the map at random, and the camera with it.
pub fn wander(tab: BrowserTab, night: Night, edit camera: Camera, edit rng: Rng) {
  (x, y) = (180.0, 250.0)
  is_on_lamp =
    night.lamps.any(lamp => lamp.at.is_within(camera.reach() + 20, camera.spot_under(x, y)))
  if is_on_lamp or rng.below(4) == 0 {
    is_in = rng.below(3) > 0
    tab.press(if is_in { "z" } else { "x" })
    camera.zoom_about(camera.middle(), F64(if is_in { 2.0 } else { 0.5 }).sqrt())
  } else {
    (dx, dy) = (F64(rng.between(-3, 2) * 60 + 30), F64(rng.between(-3, 2) * 40 + 20))
    slide(tab, x, y, dx, dy)
    camera.follow(Motion { x, y, dx, dy })
  }
}

pub fn is_on_screen(tab: BrowserTab, camera: Camera, at: Spot) -> Bool {
  (x, y) = camera.in_window(at)
  lies_within(BoundingBox { x, y, width: 0.0, height: 0.0 }, tab.bounding_box(css("canvas")))
}
