import test_tabs { BrowserTab, css, wait }
import ./controls { Tool }
import ./page_steps { night_after, open_running, point_at }
import ./rules/geometry { Spot, spot }
import ./rules/night { Night }

with test_tabs

test "the keys alone can raise a dune" {
  set_time_limit(20m)
  tab = open_running()
  for key in ["2", "s", "e"] { tab.press(key) }
  expect tab.texts(css(".sand")) == ["Sand 61%"]

  // A key that's held goes on digging.
  tab.key_down("e")
  for _ in 0..5 { tab.key_repeat("e") }
  tab.key_up("e")
  expect tab.texts(css(".sand")) == ["Sand 56%"]

  // The page draws the keys' pointer, until the mouse takes over.
  box = tab.bounding_box(css(".key-cursor"))
  expect (box.x + box.width / 2.0, box.y + box.height / 2.0) == (450.0, 256.25)
  point_at(tab, spot(3000, 2000))
  expect tab.count(css(".key-cursor")) == 0
}

// Each press moves the pointer by half a meter.
fn steer(tab: BrowserTab, from: Spot, to: Spot) {
  for _ in 0..(to.x - from.x).abs() / 50 {
    tab.press(if to.x > from.x { "d" } else { "a" })
  }

  for _ in 0..(to.y - from.y).abs() / 50 {
    tab.press(if to.y > from.y { "s" } else { "w" })
  }
}

// What the page says after a tap on each place with each tool.
fn after_taps(places: [Spot], by_keys: Bool) -> List<Text> {
  tab = open_running()
  wait(24s - 200ms)
  tab.press("p")
  var at = spot(3600, 2000), said = List<Text>()
  for place in places {
    if by_keys { steer(tab, replace(edit at, place), place) } else { point_at(tab, place) }
    for tool in Tool.all {
      tab.press("{Int(tool) + 1}")
      if by_keys {
        tab.press("e")
      } else {
        tab.pointer_down()
        tab.pointer_up()
      }

      said.extend(tab.texts(css(".caption, .sand")))
    }

    wait(200ms)
    said.extend(tab.texts(css(".people dd")))
  }

  tab.close()
  said
}

test "with every tool, the keys do what the mouse does to a hatchling, the sand and the lights" {
  set_time_limit(20m)
  turtle = night_after(24).colony.turtles[0].at
  places = [
    spot(turtle.x / 50 * 50, turtle.y / 50 * 50),
    spot(3600, 2400),
    spot(3150, 3000),
    spot(4200, 3250),
  ]

  said = after_taps(places, by_keys: false)
  for words in ["yolk", "A hatchling here", "Garden lamp", "Hotel sign", "Sand 61%"] {
    expect said.any(line => line.contains(words))
  }

  expect after_taps(places, by_keys: true) == said
}

fn caption_x(tab: BrowserTab) -> F64 {
  box = tab.bounding_box(css(".caption"))
  box.x + box.width / 2.0
}

test "the keys zoom, and the map moves to show what they pick or point at" {
  set_time_limit(20m)
  tab = open_running()
  tab.press("p")

  // A meter is 12.5 pixels across, and twice that after two steps of zoom.
  tab.press("s")
  for (key, meter) in [("z", 25.0), ("x", 12.5)] {
    for _ in 0..2 { tab.press(key) }
    start = caption_x(tab)
    for _ in 0..2 { tab.press("d") }
    expect (caption_x(tab) - start - meter).abs() < 0.5
  }

  for _ in 0..6 { tab.press("z") }
  for _ in 0..20 { tab.press("a") }
  expect 0.0 < caption_x(tab) < 900.0
  for source in Night.first().hooded_lamps() {
    tab.press("l")
    expect tab.has_text(css(".caption"), source.title) and 0.0 < caption_x(tab) < 900.0
  }
}
