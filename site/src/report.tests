import random
import test_tabs { BrowserTab, becomes_true, css, wait }
import ./page_steps {
  boxes_overlap, color, covers_any, drag, is_on_screen, is_wholly_on_screen, lies_within, look,
  night_after, open_running, overlap, reach_morning, resize, view_at, wander, window_sizes,
}
import ./rules/fixtures { at_sunrise, flawless_season }
import ./rules/geometry { spot }

expect how_people_fared(1) == "1 person needed a flashlight."

expect explain(Blame { source: none, stranded: 2 })
  == "Teal follows no lamp. Dunes and footprints stranded 2"

test "the morning counts the turtles and names the lamps, and then the next night begins"
    with test_tabs {
  set_time_limit(20m)
  colony = night_after(150).colony
  tab = open_running()
  tab.click("Fast forward")
  expect not tab.is_visible("Next night")
  wait(40s)

  expect tab.texts(css(".report h2")) == ["{colony.tally().swimming} of 172 reached the sea"]
  expect tab.texts(css(".report li")) == [
    "Terrace lamp stranded 44", "Corner lamp stranded 31", "Garden lamp stranded 27",
    "Market lamp stranded 4", "Beach bar lamp stranded 1",
    "Boardwalk lamp stranded nobody", "Hotel sign stranded nobody", "Pier lamp stranded nobody",
    "Teal follows no lamp",
  ]
  expect tab.count(css(".report .swatch")) == Set.of(colony.tracks.map(track => track.lure)).size
  expect tab.texts(css(".stars")) == ["☆☆☆"]
    and tab.is_visible("Everyone walked home by lamplight.")
  expect tab.texts(css(".label")).has("Terrace lamp")

  tab.click("Next night")
  expect tab.has_text(css(".toast"), "wind has swung some hoods")
  expect tab.has_text(css(".scoreboard p"), "Night 2 of 8 · Gibbous moon")
    and not tab.is_visible("Next night")
  expect tab.texts(css(".scoreboard dd"))[..3] == ["0", "0", "0"]

  // The ice cream stall has put up a green sign.
  look(tab)
  glow = color(tab, spot(2660, 3335))
  expect Int(glow.g) > Int(glow.r) + 30
}

test "the morning counts the people who were left in the dark" with test_tabs {
  set_time_limit(20m)
  tab = open_running()

  // The pier's lamp is turned out to sea. Four people walk down the pier, and two more live at the
  // west end of the promenade, which that lamp lit too.
  drag(tab, spot(1260, 860), spot(1260, 500))
  tab.click("Fast forward")
  wait(40s)
  expect tab.is_visible("6 people needed a flashlight.")
  expect tab.texts(css(".people dd"))[1] == "12/12"
}

test "the report waits for the sun, and has no button to press by accident until then"
    with test_tabs {
  set_time_limit(20m)
  tab = open_running()
  tab.click("Fast forward")
  expect becomes_true(40s, () => tab.has_text(css(".scoreboard p"), "Sunrise"))
  wait(2s)
  expect tab.count(css(".report")) == 0 and tab.texts(css(".label")).has("Terrace lamp")
  wait(1500ms)
  expect tab.is_visible("Next night")
}

test "at 1260 by 700 the report and the bar's label are off the tracks, and the report folds away"
    with test_tabs {
  set_time_limit(20m)
  tracks = night_after(150).colony.tracks.map(track => track.to)
  tab = open_running()
  reach_morning(tab)
  tab.resize(1260, 700)
  wait(1s)
  expect not covers_any(tab, css(".report"), tracks)
  expect not covers_any(tab, css(".label", text: "Beach bar lamp"), tracks)

  tab.resize(360, 740)
  for part in [".report", ".season"] { expect is_wholly_on_screen(tab, css(part)) }

  tab.click("Details")
  expect tab.count(css(".report li")) == 0 and tab.bounding_box(css(".report")).height < 60.0
  tab.press("m")
  expect tab.is_visible("Next night")
}

test "on night 3's morning no label overlaps another, and the two by the stall cover no track"
    with test_tabs {
  set_time_limit(20m)
  season = flawless_season(2)
  tracks = at_sunrise(season.dusk()).colony.tracks
    .flat_map(track => [track.to] + [0, 90, 180, 270].map(toward => track.to.moved(toward, 12)))
  tab = open_running(saved: season)
  reach_morning(tab)
  expect_labels_apart(tab)

  tab.resize(1260, 700)
  wait(1s)
  expect_labels_apart(tab)
  for title in ["Market lamp", "Ice cream sign"] {
    label = css(".label", text: title)
    expect not covers_any(tab, label, tracks) and not overlap(tab, label, css(".toolbar .glass"))
    expect not tab.overflows_horizontally(label)
  }

  tab.resize(360, 640)
  wait(1s)
  expect_labels_apart(tab)
  tab.press("z")
  expect_labels_apart(tab)
}

test "on a laptop, all six of night 3's labels can be read in full" with test_tabs {
  set_time_limit(20m)
  tab = open_running(saved: flawless_season(2))
  reach_morning(tab)
  expect tab.texts(css(".report h2")) == ["36 of 168 reached the sea"]
  for (width, height) in [(1366, 650), (1536, 730), (1920, 950)] {
    resize(tab, width, height)
    expect_labels_apart(tab)
    for title in tab.texts(css(".label")) {
      label = css(".label", text: title)
      expect not overlap(tab, label, css(".toolbar .glass"))
      expect not overlap(tab, label, css(".report")) and not tab.overflows_horizontally(label)
      expect is_wholly_on_screen(tab, label)
    }
  }
}

test "however the map is sized, dragged and zoomed, the labels can be read" with test_tabs {
  set_time_limit(20m)
  season = flawless_season(2)
  night = season.dusk()
  var rng = random.new(3)
  tab = open_running(saved: season, has_touch: true)
  reach_morning(tab)
  tab.press("m")
  for (width, height) in window_sizes {
    var camera = view_at(tab, width, height)
    (toolbar, window) = (tab.bounding_box(css(".toolbar .glass")), tab.bounding_box(css("canvas")))
    for _ in 0..12 {
      expect_labels_apart(tab)
      titles = tab.texts(css(".label"))
      for k, box in tab.bounding_boxes(css(".label")) {
        lamp =
          night.lamps.first_where(it => it.source.title == titles[k]) else panic("no such lamp")
        if is_on_screen(tab, camera, lamp.at) {
          expect not boxes_overlap(box, toolbar) and lies_within(box, window)
        }
      }

      wander(tab, night, edit camera, edit rng)
    }
  }
}

// Night 3 has six labels, if it's left alone.
fn expect_labels_apart(tab: BrowserTab) {
  boxes = tab.bounding_boxes(css(".label"))
  expect boxes.size == 6 and Set.of(tab.texts(css(".label"))).size == 6
  for k, box in boxes {
    expect not boxes[..k].any(earlier => boxes_overlap(box, earlier))
  }
}
