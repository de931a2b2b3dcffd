import test_tabs { becomes_true, css, wait }
import ./page_steps { color, covers_any, drag, look, night_after, open_beach, reach_morning }
import ./rules/geometry { spot }

expect how_people_fared(1) == "1 person needed a flashlight."

expect explain(Blame { source: none, stranded: 2 })
  == "Teal follows no lamp. Dunes and footprints stranded 2"

test "the morning counts the turtles and names the lamps, and then the next night begins"
    with test_tabs {
  set_time_limit(20m)
  colony = night_after(150).colony
  tab = open_beach()
  tab.click("Fast forward")
  expect not tab.is_visible("Next night")
  wait(40s)

  expect tab.texts(css(".report h2")) == ["{colony.tally().swimming} of 172 reached the sea"]
  expect tab.texts(css(".report li")) == [
    "Terrace lamp stranded 44", "Corner lamp stranded 31", "Garden lamp stranded 27",
    "Market lamp stranded 4", "Beach bar lamp stranded 1",
    "Boardwalk lamp stranded nobody", "Hotel sign stranded nobody", "Pier lamp stranded nobody",
    "Teal follows no lamp",
  ]
  expect tab.count(css(".report .swatch")) == Set.of(colony.tracks.map(track => track.lure)).size
  expect tab.texts(css(".stars")) == ["☆☆☆"]
    and tab.is_visible("Everyone walked home by lamplight.")
  expect tab.texts(css(".caption")).has("Terrace lamp")

  tab.click("Next night")
  expect tab.has_text(css(".toast"), "wind has swung some hoods")
  expect tab.has_text(css(".scoreboard p"), "Night 2 of 8 · Gibbous moon")
    and not tab.is_visible("Next night")
  expect tab.texts(css(".scoreboard dd"))[..3] == ["0", "0", "0"]

  // The ice cream stall has put up a green sign.
  look(tab)
  glow = color(tab, spot(2660, 3335))
  expect Int(glow.g) > Int(glow.r) + 30
}

test "the morning counts the people who were left in the dark" with test_tabs {
  set_time_limit(20m)
  tab = open_beach()

  // The pier's lamp is turned out to sea. Four people walk down the pier, and two more live at the
  // west end of the promenade, which that lamp lit too.
  drag(tab, spot(1260, 860), spot(1260, 500))
  tab.click("Fast forward")
  wait(40s)
  expect tab.is_visible("6 people needed a flashlight.")
  expect tab.texts(css(".people dd"))[1] == "12/12"
}

test "the report waits for the sun, and has no button to press by accident until then"
    with test_tabs {
  set_time_limit(20m)
  tab = open_beach()
  tab.click("Fast forward")
  expect becomes_true(40s, () => tab.has_text(css(".scoreboard p"), "Sunrise"))
  wait(2s)
  expect tab.count(css(".report")) == 0 and tab.texts(css(".caption")).has("Terrace lamp")
  wait(1500ms)
  expect tab.is_visible("Next night")
}

test "at 1260 by 700 the report and the bar's label are off the tracks, and the report folds away"
    with test_tabs {
  set_time_limit(20m)
  tracks = night_after(150).colony.tracks.map(track => track.to)
  tab = open_beach()
  reach_morning(tab)
  tab.resize(1260, 700)
  wait(1s)
  expect not covers_any(tab, css(".report"), tracks)
  expect not covers_any(tab, css(".caption", text: "Beach bar lamp"), tracks)

  tab.resize(360, 740)
  for part in [".report", ".season"] {
    box = tab.bounding_box(css(part))
    expect box.x >= 0.0 and box.x + box.width <= 360.0
  }

  tab.click("Details")
  expect tab.count(css(".report li")) == 0 and tab.bounding_box(css(".report")).height < 60.0
  tab.press("m")
  expect tab.is_visible("Next night")
}

test "a label on the beach goes to a side that's free of tracks" {
  (lamp, toward) = (spot(3750, 2100), each(0, 45, 90, 135, 180, 225, 270, 315))
  tracks =
    List.filled_by(60, k => Track { from: lamp, to: lamp.moved(toward, k * 13), lure: :lantern })
  place = label_place(lamp, tracks)
  expect place.is_within(600, lamp) and not tracks.any(track => is_under_label(track.to, place))
}
