import test_tabs { BrowserTab, css }
import ./page_steps { brightness, look, open_beach, open_with, point_at, warmth }
import ./rules/fixtures { flawless_season }
import ./rules/geometry { spot }

with test_tabs

fn open_night(number: Size, has_touch: Bool = false) -> BrowserTab {
  open_beach(has_touch: has_touch, saved: flawless_season(number - 1))
}

test "each trouble is announced at its dusk, and on no other night" {
  set_time_limit(20m)
  lantern = "A lantern has been left on the sand, and only land can hide it."
  for k, words in ["", "", lantern, "", "", "", "", lantern] {
    tab = open_with(flawless_season(k))
    expect tab.texts(css(".troubles")).join("")
      == if words == "" { "" } else { "Trouble tonight. {words}" }
    tab.close()
  }
}

test "the lantern is drawn alight, and the panorama shows its pull" {
  set_time_limit(20m)
  lantern = spot(3750, 2500)
  tab = open_night(3)
  look(tab)
  expect tab.texts(css(".pin")).has("Lantern")
  expect brightness(tab, lantern.moved(270, 26)) > 650
  expect warmth(tab, lantern.moved(270, 150)) > warmth(tab, lantern.moved(270, 700)) + 30

  point_at(tab, lantern)
  expect tab.texts(css(".caption")) == ["Lantern · no hood, so hide it with a dune"]
  point_at(tab, lantern.moved(270, 300))
  expect tab.texts(css(".caption")) == ["A hatchling here would head for the lantern"]
}
