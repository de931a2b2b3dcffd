// The first night that README.md walks a newcomer through. If its figures change, so must those.
import test_tabs { css, wait }
import ./page_steps { click_at, open_running }
import ./rules/lamps { Source }
import ./rules/night { Night }

with test_tabs

test "turning four hoods half way round saves 112 hatchlings, and earns two stars" {
  set_time_limit(20m)
  tab = open_running()

  // A newcomer takes a while to read the steps, and a moment to find the second key.
  wait(20s)
  tab.press("t")
  wait(each(0s, 5s))
  tab.press("p")
  for source in [Source.market, Source.garden, Source.terrace, Source.corner] {
    lamp = Night.first().lamp(source) else panic("the town has no such lamp")
    for _ in 0..6 { click_at(tab, lamp.at) }
    expect tab.has_text(css(".caption"), source.title)
  }

  tab.press("f")
  wait(36s)
  expect tab.texts(css(".report :is(h2, .stars, li, p)")) == [
    "112 of 172 reached the sea", "★★☆", "Hotel sign stranded 41", "Boardwalk lamp stranded 19",
    "Pier lamp stranded nobody", "Teal follows no lamp", "Beach bar lamp stranded nobody",
    "Everyone walked home by lamplight.",
  ]
}
