import test_tabs { css }
import ./page_steps { open_beach }

with test_tabs

test "the keys alone can raise a dune" {
  set_time_limit(20m)
  tab = open_beach()
  for key in ["2", "s", "e"] { tab.press(key) }
  expect tab.texts(css(".sand")) == ["Sand 61%"]
}
