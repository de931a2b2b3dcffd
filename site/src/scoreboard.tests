import test_tabs { css, wait }
import ./page_steps { open_running, standing }

with test_tabs

test "the countdown and the tag end when the last nest is out" {
  set_time_limit(20m)
  tab = open_running()
  wait(77s - 200ms)
  expect standing(tab)[0] == "Night 1 of 8 · Full moon · Next nest in 1 s"
  expect tab.texts(css(".pin")) == ["Next nest"]

  wait(2s)
  expect standing(tab)[0] == "Night 1 of 8 · Full moon · The last nest is out"
  expect tab.count(css(".pin")) == 0
}
