import test_tabs { css, wait }
import ./driver { open_game }

with test_tabs

test "a slow frame counts as a quarter of a second at most" {
  set_time_limit(120s)
  (frames_a_second, delay) = each((4, 2s), (2, 4s), (1, 8s))
  frame = 1s / frames_a_second
  tab = open_game()
  tab.set_frame_rate(frames_a_second)
  tab.click("Begin the first night")
  wait(delay - frame)
  expect not tab.is_visible(css(".fox-panel"))
  wait(frame)
  expect tab.texts(css(".fox-panel h2")) == ["Bracken"]
}
