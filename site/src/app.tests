import test_tabs { css, open_tab, wait }

with test_tabs

test "the plover stands in the middle of a moonlit beach" {
  tab = open_tab("/")
  tab.resize(1000, 600)
  wait(100ms)
  bird = tab.color_at(css("canvas"), 500.0, 300.0)
  shingle = tab.color_at(css("canvas"), 600.0, 200.0)
  expect (bird.r, bird.g, bird.b) == (194, 162, 122)
  expect shingle.b > shingle.r
}
