import test_tabs { css, open_tab, wait }

with test_tabs

test "holding Space blows air in, and letting go lets it all out" {
  tab = open_tab("/")
  tab.set_frame_rate(4)
  tab.key_down("space")
  wait(2s)
  expect tab.texts(css("#air")) != ["0 units of air"]
  tab.key_up("space")
  wait(2s)
  expect tab.texts(css("#air")) == ["0 units of air"]
}
