import test_tabs { css, open_tab, wait }

with test_tabs

test "the backdrop has dusk outside the fence, and bright snow inside it" {
  tab = open_tab("/")
  wait(100ms)
  box = tab.bounding_box(css("#backdrop"))
  expect tab.color_at(css("#backdrop"), 2.0, 2.0).r < 180
  expect tab.color_at(css("#backdrop"), box.width / 2.0, box.height / 2.0).r > 210
}
