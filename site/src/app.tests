import test_tabs { css, open_tab }

with test_tabs

test "the page opens on a December sky, with ground in the corners" {
  tab = open_tab("/")
  expect tab.is_visible("Night 3 · December · Quiet")
  box = tab.bounding_box(css("#backdrop"))
  expect tab.color_at(css("#backdrop"), 5.0, 5.0).b < 20
  expect tab.color_at(css("#backdrop"), box.width / 2.0, box.height / 2.0).b > 25
}
