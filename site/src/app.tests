import test_tabs { css, open_tab, wait }

with test_tabs

test "the page opens on both sides of a gold coin" {
  tab = open_tab("/")
  wait(1s)
  for side in ["#obverse", "#reverse"] {
    width = tab.bounding_box(css(side)).width
    middle = tab.color_at(css(side), width / 2.0, width / 2.0)
    expect middle.a == 255 and middle.r > middle.b + 30
    expect tab.color_at(css(side), 2.0, 2.0).a == 0
  }
}
