import test_tabs { css, open_tab }

with test_tabs

test "the page opens on a creek and a pan" {
  tab = open_tab("/")
  expect tab.texts(css("h1")) == ["Gold in the Pan"]
  water = tab.color_at(css("#scene"), 10.0, 370.0)
  expect water.b > water.r + 30
}
