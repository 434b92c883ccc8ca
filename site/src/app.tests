import test_tabs { css, open_tab }

with test_tabs

test "each application has a bar as tall as its wait, and the open ones are marked" {
  tab = open_tab("/")
  expect tab.texts(css(".ledger")) == ["143 received = 113 closed + 30 still open"]
  expect tab.count(css(".bar")) == 143
  expect tab.count(css(".open .trail")) == 30
  expect tab.attribute(css(".column:nth-child(1) .bar"), "height") == "5"
  expect tab.attribute(css(".open:nth-child(89) .bar"), "height") == "111"
}

test "one office has three waiting times, and the headline's cases are highlighted" {
  tab = open_tab("/")
  expect tab.texts(css(".figure")) == ["5 days", "86 days", "35 days"]
  expect tab.count(css(".highlighted")) == 14
  expect tab.texts(css(".level")) == ["5 days"]
}
