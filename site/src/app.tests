import test_tabs { css, open_tab }

test "everyone is drawn, with what they're carrying" with test_tabs {
  tab = open_tab("/")
  expect tab.count(css(".figure.mina")) == 2 and tab.count(css(".prop[data-owner]")) == 10
}
