import test_tabs { css, open_tab }

test "the page opens on the sample's shipping page" with test_tabs {
  tab = open_tab("/")
  expect tab.texts(css(".finding .page")) == ["/shipping"]
}
