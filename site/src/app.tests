import test_tabs { css, open_tab }

test "the first visit shows a fitted house, and lists the panels that it draws" with test_tabs {
  tab = open_tab("/")
  expect tab.texts(css(".headline strong")) == ["{tab.count(css("#plan .panel"))} panels"]
  expect tab.texts(css(".edge-label"))
    == [`Eave 44'-0"`, `Hip 24'-9"`, `Ridge 32'-0"`, `Hip 24'-9"`]
}
