import test_tabs { css, open_tab }

test "the first night shows five tracks, one of them walked twice" with test_tabs {
  tab = open_tab("/")
  expect tab.count(css(".water path")) == 5
  expect tab.texts(css(".tally")) == ["2"]
}
