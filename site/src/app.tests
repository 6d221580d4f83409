import test_tabs { css, open_tab }

with test_tabs

test "the house has six rooms" {
  tab = open_tab("/")
  expect tab.texts(css(".room-name"))
    == ["hall", "kitchen", "front room", "landing", "bathroom", "bedroom"]
}
