import test_tabs { css, open_tab }

with test_tabs

test "the house has six rooms" {
  tab = open_tab("/")
  expect tab.texts(css(".room-name"))
    == ["hall", "kitchen", "front room", "landing", "bathroom", "bedroom"]
}

test "the blue plate shows the true night" {
  tab = open_tab("/")
  expect tab.count(css(".picture .blue [data-act]")) == 14
  for act in ["coat third", "post second", "cup first", "window first"] {
    expect tab.count(css(".picture .blue [data-act='{act}']")) == 1
  }
}
