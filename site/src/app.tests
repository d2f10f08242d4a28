import test_tabs { css, open_tab }

with test_tabs

test "the map shows the example's poles, spans and pulls" {
  tab = open_tab("/")
  expect tab.texts(css(".pole .name")) == ["Tap", "P1", "P2", "P3", "P4", "P5", "P6"]
  expect tab.texts(css(".span text"))
    == ["218 ft", "197 ft", "214 ft", "181 ft", "195 ft", "235 ft"]
  expect tab.texts(css(".pole .pounds"))
    == ["1,800 lb", "1,152 lb", "561 lb", "1,273 lb", "1,800 lb"]
  expect tab.texts(css(".pole.is-faulty .name")) == ["P2"]
}

test "the map marks the parcels that the line touches" {
  tab = open_tab("/")
  expect tab.texts(css(".is-needed .owner")) == ["Dunmore", "Lindqvist", "Hollis"]
  expect tab.count(css(".boundary.is-needed")) == 5
}
