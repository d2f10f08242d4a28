import test_tabs { css, open_tab }

with test_tabs

test "the map shows the example's poles, spans and pulls" {
  tab = open_tab("/")
  expect tab.texts(css(".pole .name")) == ["Tap", "P1", "P2", "P3", "P4", "P5", "P6"]
  expect tab.texts(css(".span text"))
    == ["218 ft", "197 ft", "214 ft", "181 ft", "195 ft", "235 ft"]
  expect tab.texts(css(".pole .pounds"))
    == ["1,800 lb", "1,152 lb", "561 lb", "1,273 lb", "1,800 lb"]
  expect tab.texts(css(".pole.is-faulty .name")) == ["P2"]
}

test "the map marks the parcels that the line touches" {
  tab = open_tab("/")
  expect tab.texts(css(".is-needed .owner")) == ["Dunmore", "Lindqvist", "Hollis"]
  expect tab.count(css(".boundary.is-needed")) == 5
  dunmore = css(".boundary[d=\"M 0 0 L 130 0 L 130 900 L 0 900 Z\"]")
  expect (tab.attribute(dunmore, "class") else "").contains("is-needed")
}

test "the page fits a phone and a small laptop, and the map stays put when a pole is picked" {
  tab = open_tab("/")
  for (width, height) in [(360, 740), (1024, 700)] {
    tab.resize(width, height)
    before = tab.bounding_box(css("#plan"))
    tab.click(css("#pole-2 .halo"))
    expect tab.is_visible("On any green dot, P2 would cause no warning.")
    expect tab.bounding_box(css("#plan")) == before
    expect not tab.overflows_horizontally(css("html"))
    tab.press("escape")
  }
}

test "the page goes on working when the browser can't save" {
  tab = open_tab("/")
  tab.set_storage_full(true)
  tab.press_in("Pole P1", "delete")
  expect tab.count(css(".pole")) == 6
}

test "random use never breaks the page" {
  set_time_limit(120s)
  open_tab("/").run_random_steps(60)
}
