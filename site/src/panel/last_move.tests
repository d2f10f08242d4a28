import test_tabs { css }
import ../job_file/files { box, divided_ames, geojson, route }
import ../page_helpers {
  across_the_lane, click_at, drag, enter, open_planner, open_site, p2, pick_up,
}

with test_tabs

const lines = css(".last-move li")

test "a move's effects on its neighbors and the owners are listed, during the drag and after it" {
  tab = open_planner()
  expected: List<Text> = [
    "P1 73 → 363 lb",
    "P2 1,152 → 1,877 lb, now guyed on Brandt land",
    "P3 215 → 577 lb, now guyed on Lindqvist land",
    "Brandt 14-06 joins the permission list",
  ]
  pick_up(tab, p2, across_the_lane)
  expect tab.texts(lines) == expected
  tab.pointer_up()
  expect tab.texts(lines) == expected
  tab.click("Undo")
  expect tab.count(lines) == 0
}

test "straightening a corner drops its guy, and the owner whose land that was on" {
  tab = open_planner()
  drag(tab, (872.0, 430.0), (882.0, 437.0))
  expect tab.texts(lines)
    .any(text => text.starts_with("P4 561 → ") and text.ends_with("now needs no guy"))
  expect tab.texts(lines).last() == "Lindqvist 14-04 leaves the permission list"
}

test "a run of nudges is compared with where it began" {
  tab = open_planner()
  click_at(tab, 360.0, 672.0)
  tab.press("shift+down")
  expect tab.texts(lines)[0].starts_with("P1 73 → ")
  tab.press("shift+up")
  expect tab.texts(lines) == ["The pulls and the permissions are the same."]
}

test "a move that takes one of a pair's anchors onto other land names both owners" {
  (south, north) = (box(0.0, 0.0, 1000.0, 300.0), box(0.0, 300.0, 1000.0, 1000.0))
  land = divided_ames(south, north, `"number":2,"owner":"Bell"`)
  tab = open_site("Ames", geojson(land + route([(500.0, 320.0)])))
  enter(tab, "Guy rating", "2000")
  anchors = css("#staking tbody tr:nth-child(2) > :nth-child(9) div div")
  expect tab.texts(anchors).map(text => text.cut(')').1) == [", on Bell land", ", on Bell land"]

  tab.press_in("Pole P1", "shift+down")
  tab.press("shift+down")
  expect tab.texts(anchors) == [
    "30 ft at 070° (528 east, 310 north), on Bell land",
    "30 ft at 110° (528 east, 290 north), on Ames land",
  ]
  expect tab.texts(lines) == ["P1 1,800 → 1,800 lb, now two guys on Bell and Ames land"]
}
