import test_tabs { BrowserTab, css }
import ./job_file/files { cedar_road, geojson }
import ./job_file/job_file { read_job }
import ./page_helpers {
  across_the_lane, column, drag, enter, field, open_planner, open_project, p2, position, warnings,
}
import ./project { Project }

with test_tabs

test "each site keeps its own line and refusals" {
  tab = open_planner()
  drag(tab, p2, across_the_lane)
  tab.click("Hollis has refused parcel 14-05")
  tab.type("Site", "Mill Creek")
  expect column(tab, "staking", 1) == ["Tap", "P1", "P2"] and position(tab, 2) == "570 490"
  expect tab.count(css(".boundary.is-refused")) == 0
  tab.type("Site", "Quarry Lane")
  expect position(tab, 2) == "570 715" and tab.count(css(".boundary.is-refused")) == 1
}

test "clearing the line leaves the tap, and can be undone" {
  tab = open_planner()
  tab.click("More")
  tab.click("Remove all new poles")
  expect column(tab, "staking", 1) == ["Tap"]
    and column(tab, "permissions", 1) == ["State Highways"]
  tab.click("Undo")
  expect column(tab, "staking", 1).size == 7
}

test "the example can be brought back" {
  tab = open_planner()
  drag(tab, p2, across_the_lane)
  tab.click("More")
  tab.click("Go back to the example")
  expect position(tab, 2) == "556 664"
}

// The refusals, and the lead of the tap.
fn settings(tab: BrowserTab) -> (List<Text>, Text) {
  tab.focus("Pole Tap")
  (tab.texts(css(".refusals button")), tab.value(field("Guy lead")))
}

test "the example comes back with no refusals or leads, though clearing the line leaves them" {
  tab = open_planner()
  tab.click("Hollis has refused parcel 14-05")
  tab.focus("Pole Tap")
  enter(tab, "Guy lead", "40")
  tab.click("More")
  tab.click("Remove all new poles")
  expect settings(tab) == (["Hollis 14-05"], "40")

  tab.click("More")
  tab.click("Go back to the example")
  expect settings(tab) == ([], "")
  expect warnings(tab) == ["P2 needs a guy for 1,152 lb, but Quarry Lane is in the way."]
  tab.click("Undo")
  expect settings(tab) == (["Hollis 14-05"], "40")
}

test "the help lists the keys, which do nothing to the line behind it" {
  tab = open_planner()
  tab.focus("Pole P1")
  expect tab.is_visible("Remove pole")
  tab.click("Help")
  expect tab.is_visible("Remove the selected pole")
  tab.press("delete")
  tab.click("Close")
  expect column(tab, "staking", 1).size == 7 and not tab.is_visible("Keys")
}

test "an opened site has no example, and only such a site can be removed" {
  tab = open_project(Project().with_opened("Cedar Road", read_job(geojson(cedar_road()))))
  expect tab.texts(css(".top-bar option")) == ["Quarry Lane", "Mill Creek", "Cedar Road"]
  tab.type("Site", "Mill Creek")
  tab.click("More")
  expect tab.is_visible("Go back to the example") and not tab.is_visible("Remove this site")
  tab.press("escape")
  tab.type("Site", "Cedar Road")
  expect column(tab, "staking", 3) == ["2150700"]
  tab.click("More")
  expect not tab.is_visible("Go back to the example")
  tab.click("Remove this site")
  expect tab.texts(css(".top-bar option")) == ["Quarry Lane", "Mill Creek"]
  expect tab.value("Site") == "Mill Creek" and position(tab, 2) == "570 490"
}
