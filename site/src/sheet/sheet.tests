import test_tabs { css }
import ../helpers { line_through }
import ../job_file/files { box, drawn, geojson }
import ../page_helpers {
  across_the_lane, click_at, column, drag, open_planner, open_project, open_site, p2, row,
  three_lists,
}
import ../project { Project }

with test_tabs

test "the staking list gives each pole's place, span, pull and anchors" {
  tab = open_planner()
  expect row(tab, "staking", 1) == [
    "Tap",
    "Tap",
    "142",
    "228",
    "State Highways",
    "",
    "",
    "1,800",
    "30 ft at 270° (112 east, 228 north), on Dunmore land",
    "Existing pole.",
  ]
  expect row(tab, "staking", 5) == [
    "P4",
    "Angle, 18°",
    "872",
    "470",
    "County Roads",
    "181",
    "057° from P3",
    "561",
    "30 ft at 336° (860 east, 497 north), on Lindqvist land",
    "",
  ]
  expect column(tab, "staking", 8) == ["1,800", "73", "1,152", "215", "561", "1,273", "1,800"]
  expect tab.texts(css("#staking .notes div")) == [
    "Existing pole.",
    "Span passes over Route 9.",
    "P2 needs a guy for 1,152 lb, but Quarry Lane is in the way.",
    "Span passes over the Alvarez driveway.",
    "Transformer for Hollis farm.",
  ]
}

test "the staking list follows a pole that's moved" {
  tab = open_planner()
  drag(tab, p2, across_the_lane)
  expect row(tab, "staking", 3)[..9] == [
    "P2",
    "Corner, 63°",
    "570",
    "185",
    "County Roads",
    "215",
    "102° from P1",
    "1,877",
    "30 ft at 160° (580 east, 157 north), on Brandt land",
  ]
}

test "the materials are those of the line that's drawn" {
  tab = open_planner()
  expect column(tab, "materials", 2) == ["6", "1,302 ft", "1,302 ft", "6", "12", "4", "196 ft", "1"]
  drag(tab, (1190.0, 185.0), (1160.0, 230.0))
  expect row(tab, "materials", 8)[..2] == ["Transformers", "0"]
}

test "the permission list has each touched parcel once, with what's on it" {
  tab = open_planner()
  expect column(tab, "permissions", 1)
    == ["County Roads", "Dunmore", "Hollis", "Lindqvist", "State Highways"]
  expect row(tab, "permissions", 2)[..4] == ["Dunmore", "14-01", "2.7", "Anchor for Tap"]
  expect column(tab, "permissions", 4) == [
    "Poles P1, P2, P3, P4 Spans Tap–P1, P1–P2, P2–P3, P3–P4, P4–P5",
    "Anchor for Tap",
    "Poles P5, P6 Anchors for P5, P6 Spans P4–P5, P5–P6 Service to Hollis farm",
    "Anchor for P4",
    "Pole Tap Span Tap–P1",
  ]
}

test "a refusal moves an anchor off that parcel, and can be taken back" {
  tab = open_planner()
  drag(tab, p2, (566.0, 705.0))
  expect column(tab, "permissions", 1).has("Brandt")
  tab.click("Brandt has refused parcel 14-06")
  expect not column(tab, "permissions", 1).has("Brandt")
  expect row(tab, "staking", 3)[8].ends_with("on County Roads land")
  expect tab.count(css(".boundary.is-refused")) == 1

  tab.click("Allow Brandt 14-06 again")
  expect column(tab, "permissions", 1).has("Brandt")
}

test "a refused parcel that the line still crosses stays on the list, with warnings" {
  tab = open_planner()
  tab.click("Hollis has refused parcel 14-05")
  expect tab.is_checked("Hollis has refused parcel 14-05")
  expect row(tab, "staking", 7)[9]
    == "P6 needs a guy for 1,800 lb, but Hollis has refused permission."
      + " Span P5–P6 is over Hollis land, where permission was refused."
      + " Service to Hollis farm is over Hollis land, where permission was refused."
      + " Transformer for Hollis farm."
}

// P2's guy runs from the highway's land to the county's, over the corner at (210, 660).
test "a parcel that only a guy passes over is listed, with that as its reason" {
  tab = open_project(Project().with_line(line_through([(142, 672), (110, 520), (200, 640)])))
  expect row(tab, "staking", 3)[8] == "30 ft at 143° (218 east, 236 north), on County Roads land"
  expect row(tab, "permissions", 1)[..4] == ["Alvarez", "14-03", "2.8", "Guy overhead from P2"]
}

test "taking back one refusal leaves the others" {
  tab = open_planner()
  tab.click("Hollis has refused parcel 14-05")
  tab.click("Lindqvist has refused parcel 14-04")
  expect tab.texts(css(".refusals button")) == ["Lindqvist 14-04", "Hollis 14-05"]
  tab.click("Allow Lindqvist 14-04 again")
  expect tab.texts(css(".refusals button")) == ["Hollis 14-05"]
}

test "a span's notes name each road and creek that it passes over" {
  line = line_through([(612, 102), (560, 320), (500, 500), (500, 650)])
  tab = open_project(Project().showing(:made_up(:mill_creek)).with_line(line))
  expect column(tab, "staking", 10)
    == ["Existing pole.", "Span passes over Ridge Road.", "", "Span passes over Mill Creek."]
}

test "the permission list can be sorted by another column" {
  tab = open_planner()
  tab.click(css("#permissions th button", text: "Acres"))
  expect column(tab, "permissions", 3) == ["1.7", "2.3", "2.7", "3.8", "4.2"]
}

test "the anchors leave room for the notes, whatever the window's width" {
  tab = open_planner()
  for width in [1200, 1320, 1440, 1900] {
    tab.resize(width, 900)
    warning = tab.bounding_box(css("#staking .danger"))
    expect warning.width > 130.0 and warning.x + warning.width <= F64(width)
  }
}

test "forty parcels have forty rows, on screen, on paper and in the CSV" {
  set_time_limit(120s)
  lots = List.filled_by(40, i => {
    outline = box(132.0 * F64(i), 0.0, 132.0 * F64(i + 1), 400.0)
    drawn("parcel", "\"number\":{i + 1},\"owner\":\"Owner {i + 1}\"", outline)
  })

  wires = [
    drawn("existing line", "", [(60.0, 0.0), (60.0, 400.0)]),
    drawn("tap", "", [(60.0, 200.0)]),
  ]
  tab = open_site("Forty lots", geojson(lots + wires))
  tab.click("Add poles")
  for i in 1..=24 { click_at(tab, 60.0 + 215.0 * F64(i), 200.0) }
  expect tab.is_visible("No warnings. Ready to stake.") and column(tab, "permissions", 2).size == 40
  rows = three_lists(tab)[1].lines()
  expect rows.size == 41 and rows[40].contains("Pole P24; Anchor for P24; Span P23–P24")
  tab.set_printing(true)
  expect column(tab, "permissions", 2).size == 40 and tab.is_visible("Owner 40")
}
