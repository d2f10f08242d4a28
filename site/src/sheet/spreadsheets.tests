import test_tabs { css }
import ../job_file/files { ames, geojson }
import ../page_helpers { across_the_lane, csv_lines, drag, enter, open_planner, open_site, p2 }

with test_tabs

test "the staking list is downloaded with its warnings" {
  tab = open_planner()
  lines = csv_lines(tab, "Staking list")
  expect tab.downloads()[0].name == "Quarry Lane staking.csv" and lines.size == 8
  expect lines[3]
    == "P2,Corner, 37°,556,236,County Roads,197,088° from P1,1152,,"
      + "P2 needs a guy for 1,152 lb, but Quarry Lane is in the way.,"
      + "Span passes over the Alvarez driveway."
  expect lines[5]
    == "P4,Angle, 18°,872,470,County Roads,181,057° from P3,561,"
      + "30 ft at 336° (860 east, 497 north), on Lindqvist land,,"
}

test "the permissions and the materials are downloaded as they are after a move" {
  tab = open_planner()
  drag(tab, p2, across_the_lane)
  expect csv_lines(tab, "Permissions").has("Brandt,Parcel 14-06,1.9,Anchor for P2,no")
  expect csv_lines(tab, "Materials")[6] == "Anchors,6,each,One a guy"
  tab.click("Hollis has refused parcel 14-05")
  expect csv_lines(tab, "Permissions")
    .has("Hollis,Parcel 14-05,4.2,Poles P5, P6; Spans P4–P5, P5–P6; Service to Hollis farm,yes")
}

test "a printout has the plan, the warnings and the lists, and no tools" {
  tab = open_planner()
  expect tab.is_visible("Add poles")
  tab.set_printing(true)
  expect not tab.is_visible("Add poles")
  tab.resize(740, 1000)
  expect not tab.overflows_horizontally(css("html"))
  expect [
    css("#plan"), css(".warnings"), css("#staking"), css("#permissions"), css("#materials"),
  ].all(part => tab.is_visible(part))
}

test "both of a pole's anchors are downloaded" {
  tab = open_planner()
  enter(tab, "Guy rating", "2000")
  expect csv_lines(tab, "Staking list")[..2] == [
    "Pole,Type,East ft,North ft,Land,Span ft,Bearing,Pull lb,Anchors,Warnings,Notes",
    "Tap,Tap,142,228,State Highways,,,1800,"
      + "30 ft at 250° (114 east, 218 north), on Dunmore land; "
      + "30 ft at 290° (114 east, 238 north), on Dunmore land,,Existing pole.",
  ]
}

test "every material is downloaded, with its unit" {
  tab = open_planner()
  tab.type(css(".limits select"), "2 phases, 3 wires")
  enter(tab, "Tension in each wire", "600")
  expect csv_lines(tab, "Materials") == [
    "Item,Quantity,Unit,Counted as",
    "Poles,6,each,Not counting the tap",
    "Phase wire,2604,ft,1,240 ft of line, plus 5%, for each phase",
    "Neutral wire,1302,ft,1,240 ft of line, plus 5%",
    "Pin insulators,9,each,One a wire, at turns of up to 30°",
    "Dead-ends,18,each,One a wire each way, at the other poles",
    "Anchors,4,each,One a guy",
    "Guy cable,196,ft,Plus 6 ft a guy for its ends",
    "Transformers,1,each,One for each farm that's reached",
  ]
}

test "an owner's name that a spreadsheet would take for a formula is written as text" {
  tab = open_site("Ames", geojson(ames()).replace(`"Ames"`, `"=Ames"`))
  expect csv_lines(tab, "Staking list")[1] == "Tap,Tap,300,300,'=Ames,,,0,,,Existing pole."
  expect csv_lines(tab, "Permissions")[1] == "'=Ames,Parcel 1,23.0,Pole Tap,no"
}
