import test_tabs { css }
import ../page_helpers { column, drag, open_planner, row }

with test_tabs

test "the staking list gives each pole's place, span, pull and anchors" {
  tab = open_planner()
  expect row(tab, "staking", 1) == [
    "Tap",
    "Tap",
    "142",
    "228",
    "State Highways",
    "",
    "",
    "1,800",
    "30 ft at 270°, on Dunmore land",
    "Existing pole.",
  ]
  expect row(tab, "staking", 5) == [
    "P4",
    "Angle, 18°",
    "872",
    "470",
    "County Roads",
    "181",
    "057° from P3",
    "561",
    "30 ft at 336°, on Lindqvist land",
    "",
  ]
  expect column(tab, "staking", 8) == ["1,800", "73", "1,152", "215", "561", "1,273", "1,800"]
  expect tab.texts(css("#staking .notes div")) == [
    "Existing pole.",
    "Span passes over Route 9.",
    "P2 needs a guy for 1,152 lb, but Quarry Lane is in the way.",
    "Span passes over the Alvarez driveway.",
    "Transformer for Hollis farm.",
  ]
}

test "the staking list follows a pole that's moved" {
  tab = open_planner()
  drag(tab, (556.0, 664.0), (570.0, 715.0))
  expect row(tab, "staking", 3)[..9] == [
    "P2",
    "Corner, 63°",
    "570",
    "185",
    "County Roads",
    "215",
    "102° from P1",
    "1,877",
    "30 ft at 160°, on Brandt land",
  ]
}
