import random
import test_tabs { BrowserTab, css }
import ../job_file/files { drawn, geojson }
import ../page_helpers { drag, open_job, open_planner, pick_up, plan, position }

with test_tabs

// At the most zoom the map shows 175 ft across, from the middle of the plan, where there's no pole.
fn open_zoomed_in() -> BrowserTab {
  tab = open_planner()
  for _ in 0..3 { tab.click("Zoom in") }
  tab
}

// Whether the middle of something on the plan is within the map's frame.
fn is_in_view(tab: BrowserTab, target: Str) -> Bool {
  (frame, it) = (tab.bounding_box(plan), tab.bounding_box(target))
  0.0 <= it.x + it.width / 2.0 - frame.x <= frame.width
    and 0.0 <= it.y + it.height / 2.0 - frame.y <= frame.height
}

test "a pole that's reached by Tab on a zoomed map comes into view" {
  tab = open_zoomed_in()
  expect not is_in_view(tab, css("#pole-6 .butt"))
  tab.focus("Pole P5")
  tab.press("tab")
  expect tab.is_focused("Pole P6") and is_in_view(tab, css("#pole-6 .butt"))
}

test "whichever key picks or moves a pole on a zoomed map, that pole is in view" {
  set_time_limit(120s)
  var rng = random.new(u64(each(0..3)))
  keys = ["shift+tab", "n", "ctrl+z", "shift+left", "shift+right", "shift+up", "shift+down"]
  selected = css(".pole[aria-pressed=\"true\"] .butt")
  tab = open_zoomed_in()
  tab.focus("Pole P6")
  for _ in 0..6 {
    key = keys[rng.below(keys.size)]

    // Ten nudges of 10 ft would take a pole from the middle of the map to beyond its edge.
    is_nudge = key.starts_with("shift+") and key != "shift+tab"
    for _ in 0..(if is_nudge { 10 } else { 1 }) { tab.press(key) }
    if tab.count(selected) == 0 { tab.press("space") }
    expect tab.count(selected) == 0 or is_in_view(tab, selected)
  }
}

test "the arrows pan a zoomed map to each of its corners, while no pole is selected" {
  set_time_limit(120s)
  (sideways, upright, corner) = each(
    ("left", "up", (0.0, 0.0)),
    ("right", "up", (1225.0, 0.0)),
    ("right", "down", (1225.0, 787.5)),
    ("left", "down", (0.0, 787.5)),
  )
  tab = open_zoomed_in()
  tab.press_in("Pole P3", "escape")
  for _ in 0..8 {
    tab.press("shift+{sideways}")
    tab.press("shift+{upright}")
  }

  shown = in_frame(tab)
  expect (shown[0] - corner.0).abs() < 0.1 and (shown[1] - corner.1).abs() < 0.1
  expect tab.is_disabled("Undo")
}

test "a selected pole doesn't hold the map still, and a drag doesn't move it" {
  tab = open_zoomed_in()
  tab.focus("Pole P3")
  before = tab.attribute(plan, "viewBox")
  pick_up(tab, (720.0, 528.0), (850.0, 528.0))
  expect position(tab, 3) == "850 528" and tab.attribute(plan, "viewBox") == before
  tab.press("escape")
  tab.pointer_up()
  drag(tab, (650.0, 490.0), (800.0, 490.0))
  expect tab.attribute("Pole P3", "aria-pressed") == "true"
  expect not is_in_view(tab, css("#pole-3 .butt"))
}

// The left, the top, the width and the height of what the map shows, in feet.
fn in_frame(tab: BrowserTab) -> List<F64> {
  (tab.attribute(plan, "viewBox") else "").words().list().filter_map(it => it.to_float())
}

test "a plan of any shape fits the map, zooms as close as a made-up one, and has markers as large" {
  set_time_limit(120s)
  (east, north) = each((5280.0, 400.0), (100.0, 5280.0), (300.0, 300.0))
  tab = open_planner()
  marker = tab.bounding_box(css("#pole-0 .butt")).width
  while tab.is_enabled("Zoom in") { tab.click("Zoom in") }
  closest = in_frame(tab)[2]

  wire = drawn("existing line", "", [(0.0, 0.0), (east, north)])
  open_job(tab, "Bare.geojson", geojson([wire, drawn("tap", "", [(0.0, 0.0)])]))
  [left, top, wide, tall] = in_frame(tab) else panic("a view box has four numbers")
  expect min(wide - east, tall - north).abs() < 0.1
  expect (2.0 * left + wide).is_near(east, 0.1) and (2.0 * top + tall).is_near(north, 0.1)
  expect tab.bounding_box(css("#pole-0 .butt")).width.is_near(marker, 0.1)
  while tab.is_enabled("Zoom in") { tab.click("Zoom in") }
  expect in_frame(tab)[2].is_near(closest, 0.1)
}
