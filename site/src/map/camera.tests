import test_tabs { BrowserTab, css }
import ../page_helpers { open_planner, plan }

with test_tabs

// At the most zoom the map shows 175 ft across, from the middle of the plan, where there's no pole.
fn open_zoomed_in() -> BrowserTab {
  tab = open_planner()
  for _ in 0..3 { tab.click("Zoom in") }
  tab
}

// Whether the middle of something on the plan is within the map's frame.
fn is_in_view(tab: BrowserTab, target: Str) -> Bool {
  (frame, it) = (tab.bounding_box(plan), tab.bounding_box(target))
  0.0 <= it.x + it.width / 2.0 - frame.x <= frame.width
    and 0.0 <= it.y + it.height / 2.0 - frame.y <= frame.height
}

test "a pole that's reached by Tab on a zoomed map comes into view" {
  tab = open_zoomed_in()
  expect not is_in_view(tab, css("#pole-6 .butt"))
  tab.focus("Pole P5")
  tab.press("tab")
  expect tab.is_focused("Pole P6") and is_in_view(tab, css("#pole-6 .butt"))
}
