import test_tabs { BrowserTab, css }
import ./page_helpers {
  Gesture, across_the_lane, column, drag, enter, field, make, open_planner, p2, position, row,
}
import ./project { Project }
import ./saved_project { read_project }

with test_tabs

test "a shorter span limit marks the spans that are over it" {
  tab = open_planner()
  expect tab.count(css(".span.is-faulty")) == 0
  enter(tab, "Longest span", "214")
  expect tab.texts(css(".span.is-faulty text")) == ["218 ft", "235 ft"]
}

test "the pulls follow the tension and the number of wires" {
  tab = open_planner()
  enter(tab, "Tension in each wire", "300")
  expect column(tab, "staking", 8) == ["600", "24", "384", "72", "187", "424", "600"]
  expect tab.count(css(".guy")) == 2
  tab.type(css(".limits select"), "3 phases, 4 wires")
  expect column(tab, "staking", 8) == ["1,200", "49", "768", "144", "374", "849", "1,200"]
  expect row(tab, "materials", 2)[1] == "3,906 ft"
}

test "a pole gets a guy just when its pull is over the limit" {
  tab = open_planner()
  enter(tab, "Unguyed pull limit", "561")
  expect row(tab, "staking", 5)[8] == ""
  enter(tab, "Unguyed pull limit", "560")
  expect row(tab, "staking", 5)[8] == "30 ft at 336° (860 east, 497 north), on Lindqvist land"
}

test "a weaker guy is doubled" {
  tab = open_planner()
  enter(tab, "Guy rating", "2000")
  expect row(tab, "staking", 1)[8]
    == "30 ft at 250° (114 east, 218 north), on Dunmore land"
      + " 30 ft at 290° (114 east, 238 north), on Dunmore land"
  expect row(tab, "permissions", 2)[3] == "Anchor for Tap (2)"
}

test "a limit that's blank, negative or not a number changes nothing" {
  tab = open_planner()
  for text in ["", "-5", "0", "abc", "99999999"] {
    enter(tab, "Tension in each wire", text)
    expect row(tab, "staking", 1)[7] == "1,800" and tab.is_disabled("Undo")
    tab.click(css("h1"))
    expect tab.value(field("Tension in each wire")) == "900"
  }
}

test "a limit that's typed just before a drag is kept" {
  tab = open_planner()
  tab.type(field("Tension in each wire"), "300")
  drag(tab, p2, across_the_lane)
  expect row(tab, "staking", 1)[7] == "600" and position(tab, 2) == "570 715"
}

test "a limit that's typed just before a finger drags a pole is used" {
  tab = open_planner()
  tab.type(field("Tension in each wire"), "300")
  make(tab, :finger_drag, p2, across_the_lane)
  expect row(tab, "staking", 1)[7] == "600" and position(tab, 2) == "570 715"
}

// The browser's own Print command doesn't take the focus from a field, though hiding it does.
test "a printout's pulls come from the tension that it gives, even one that was being typed" {
  tab = open_planner()
  tab.type(field("Tension in each wire"), "300")
  tab.set_printing(true)
  expect row(tab, "staking", 1)[7] == "600"
  expect not tab.is_visible(css(".limits input"))
  expect tab.texts(css(".limits label"))[1] == "Tension in each wire 300 lb"
}

// A label, a figure to type there, and the limits that it makes.
const entries = [
  ("Longest span", "200", Limits { longest_span: 200 }),
  ("Tension in each wire", "300", Limits { wire_tension: 300 }),
  ("Unguyed pull limit", "700", Limits { pole_limit: 700 }),
  ("Guy rating", "2000", Limits { guy_rating: 2000 }),
]

fn limits_in_use(tab: BrowserTab) -> Limits {
  saved = tab.stored(:local, "project") else return Limits {}
  Project.restored(read_project(saved) else panic("what's saved can be read")).limits()
}

test "any gesture on the map puts a typed limit to use, and still does its own work" {
  set_time_limit(120s)
  gesture = Gesture.all[each(0..Gesture.all.size)]
  (label, figure, limits) = entries[Int(gesture)]
  is_on_pole = each(true, false)
  tab = open_planner()
  tab.type(field(label), figure)
  make(tab, gesture, if is_on_pole { p2 } else { (800.0, 300.0) }, across_the_lane)
  expect limits_in_use(tab) == limits
  is_moved = is_on_pole and gesture is (:mouse_drag | :finger_drag)
  expect position(tab, 2) == if is_moved { "570 715" } else { "556 664" }
}

test "a printout gives the limits that are in use, whatever is in the fields" {
  tab = open_planner()
  tab.type(css(".limits select"), "3 phases, 4 wires")
  is_valid = each(true, false)
  for (label, figure, _) in entries {
    tab.type(field(label), if is_valid { figure } else { "abc" })
    tab.set_printing(true)
    expect not tab.is_visible(field(label))
    used = limits_in_use(tab)
    expect tab.texts(css(".limits label")) == [
      "Longest span {used.longest_span} ft",
      "Tension in each wire {used.wire_tension} lb",
      "Circuit 3 phases, 4 wires",
      "Unguyed pull limit {used.pole_limit} lb",
      "Guy rating {used.guy_rating.with_commas()} lb",
    ]
    tab.set_printing(false)
  }
}
