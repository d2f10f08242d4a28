import test_tabs { BrowserTab, css, open_tab, wait }
import ./helpers { line_through }
import ./page_helpers {
  across_the_lane, click_at, drag, enter, field, open_planner, open_project, p2, pick_up, plan,
  position,
}

with test_tabs

test "dragging a pole changes its neighbors' pulls, and whose land the guys are on" {
  tab = open_planner()
  pick_up(tab, p2, across_the_lane)
  expect position(tab, 2) == "570 715"
  expect tab.texts(css(".pole .pounds"))
    == ["1,800 lb", "1,877 lb", "577 lb", "561 lb", "1,273 lb", "1,800 lb"]
  expect tab.texts(css(".is-needed .owner")) == ["Dunmore", "Lindqvist", "Hollis", "Brandt"]
}

test "a drag is one step to undo, and a click is none" {
  tab = open_planner()
  click_at(tab, 558.0, 666.0)
  expect position(tab, 2) == "556 664" and tab.is_disabled("Undo")
  pick_up(tab, p2, (500.0, 600.0))
  tab.point_at(plan, across_the_lane.0, across_the_lane.1)
  tab.pointer_up()
  tab.click("Undo")
  expect position(tab, 2) == "556 664" and tab.is_disabled("Undo")
  tab.press("ctrl+shift+z")
  expect position(tab, 2) == "570 715" and tab.is_disabled("Redo")
}

test "Escape or Undo puts a dragged pole back, and the rest of the drag does nothing" {
  tab = open_planner()
  drag(tab, (360.0, 672.0), (350.0, 650.0))
  for key in ["escape", "ctrl+z"] {
    pick_up(tab, p2, across_the_lane)
    tab.press(key)
    tab.point_at(plan, 600.0, 760.0)
    tab.pointer_up()
    expect position(tab, 2) == "556 664" and position(tab, 1) == "350 650"
  }
}

test "a touch that's interrupted, or joined by a second finger, leaves the pole alone" {
  tab = open_planner()
  tab.finger_down(plan, p2.0, p2.1)
  tab.finger_move(plan, across_the_lane.0, across_the_lane.1)
  expect position(tab, 2) == "570 715"
  tab.cancel_touch()
  expect position(tab, 2) == "556 664"

  tab.finger_down(plan, p2.0, p2.1)
  tab.finger_move(plan, across_the_lane.0, across_the_lane.1)
  tab.finger_down(plan, 800.0, 300.0, finger: 2)
  tab.finger_up()
  tab.finger_up(finger: 2)
  expect position(tab, 2) == "556 664" and tab.is_disabled("Undo")
}

test "a pole stops short of another, and at the edge of the plan" {
  tab = open_planner()
  pick_up(tab, p2, (450.0, 640.0))
  tab.point_at(plan, 362.0, 672.0)
  expect position(tab, 2) == "450 640"
  tab.point_at(plan, 500.0, 950.0)
  expect position(tab, 2) == "500 900"
}

test "the tap can't be dragged, and says why" {
  tab = open_planner()
  drag(tab, (142.0, 672.0), (142.0, 500.0))
  expect position(tab, 0) == "142 672"
  expect tab.is_visible("The tap is an existing pole, so it stays where it is.")
}

test "the arrow keys nudge a pole, and a run of nudges is undone at once" {
  tab = open_planner()
  click_at(tab, p2.0, p2.1)
  for key in ["left", "shift+up", "shift+up", "down", "shift+right"] { tab.press(key) }
  expect position(tab, 2) == "565 645"
  tab.click("Undo")
  expect position(tab, 2) == "556 664" and tab.is_disabled("Undo")
}

test "a pole follows the pointer after the map has been zoomed and panned" {
  tab = open_planner()
  tab.click("Zoom in")
  before = tab.attribute(plan, "viewBox")
  drag(tab, (700.0, 400.0), (750.0, 300.0))
  expect tab.attribute(plan, "viewBox") != before
  drag(tab, p2, across_the_lane)
  expect position(tab, 2) == "570 715"
}

test "the line is still there after a reload" {
  tab = open_planner()
  drag(tab, p2, across_the_lane)
  tab.reload()
  expect position(tab, 2) == "570 715"
}

test "another tab's change ends this one's drag, and can't be undone from here" {
  tab = open_planner()
  drag(tab, (360.0, 672.0), (350.0, 650.0))
  other = open_tab("/")
  pick_up(tab, p2, across_the_lane)
  other.press_in("Pole P3", "shift+up")
  tab.pointer_up()
  expect position(tab, 3) == "720 518" and position(tab, 2) == "556 664"
  expect tab.is_disabled("Undo")
}

test "a saved line whose poles feed each other isn't loaded" {
  tab = open_planner()
  drag(tab, p2, across_the_lane)
  saved = tab.stored(:local, "project") else panic("it's been saved")
  tab.store(:local, "project", saved.replace(`"feeder":1`, `"feeder":3`))
  tab.reload()
  expect position(tab, 2) == "556 664"
}

test "a pole that's picked up off center doesn't jump to the pointer" {
  tab = open_planner()
  drag(tab, (562.0, 660.0), (542.0, 620.0))
  expect position(tab, 2) == "536 624"
}

test "a nudge doesn't move the tap, crowd another pole or leave the plan" {
  tab = open_project(Project().with_line(line_through([(142, 672), (192, 672), (192, 895)])))
  tab.press_in("Pole Tap", "up")
  expect tab.is_visible("The tap is an existing pole, so it stays where it is.")
  tab.press_in("Pole P1", "left")
  expect tab.is_visible("Poles have to stand at least 50 ft apart.")
  tab.press_in("Pole P2", "shift+down")
  expect [0, 1, 2].map(pole => position(tab, pole)) == ["142 672", "192 672", "192 895"]
  expect tab.is_disabled("Undo")
}

test "a span that's too short to split stays whole" {
  tab = open_project(Project().with_line(line_through([(142, 672), (241, 672)])))
  tab.focus("Pole P1")
  tab.click("Split span Tap–P1")
  expect tab.is_visible("Poles have to stand at least 50 ft apart.")
  expect tab.count(css(".pole")) == 2 and tab.is_disabled("Undo")
}

// All that a person has chosen, as the page shows it.
fn choices(tab: BrowserTab) -> (Text, Text, Int, List<Text>) {
  (
    tab.value("Site"),
    tab.value(field("Guy rating")),
    tab.count(css(".boundary.is-refused")),
    List.filled_by(tab.count(css(".pole")), pole => position(tab, pole)),
  )
}

test "every kind of change is one step to undo and to redo, and the last is what's saved" {
  tab = open_planner()
  var seen: List<(Text, Text, Int, List<Text>)> = [choices(tab)]
  for step in 0..10 {
    match step {
      0 => drag(tab, p2, across_the_lane)
      1 => tab.press_in("Pole P3", "up")
      2 => tab.press_in("Pole P4", "up")
      3 => tab.click("Split span P3–P4")
      4 => tab.click("Hollis has refused parcel 14-05")
      5 => enter(tab, "Guy rating", "2000")
      6 => tab.press_in("Pole P1", "delete")
      7 => tab.type("Site", "Mill Creek")
      8 => tab.press_in("Pole P2", "n")
      else => tab.type("Site", "Quarry Lane")
    }

    expect choices(tab) != seen[step]
    seen.push(choices(tab))
  }

  tab.click(css("h1"))
  for earlier in reverse seen[..10] {
    tab.press("ctrl+z")
    expect choices(tab) == earlier
  }

  expect tab.is_disabled("Undo")
  for later in seen[1..] {
    tab.click("Redo")
    expect choices(tab) == later
  }

  tab.reload()
  expect choices(tab) == seen[10]
}

test "a saved line whose poles crowd each other, or stand off the plan, isn't loaded" {
  tab = open_planner()
  drag(tab, p2, across_the_lane)
  saved = tab.stored(:local, "project") else panic("it's been saved")
  tab.store(:local, "project", saved.replace(`"x":570`, each(`"x":370`, `"x":1401`)))
  tab.reload()
  expect position(tab, 2) == "556 664"
}

test "a saved limit that's out of range isn't loaded" {
  tab = open_planner()
  enter(tab, "Guy rating", "2000")
  saved = tab.stored(:local, "project") else panic("it's been saved")
  tab.store(:local, "project", saved.replace(`"guy_rating":2000`, `"guy_rating":99`))
  tab.reload()
  expect tab.value(field("Guy rating")) == "4000"
}

const unreadable =
  "The saved work couldn't be read, so it isn't what's shown. A change will replace it."

test "she's told when the saved work can't be read" {
  tab = open_planner()
  drag(tab, p2, across_the_lane)
  saved = tab.stored(:local, "project") else panic("it's been saved")
  tab.store(:local, "project", saved.first_bytes(100))
  tab.reload()
  expect position(tab, 2) == "556 664" and tab.is_visible(unreadable)
}

test "whenever the saved work isn't what's shown, a notice says so until it's dismissed" {
  set_time_limit(120s)
  tab = open_planner()
  drag(tab, p2, across_the_lane)
  saved = tab.stored(:local, "project") else panic("it's been saved")
  (sound, damaged) = each(
    (`"x":570`, `"x":571`),
    (`"x":570`, `"x":370`),
    (`"feeder":1`, `"feeder":3`),
    (`"guy_rating":4000`, `"guy_rating":99`),
    ("single_phase", "six_phase"),
  )
  text = saved.replace(sound, damaged)
  tab.store(:local, "project", text)
  is_lost = damaged != `"x":571`

  // A page that's open keeps the line that it had, and one that's opened starts from the example.
  expect position(tab, 2) == if is_lost { "570 715" } else { "571 715" }
  expect tab.is_visible(unreadable) == is_lost
  tab.reload()
  wait(1m)
  expect position(tab, 2) == if is_lost { "556 664" } else { "571 715" }
  expect tab.is_visible(unreadable) == is_lost

  // Even then, the text that couldn't be read is set aside and not erased.
  tab.press_in("Pole P1", "up")
  expect tab.stored(:local, "project.unread") == if is_lost { some(text) } else { none }
}

test "a saved line that doesn't begin at its site's tap isn't loaded" {
  tab = open_planner()
  lone_pole = `{"poles":[{"at":{"x":1190,"y":185},"feeder":0}]}`
  tab.store(:local, "project", `{"jobs":[["quarry_lane",{"line":` + lone_pole + "}]]}")
  tab.reload()
  expect not tab.is_visible("No warnings. Ready to stake.")
  expect position(tab, 0) == "142 672" and position(tab, 2) == "556 664"
  expect tab.is_visible(unreadable)
}
