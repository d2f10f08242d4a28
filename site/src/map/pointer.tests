import random
import test_tabs { css }
import ../helpers { line_through }
import ../job_file/files { ames, geojson }
import ../line { pole_name }
import ../page_helpers {
  Gesture, click_at, column, drag, field, make, open_planner, open_project, open_site, plan,
  position, row, store_project,
}
import ../project { Project }

with test_tabs

test "a line is run to two farms, with a branch" {
  tab = open_planner()
  tab.type("Site", "Mill Creek")
  tab.click("Add poles")
  click_at(tab, 400.0, 670.0)
  click_at(tab, 570.0, 490.0)
  for x in [780.0, 980.0, 1160.0] { click_at(tab, x, x / 3.0 + 300.0) }
  expect column(tab, "staking", 7)[3..5] == ["223° from P2", "108° from P2"]
  expect row(tab, "staking", 3)[1] == "Branch"
  expect row(tab, "materials", 8)[1] == "2"
}

test "the next span is measured before it's added" {
  tab = open_planner()
  tab.click("Add poles")
  tab.point_at(plan, 990.0, 185.0)
  expect tab.texts(css(".preview:not(.is-faulty) text")) == ["200 ft"]
  tab.point_at(plan, 890.0, 185.0)
  expect tab.texts(css(".preview.is-faulty text")) == ["300 ft"]

  // A span of just the limit is allowed, and one that's an inch longer isn't.
  tab.point_at(plan, 940.0, 185.0)
  expect tab.texts(css(".preview:not(.is-faulty) text")) == ["250 ft"]
  tab.point_at(plan, 940.0, 179.0)
  expect tab.texts(css(".preview.is-faulty text")) == ["251 ft"]
}

test "a click on a span puts a pole into it" {
  tab = open_planner()
  tab.click("Add poles")
  tab.point_at(plan, 260.0, 672.0)
  expect tab.is_visible("Split this span")
  click_at(tab, 260.0, 672.0)
  expect column(tab, "staking", 6)[..4] == ["", "118", "100", "197"]
}

test "a double click adds one pole, and a pan or a crowded click adds none" {
  tab = open_planner()
  tab.click("Add poles")
  click_at(tab, 1300.0, 100.0)
  click_at(tab, 1300.0, 100.0)
  drag(tab, (700.0, 100.0), (760.0, 100.0))
  click_at(tab, 1330.0, 100.0)
  expect tab.count(css(".pole")) == 8
  expect tab.is_visible("Poles have to stand at least 50 ft apart.")
}

test "a click adds nothing once Escape has ended the adding" {
  tab = open_planner()
  tab.press("a")
  expect tab.attribute("Add poles", "aria-pressed") == "true"
  tab.press("escape")
  click_at(tab, 1300.0, 100.0)
  expect tab.count(css(".pole")) == 7
}

test "Delete removes just the selected pole, even in the middle of a drag" {
  tab = open_planner()
  tab.point_at(plan, 360.0, 672.0)
  tab.pointer_down()
  tab.point_at(plan, 360.0, 600.0)
  tab.press("delete")
  tab.press("delete")
  tab.point_at(plan, 360.0, 500.0)
  tab.pointer_up()
  expect tab.count(css(".pole")) == 6 and position(tab, 1) == "556 664"
  expect tab.texts(css(".span.is-faulty text")) == ["415 ft"]
}

test "the tap can't be deleted, and nor can a pole by a key that's typed in a field" {
  tab = open_planner()
  tab.press_in("Pole Tap", "delete")
  click_at(tab, 360.0, 672.0)
  tab.press_in(field("Guy rating"), "backspace")
  expect tab.count(css(".pole")) == 7
}

test "a line can be run to the farm with the keyboard alone" {
  tab = open_planner()
  tab.click("More")
  tab.click("Remove all new poles")
  for _ in 0..5 { tab.press("n") }
  tab.press("shift+left")
  expect position(tab, 5) == "1216 176" and tab.count(css(".span.is-faulty")) == 0
}

test "with no farm to reach, N adds a pole toward the middle of the plan" {
  tab = open_site("Ames", geojson(ames()))
  tab.press_in("Pole Tap", "n")
  expect row(tab, "staking", 2)[..6] == ["P1", "End", "476", "476", "Ames", "249"]
}

// On a small laptop the two poles' halos overlap, and P2's is drawn on top.
test "a click between two close poles selects the nearer, and that's the one that Delete removes" {
  tab = open_project(Project().with_line(line_through([(142, 672), (300, 400), (350, 400)])))
  tab.resize(1024, 700)
  click_at(tab, 322.0, 400.0)
  tab.press("delete")
  expect tab.count(css(".pole")) == 2 and position(tab, 1) == "350 400"
}

// Each of these maps is small enough for a press 23 ft from a pole to take hold of it.
test "however a pole is picked from a crowd, it has the selection, the focus and the keys" {
  set_time_limit(120s)
  (width, height) = each((390, 800), (1024, 700))
  gesture = Gesture.all[each(0..Gesture.all.size)]
  line = line_through([(142, 672), (600, 400), (650, 400), (650, 450), (600, 450)])
  var rng = random.new(u64(width + Int(gesture)))
  tab = open_planner()
  tab.resize(width, height)
  for pole in 1..line.poles.size {
    store_project(tab, Project().with_line(line))

    // The press leans toward one of the pole's two neighbors in the square.
    (x, y) = (F64(line.poles[pole].at.x), F64(line.poles[pole].at.y))
    lean = 19.0 + 4.0 * rng.float()
    is_across = rng.below(2) == 0
    spot = if is_across {
      (x + lean * (625.0 - x) / 25.0, y)
    } else {
      (x, y + lean * (425.0 - y) / 25.0)
    }

    make(tab, gesture, spot, (x, if y < 425.0 { 250.0 } else { 600.0 }))
    expect tab.texts(css(".inspector h2")) == [pole_name(pole)]
    expect tab.is_focused("Pole {pole_name(pole)}")

    tab.press(if y < 425.0 { "up" } else { "down" })
    for other, it in line.poles {
      expect (position(tab, other) == "{it.at.x} {it.at.y}") == (other != pole)
    }
  }
}

// Pointing at the map scrolls it into view, so this scrolls afterward.
test "a press doesn't scroll the page, even on a map that's partly out of the window" {
  tab = open_planner()
  tab.resize(1400, 700)
  tab.point_at(plan, 300.0, 100.0)
  tab.scroll_by(plan, 0.0, 200.0)
  before = tab.bounding_box(plan)
  tab.pointer_down()
  tab.pointer_up()
  expect before.y < 0.0 and tab.is_focused(plan) and tab.bounding_box(plan) == before
}
