import test_tabs { css }
import ../helpers { line_through }
import ../page_helpers {
  across_the_lane, click_at, column, drag, enter, has_dot, open_planner, open_project, p2, position,
  store_project,
}
import ../project { Job, Project }

with test_tabs

test "the totals count an owner of two parcels once" {
  tab = open_planner()
  expect tab.texts(css(".totals strong")) == ["6", "1,240", "4", "5"]
  drag(tab, (360.0, 672.0), (360.0, 640.0))
  drag(tab, (1060.0, 380.0), (1100.0, 520.0))
  expect column(tab, "permissions", 1).count(owner => owner == "Alvarez") == 2
  expect tab.texts(css(".totals strong"))[3] == "{column(tab, "permissions", 1).size - 1}"
}

test "a warning leads to its pole, and goes when the pole is moved" {
  tab = open_planner()
  expect tab.texts(css(".warnings li span"))
    == ["P2 needs a guy for 1,152 lb, but Quarry Lane is in the way."]
  tab.click("Show P2")
  expect tab.is_focused("Pole P2") and tab.is_visible("No guy fits: Quarry Lane is in the way.")
  drag(tab, p2, across_the_lane)
  expect tab.is_visible("No warnings. Ready to stake.")
}

test "a line isn't ready while a farm is unreached" {
  tab = open_planner()
  tab.type("Site", "Mill Creek")
  expect tab.texts(css(".warnings h2")) == ["2 warnings"]
  expect tab.texts(css(".warnings li")).map(text => text.cut('.').0)
    == ["Ferris farm isn't reached", "Yoder farm isn't reached"]
}

test "the inspector gives a pole's pull and its guy's load" {
  tab = open_planner()
  click_at(tab, 142.0, 672.0)
  expect tab.texts(css(".verdict p")) == [
    "1,800 lb of pull is over the 500 lb limit.",
    "Guy 30 ft at 270° (112 east, 228 north), on Dunmore land, carrying 2,546 lb.",
  ]
  enter(tab, "Guy rating", "2400")
  expect tab.texts(css(".verdict p"))[1..] == [
    "Guy 35 ft at 270° (107 east, 228 north), on Dunmore land, carrying 2,371 lb.",
    "The usual 30 ft guy won't do: it couldn't hold this pull.",
  ]
  click_at(tab, 720.0, 528.0)
  expect tab.texts(css(".verdict p"))
    == ["215 lb of pull is within the 500 lb limit.", "It needs no guy."]
}

test "the diagram draws the guy against the pull, and the limit to the same scale" {
  tab = open_planner()
  click_at(tab, 142.0, 672.0)
  expect (tab.attribute(css(".forces .net-pull"), "d") else "").starts_with("M 0 0 L 52.0 0.0 ")
  expect (tab.attribute(css(".forces .hold"), "d") else "").starts_with("M 0 0 L -52.0 0.0 ")
  expect tab.attribute(css(".forces .limit"), "r") == "14.4"
  expect tab.texts(css(".inspector svg text")) == ["P1", "30 ft"]
}

test "the inspector splits a span in half, and removes a pole" {
  tab = open_planner()
  click_at(tab, 360.0, 672.0)
  tab.click("Split span Tap–P1")
  expect position(tab, 1) == "251 672" and position(tab, 2) == "360 672"
  tab.click("Remove pole")
  expect position(tab, 1) == "360 672" and tab.is_visible("How a line stands up")
}

test "a pole with a warning can be sent to the nearest clear spot" {
  tab = open_planner()
  tab.click("Show P2")
  expect has_dot(tab, 570, 180)
  tab.click("Move to the nearest clear spot")
  expect position(tab, 2) == "550 660" and tab.is_visible("No warnings. Ready to stake.")
  expect not tab.is_visible("Move to the nearest clear spot")
}

test "the inspector says so when no spot would do" {
  tab = open_planner()
  enter(tab, "Longest span", "100")
  click_at(tab, p2.0, p2.1)
  expect tab.is_visible("There's no clear spot nearby. Try splitting a span, or moving a neighbor.")
}

test "Enter goes from a pole to its buttons, without passing over the other poles" {
  tab = open_planner()
  tab.press_in("Pole P2", "enter")
  tab.press("tab")
  expect tab.is_focused("Move to the nearest clear spot")
}

test "the first screen explains how a line stands up" {
  expect open_planner().texts(css(".introduction p")) == [
    "Each span pulls on both its poles. On a straight run the pulls cancel."
      + " At a corner, a branch or an end, some pull is left over.",
    "Past the limit, a pole needs a guy, a slanting cable to an anchor behind it."
      + " The anchor can't go in a road or a driveway, and whoever owns the land has to agree.",
    "Select a pole to see its forces.",
  ]
}

test "a tap that can't be guyed has its warning beside the map, on it and in the staking list" {
  tab = open_project(Project().with_line(line_through([(142, 672), (360, 672)])))
  expect tab.texts(css(".warnings h2")) == ["1 warning"]

  // Only a wide pair of short guys keeps off Dunmore's land, and it would be anchored 2 ft from it.
  tab.click("Dunmore has refused parcel 14-01")

  warning: Text = "Tap needs a guy for 1,800 lb, but Dunmore has refused permission."
  expect tab.texts(css(".warnings h2")) == ["2 warnings"]
  expect tab.texts(css(".warnings li span"))[1..] == [warning]
  expect tab.texts(css("#staking .danger")) == [warning]
  expect tab.texts(css(".pole.is-faulty .name")) == ["Tap"]
  tab.click("Show Tap")
  expect tab.is_focused("Pole Tap")
  expect tab.is_visible("No guy fits: Dunmore has refused permission.")
}

// Those for guys that meet wires or other guys are in clearances.tests.
test "every kind of warning is put into words" {
  line = line_through([(142, 672), (300, 530), (420, 530), (170, 400), (100, 300), (10, 300)])
  tab = open_project(Project().with_job(Job { line, refusals: ["14-01"] }))
  expect tab.texts(css(".warnings li span")) == [
    "Hollis farm isn't reached. Put a pole in its ring, within 45 ft of the meter.",
    "Tap needs a guy for 1,800 lb, but Dunmore has refused permission.",
    "P2 needs a guy for 3,497 lb, but the pull is too much for the guys that fit here.",
    "P2 stands in or too near the Alvarez driveway.",
    "Span P1–P2 passes over the Alvarez house.",
    "P3 needs a guy for 857 lb, but Route 9 is in the way.",
    "P3 stands in or too near Route 9.",
    "Span P2–P3 is 282 ft, over the limit of 250 ft.",
    "Span P2–P3 passes over the Alvarez house.",
    "P4 needs a guy for 1,663 lb, but Dunmore has refused permission.",
    "Span P3–P4 is over Dunmore land, where permission was refused.",
    "Span P3–P4 runs into other wires.",
    "P5 needs a guy for 1,800 lb, but the anchor would be off the plan.",
    "Span P4–P5 is over Dunmore land, where permission was refused.",
  ]
}

test "the inspector gives and draws both guys of a pair" {
  tab = open_planner()
  enter(tab, "Guy rating", "2000")
  click_at(tab, 142.0, 672.0)
  expect tab.texts(css(".verdict p"))[1..3] == [
    "Guy 30 ft at 250° (114 east, 218 north), on Dunmore land, carrying 1,358 lb.",
    "Guy 30 ft at 290° (114 east, 238 north), on Dunmore land, carrying 1,358 lb.",
  ]
  expect tab.count(css(".forces .hold")) == 2
}

test "Enter goes to the panel of the pole that has taken a deleted one's number" {
  tab = open_planner()
  tab.press_in("Pole P2", "delete")
  expect tab.is_focused("Pole P2")
  tab.press("enter")
  expect tab.texts(css(".inspector h2")) == ["P2"] and tab.is_focused(css("#inspector"))
}

test "however the selection was dropped, Enter or Space selects the pole that has the focus" {
  set_time_limit(120s)
  tab = open_planner()
  key = each("enter", "space")
  tab.press_in("Pole P5", "delete")
  tab.focus("Pole P2")
  match each("escape", "delete", "ctrl+z", "another tab") {
    "another tab" => store_project(tab, Project())
    dropping => tab.press(dropping)
  }

  expect tab.is_focused("Pole P2") and tab.count(css(".inspector")) == 0
  tab.press(key)
  expect tab.texts(css(".inspector h2")) == ["P2"]
  expect tab.is_focused(if key == "enter" { css("#inspector") } else { "Pole P2" })
}
