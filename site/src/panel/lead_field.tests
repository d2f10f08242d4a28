// Setting a lead in the page. The search's own tests have where the guys then go.
import json
import test_tabs { BrowserTab, css, open_tab }
import ../job_file/files { to_the_farm }
import ../page_helpers {
  Gesture, across_the_lane, column, drag, enter, field, has_dot, make, open_cedar_road, open_job,
  open_planner, p2, position, row, saved_job, three_lists, warnings,
}

with test_tabs

const lead_input = field("Guy lead")
const hint = css("#guy-lead-hint")
const allowed = "Enter a whole number from 10 to 60, or leave it blank."
const p3_at_40 = "40 ft at 325° (2151117 east, 640433 north), on Reyes land"

fn set_lead(tab: BrowserTab, name: Str, text: Str) {
  tab.focus("Pole {name}")
  enter(tab, "Guy lead", text)
}

fn lead_of(tab: BrowserTab, name: Str) -> Text {
  tab.focus("Pole {name}")
  tab.value(lead_input)
}

fn guy(tab: BrowserTab, index: Int) -> Text { row(tab, "staking", index + 1)[8] }
fn notes(tab: BrowserTab, index: Int) -> Text { row(tab, "staking", index + 1)[9] }
fn cable(tab: BrowserTab) -> Text { column(tab, "materials", 2)[6] }

test "a lead moves its pole's guy, outlasts a reload, and can be blanked" {
  tab = open_cedar_road(to_the_farm)
  var guys = column(tab, "staking", 9)
  guys[3] = p3_at_40
  expect lead_of(tab, "P3") == "" and cable(tab) == "273 ft"
  set_lead(tab, "P3", "40")
  if each(false, true) { tab.reload() }
  expect lead_of(tab, "P3") == "40" and column(tab, "staking", 9) == guys
  expect tab.texts(css(".verdict p"))[1..] == ["Guy {p3_at_40}, carrying 2,602 lb."]
  expect notes(tab, 3) == "Lead set to 40 ft." and cable(tab) == "281 ft"
  expect tab.is_visible("No warnings. Ready to stake.")

  set_lead(tab, "P3", "")
  expect guy(tab, 3) == "29 ft at 325° (2151123 east, 640424 north), on Reyes land"
  expect notes(tab, 3) == ""
}

test "the tap's lead can put a parcel on the permission list, and one Undo takes it off" {
  tab = open_cedar_road(to_the_farm)
  set_lead(tab, "Tap", "45")
  expect guy(tab, 0) == "45 ft at 252° (2150657 east, 640096 north), on Amundsen land"
  expect notes(tab, 0) == "Existing pole. Lead set to 45 ft."
  expect row(tab, "permissions", 1)[1..4] == ["7-00", "4.6", "Anchor for Tap"]
  tab.click("Undo")
  expect tab.value(lead_input) == "" and column(tab, "permissions", 2) == ["7-01", "R-1", "703"]
}

test "a shorter lead keeps an anchor off unmapped land, and the green dots go by it" {
  tab = open_cedar_road([(700.0, 350.0), (871.0, 350.0)])
  expect warnings(tab)[1..] == ["P2's anchor is on unmapped land."]
  set_lead(tab, "P2", "25")
  expect guy(tab, 2) == `25 ft at 090° (2150896 east, 640350 north), on O'Neil, "Bud" land`
  expect warnings(tab).map(text => text.cut('.').0) == ["Reyes farm isn't reached"]
  expect has_dot(tab, 870, 350) and not has_dot(tab, 880, 350)
  set_lead(tab, "P2", "20")
  expect has_dot(tab, 870, 350) and has_dot(tab, 880, 350)
}

test "a pole that needs no guy keeps its lead until it does" {
  tab = open_cedar_road(to_the_farm)
  enter(tab, "Unguyed pull limit", "600")
  set_lead(tab, "P1", "60")
  expect guy(tab, 1) == "" and notes(tab, 1) == "Span passes over Cedar Road. Lead set to 60 ft."
  enter(tab, "Unguyed pull limit", "500")
  expect guy(tab, 1) == `60 ft at 350° (2150870 east, 640229 north), on O'Neil, "Bud" land`
  expect cable(tab) == "297 ft"
  set_lead(tab, "P1", "10")
  expect guy(tab, 1).contains("(2150878 east, 640180 north)") and cable(tab) == "262 ft"
}

test "a lead follows its pole through a split, a removal and a move" {
  tab = open_cedar_road(to_the_farm)
  set_lead(tab, "P3", "40")
  tab.click("Split span P2–P3")
  expect tab.texts(css(".inspector h2")) == ["P3"] and tab.value(lead_input) == ""
  expect lead_of(tab, "P4") == "40" and guy(tab, 4) == p3_at_40
  tab.focus("Pole P3")
  tab.click("Remove pole")
  drag(tab, (1140.0, 600.0), (1140.0, 610.0))
  expect guy(tab, 3) == "40 ft at 323° (2151116 east, 640422 north), on Reyes land"
}

test "any other entry changes nothing, and the field says what's allowed" {
  tab = open_cedar_road(to_the_farm)
  set_lead(tab, "P3", "40")
  for text in ["9", "61", "22.5", "far", "-40", "99999999999999999999"] {
    enter(tab, "Guy lead", " 40")
    expect tab.texts(hint) != [allowed]
    enter(tab, "Guy lead", text)
    expect tab.value(lead_input) == "40"
      and guy(tab, 3) == p3_at_40
      and tab.texts(hint) == [allowed]
  }

  tab.click("Undo")
  expect tab.value(lead_input) == "" and notes(tab, 3) == "" and tab.texts(hint) != [allowed]
}

test "a saved job has its leads, and is rejected if one of them is spoiled" {
  tab = open_cedar_road(to_the_farm)
  set_lead(tab, "Tap", "45")
  set_lead(tab, "P3", "40")
  saved = saved_job(tab)
  properties = json.parse(saved).at("features").items().map(it => "{it.at("properties").json()}")
  expect properties.filter(text => text.contains("lead"))
    == [`{"kind":"tap","lead":45}`, `{"kind":"pole","name":"P3","fed_from":"P2","lead":40}`]

  office = open_tab("/", browser: "office")
  open_job(
    office,
    "Cedar Road.geojson",
    saved.replace(`"lead":40`, each(`"lead":61`, `"lead":"40"`)),
  )
  expect office.has_text(css(".toast"), ", P3, needs a whole number from 10 to 60 for its “lead”.")
  expect office.is_disabled("Undo")
  open_job(office, "Cedar Road.geojson", saved)
  office.reload()
  expect ["Tap", "P1", "P2", "P3", "P4"].map(name => lead_of(office, name))
    == ["45", "", "", "40", ""]
  expect three_lists(office) == three_lists(tab)

  // The opened site doesn't bring back a lead that's been blanked.
  set_lead(office, "Tap", "")
  office.reload()
  expect lead_of(office, "Tap") == ""
}

test "each change is one step of Undo, and the same lead again is none" {
  tab = open_planner()
  for text in ["40", " 40 ", "25", ""] { set_lead(tab, "Tap", text) }
  for earlier in ["25", "40", ""] {
    tab.click("Undo")
    expect tab.value(lead_input) == earlier
  }

  expect tab.is_disabled("Undo")
}

test "the note is on paper and in the CSV, even for a lead that was still being typed" {
  tab = open_planner()
  tab.focus("Pole Tap")
  tab.type(lead_input, "40")
  tab.set_printing(true)
  expect notes(tab, 0) == "Existing pole. Lead set to 40 ft."
    and tab.is_visible("Lead set to 40 ft.")
  tab.set_printing(false)
  expect three_lists(tab)[0].lines()[1].ends_with(",Existing pole. Lead set to 40 ft.")
}

test "the panel says why a set lead takes two guys, or gets none" {
  tab = open_planner()
  set_lead(tab, "P6", "10")
  expect tab.texts(css(".verdict p"))[3..]
    == ["A single guy at 10 ft won't do: it couldn't hold this pull."]
  set_lead(tab, "Tap", "60")
  tab.click("Dunmore has refused parcel 14-01")
  expect guy(tab, 0) == ""
    and notes(tab, 0)
      == "Tap needs a guy for 1,800 lb, but Dunmore has refused permission."
        + " Existing pole. Lead set to 60 ft."
}

test "any gesture on the map gives a typed lead to its own pole, and still does its own work" {
  set_time_limit(120s)
  gesture = Gesture.all[each(0..Gesture.all.size)]
  (typed_at, is_on_p2) = each((2, true), (5, true), (2, false))
  tab = open_planner()
  tab.focus("Pole P{typed_at}")
  tab.type(lead_input, "40")
  make(tab, gesture, if is_on_p2 { p2 } else { (800.0, 300.0) }, across_the_lane)
  expect column(tab, "staking", 10).map(text => text.ends_with("Lead set to 40 ft."))
    == List.filled_by(7, index => index == typed_at)
  is_moved = is_on_p2 and gesture is (:mouse_drag | :finger_drag)
  expect position(tab, 2) == if is_moved { "570 715" } else { "556 664" }
  if is_on_p2 {
    expect tab.value(lead_input) == if typed_at == 2 { "40" } else { "" }
  }
}

test "removing all the new poles leaves the tap its lead" {
  tab = open_planner()
  set_lead(tab, "Tap", "40")
  tab.click("More")
  tab.click("Remove all new poles")
  expect column(tab, "staking", 10) == ["Existing pole. Lead set to 40 ft."]
}

// The anchor's mark reaches 3.6 ft beyond the lead, and the pull's arrow 16 ft beyond the pole.
test "the view from the side has room for a long guy" {
  tab = open_planner()
  for feet in [47, 53, 60] {
    set_lead(tab, "Tap", "{feet}")
    view_box = tab.attribute(css("svg.side"), "viewBox") else panic("it has a viewBox")
    edges = view_box.words().list().filter_map(word => word.to_float())
    expect edges[0] < -F64(feet) - 3.6 and edges[0] + edges[2] > 16.0
  }
}
