// Each site has limits of its own.
import json
import test_tabs { BrowserTab, css }
import ./job_file/files { ames, geojson, route, with_member, work_with_shared_limits }
import ./limits { Limits }
import ./page_helpers { enter, field, open_job, open_planner, open_site, row, saved_job }

with test_tabs

const county_file = geojson(ames() + route([(500.0, 300.0)]))
const circuit = css(".limits select")

fn phase_wire(tab: BrowserTab) -> Text { row(tab, "materials", 2)[1] }

fn open_three_phase_ames() -> BrowserTab {
  tab = open_site("Ames", county_file)
  tab.type(circuit, "3 phases, 4 wires")
  enter(tab, "Guy rating", "12000")
  tab
}

// Goes to each of these sites in turn.
fn longest_spans(tab: BrowserTab, titles: [Str]) -> List<Text> {
  var figures = List<Text>()
  for title in titles {
    tab.type("Site", title)
    figures.push(tab.value(field("Longest span")))
  }

  figures
}

test "opening a single-phase job leaves a three-phase one as it was" {
  tab = open_three_phase_ames()
  expect phase_wire(tab) == "630 ft"
  open_job(tab, "Bell.geojson", with_member(county_file, "limits", json.encode(Limits {})))
  for _ in 0..2 {
    expect phase_wire(tab) == "210 ft"
    tab.type("Site", "Ames")
    expect phase_wire(tab) == "630 ft"
    expect json.parse(saved_job(tab)).at("limits").decode<Limits>()
      == Limits { circuit: :three_phase, guy_rating: 12_000 }
    tab.type("Site", "Quarry Lane")
    expect tab.value(circuit) == "single_phase"
    tab.reload()
    tab.type("Site", "Bell")
  }
}

test "a file with no limits takes those on screen, and from then on has its own" {
  tab = open_three_phase_ames()
  open_job(tab, "Cole.geojson", county_file)
  expect phase_wire(tab) == "630 ft"
  tab.type(circuit, "2 phases, 3 wires")
  expect phase_wire(tab) == "420 ft"
  tab.type("Site", "Ames")
  expect phase_wire(tab) == "630 ft"

  // Going to another site is a step of Undo too.
  tab.click("Undo")
  tab.click("Undo")
  expect tab.value("Site") == "Cole" and phase_wire(tab) == "630 ft"
}

test "a site that's opened again takes the limits on screen, and one Undo gives it back its own" {
  tab = open_site("Ames", county_file)
  tab.type(circuit, "3 phases, 4 wires")
  tab.type("Site", "Mill Creek")
  open_job(tab, "Ames.geojson", county_file)
  expect tab.value("Site") == "Ames" and tab.value(circuit) == "single_phase"
  expect phase_wire(tab) == "210 ft"
  tab.click("Undo")
  expect tab.value("Site") == "Mill Creek"
  tab.type("Site", "Ames")
  expect phase_wire(tab) == "630 ft"
}

test "work that had one set of limits has them on every site, until one is changed" {
  titles = ["Ames", "Quarry Lane", "Mill Creek"]
  changed = each(0..3)
  tab = open_planner()
  tab.store(:local, "project", work_with_shared_limits(geojson(ames())))
  tab.reload()
  expect longest_spans(tab, titles) == ["300", "300", "300"]
  tab.type("Site", titles[changed])
  enter(tab, "Longest span", "250")
  tab.reload()
  expect longest_spans(tab, titles)
    == List<Text>.filled_by(3, i => if i == changed { "250" } else { "300" })
}

test "clearing the line and going back to the example leave the limits" {
  tab = open_planner()
  enter(tab, "Longest span", "300")
  for (command, poles) in [("Remove all new poles", 1), ("Go back to the example", 7)] {
    tab.click("More")
    tab.click(command)
    expect tab.count(css(".pole")) == poles
    expect longest_spans(tab, ["Mill Creek", "Quarry Lane"]) == ["250", "300"]
  }
}

test "a limit that's typed but not entered stays with its site" {
  tab = open_planner()
  tab.type(field("Longest span"), "300")
  expect longest_spans(tab, ["Mill Creek", "Quarry Lane"]) == ["250", "300"]
}
