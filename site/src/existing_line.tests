// How far the new spans keep from the existing line.
import test_tabs { BrowserTab, css }
import ./job_file/files { ames, geojson, route }
import ./page_helpers { has_dot, open_job, open_planner, row, warnings }

with test_tabs

fn open_ames(tab: BrowserTab, poles: [(F64, F64)], line_ends: F64 = 400.0) {
  open_job(tab, "Ames.geojson", geojson(ames(line_ends: line_ends) + route(poles)))
  expect tab.count(css(".pole")) == poles.size + 1
}

fn clash(span: Str) -> Text { "Span {span} runs into other wires." }

test "a span that passes within five feet of the existing line's end gets a warning" {
  tab = open_planner()
  for north in [400.0, 405.0] {
    open_ames(tab, [(400.0, north), (200.0, north)])
    expect warnings(tab) == [clash("P1–P2")]
  }

  open_ames(tab, [(400.0, 406.0), (200.0, 406.0)])
  expect tab.is_visible("No warnings. Ready to stake.")
}

test "neither a green dot nor the nearest clear spot puts a span through that end" {
  tab = open_planner()
  open_ames(tab, [(400.0, 400.0), (200.0, 380.0)])
  tab.focus("Pole P2")
  expect has_dot(tab, 200, 420) and not has_dot(tab, 200, 400)

  // A span to (200, 410) would miss the end by 4.99 ft, and this one misses it by 5.26.
  tab.click("Move to the nearest clear spot")
  expect row(tab, "staking", 3)[2..4] == ["210", "410"] and warnings(tab) == []
}

test "both spans of a pole that's beside the existing line get a warning" {
  tab = open_planner()
  open_ames(tab, [(305.0, 100.0), (500.0, 100.0)])
  expect warnings(tab).filter(it => it.starts_with("Span")) == [clash("Tap–P1"), clash("P1–P2")]
}

test "a tap's span that runs along the existing line for 50 ft or more gets a warning" {
  tab = open_planner()
  for (east, line_ends, is_warned) in [
    (300.0, 400.0, true),
    (310.0, 400.0, true),
    (311.0, 400.0, false),
    (300.0, 300.0, false),
    (300.0, 349.0, false),
    (300.0, 350.0, true),
  ] {
    open_ames(tab, [(east, 500.0)], line_ends: line_ends)
    expect warnings(tab) == if is_warned { [clash("Tap–P1")].list() } else { [] }
  }
}
