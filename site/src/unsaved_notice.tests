import test_tabs { BrowserTab, css, open_tab, wait }
import ./job_file/files { ames, geojson }
import ./job_file/job_file { read_job }
import ./page_helpers {
  across_the_lane, drag, enter, field, open_job, open_planner, p2, plan, position, saved_job,
}

with test_tabs

const not_saved = "Not saved on this device. Use Save job to keep this work."

fn longest_span(tab: BrowserTab) -> Text { tab.value(field("Longest span")) }

fn dismiss_all(tab: BrowserTab) {
  while tab.is_visible("Dismiss") {
    tab.click("Dismiss")
    wait(1s)
  }
}

test "with the storage full, the page says that the work isn't saved until it is" {
  tab = open_planner()
  tab.set_storage_full(true)
  expect not tab.is_visible(not_saved)
  enter(tab, "Longest span", "300")
  expect tab.is_visible(not_saved)

  dismiss_all(tab)
  tab.type("Site", "Mill Creek")
  tab.press_in("Pole P2", "shift+up")
  wait(1m)
  expect tab.is_visible(not_saved)
  expect read_job(saved_job(tab)).line.poles[2].at.y == 480 and tab.is_visible(not_saved)

  tab.set_storage_full(false)
  tab.press_in("Pole P1", "up")
  expect not tab.is_visible(not_saved)
  tab.reload()
  expect position(tab, 1) == "612 319" and position(tab, 2) == "570 480"
  tab.type("Site", "Quarry Lane")
  expect longest_span(tab) == "300"
}

const kinds_of_change = 12

fn make_change(tab: BrowserTab, kind: Int) {
  match kind {
    0 => drag(tab, p2, across_the_lane)
    1 => tab.press_in("Pole P3", "up")
    2 => enter(tab, "Guy lead", "40")
    3 => tab.click("Split span P2–P3")
    4 => tab.click("Hollis has refused parcel 14-05")
    5 => enter(tab, "Guy rating", "2000")
    6 => tab.press_in("Pole P1", "delete")
    7 => tab.click("Undo")
    8 => tab.click("Redo")
    9 => tab.type("Site", "Mill Creek")
    10 => open_job(tab, "Ames.geojson", geojson(ames()))
    else => {
      tab.click("More")
      tab.click("Remove this site")
    }
  }
}

fn work_in(tab: BrowserTab) -> (Text, List<Text>) {
  (tab.value("Site"), tab.texts(css(".top-bar option, .sheet td")))
}

// The other tab shows what a reload would. Between them, the three runs have each change fail after
// one that was saved, fail after one that failed, and be saved after one that failed.
test "after any change, either it's been saved or the page says that it hasn't, and never both" {
  set_time_limit(120s)
  offset = each(0..3)
  tab = open_planner()
  other = open_tab("/")
  for kind in 0..kinds_of_change {
    tab.set_storage_full((kind + offset) % 3 > 0)
    make_change(tab, kind)
    dismiss_all(tab)
    expect tab.is_visible(not_saved) == (work_in(tab) != work_in(other))
  }
}

const notice = css(".unsaved")

fn is_in_sight(tab: BrowserTab) -> Bool { 0.0 <= tab.bounding_box(notice).y <= 200.0 }

test "the notice stays in sight, covers no control and doesn't print" {
  (width, height) = each((360, 740), (1280, 720))
  tab = open_planner()
  tab.resize(width, height)
  tab.set_storage_full(true)
  tab.type("Site", "Mill Creek")
  controls = tab.bounding_boxes(css(":is(a, button, input, select, #plan)"))
  expect is_in_sight(tab) and not controls.any(it => it.overlaps(tab.bounding_box(notice)))
  expect tab.count(css(".unsaved button")) == 0 and not tab.overflows_horizontally(css("html"))

  // Each of these is reached from further down the page.
  for list in ["Materials", "Permissions", "Staking list"] {
    button = "Download {list} as CSV"
    tab.focus(button)
    expect is_in_sight(tab) and not tab.bounding_box(button).overlaps(tab.bounding_box(notice))
  }

  tab.click(css(".totals a[href=\"#staking\"]"))
  wait(1s)
  expect is_in_sight(tab)
  expect not tab.bounding_box(css("#staking header")).overlaps(tab.bounding_box(notice))
  tab.set_printing(true)
  expect not tab.is_visible(not_saved)
}

// The press puts the typed limit to use, and so is what fails to save.
test "the notice doesn't slide the map from under a press on it" {
  tab = open_planner()
  tab.set_storage_full(true)
  tab.type(field("Longest span"), "300")
  before = tab.bounding_box(plan)
  (x, y) = each(p2, (800.0, 300.0))
  tab.point_at(plan, x, y)
  tab.pointer_down()
  expect longest_span(tab) == "300" and tab.bounding_box(plan) == before
  tab.pointer_up()
  expect position(tab, 2) == "556 664" and tab.is_visible(not_saved)
}

test "another tab's save doesn't end the notice, or take away the work that it's about" {
  tab = open_planner()
  other = open_tab("/")
  tab.set_storage_full(true)
  enter(tab, "Longest span", "300")
  tab.set_storage_full(false)
  other.type("Site", "Mill Creek")
  expect tab.is_visible(not_saved) and longest_span(tab) == "300"
  tab.press_in("Pole P1", "up")
  expect not tab.is_visible(not_saved) and work_in(other) == work_in(tab)
}
