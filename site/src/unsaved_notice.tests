import test_tabs { BrowserTab, css, wait }
import ./job_file/job_file { read_job }
import ./page_helpers { enter, open_planner, position, saved_job }

with test_tabs

const not_saved = "Not saved on this device. Use Save job to keep this work."

fn longest_span(tab: BrowserTab) -> Text { tab.value(css("input[aria-label=\"Longest span\"]")) }

fn dismiss_all(tab: BrowserTab) {
  while tab.is_visible("Dismiss") {
    tab.click("Dismiss")
    wait(1s)
  }
}

test "with the storage full, the page says that the work isn't saved until it is" {
  tab = open_planner()
  tab.set_storage_full(true)
  expect not tab.is_visible(not_saved)
  enter(tab, "Longest span", "300")
  expect tab.is_visible(not_saved)

  dismiss_all(tab)
  tab.type("Site", "Mill Creek")
  tab.press_in("Pole P2", "shift+up")
  wait(1m)
  expect tab.is_visible(not_saved)
  expect read_job(saved_job(tab)).line.poles[2].at.y == 480 and tab.is_visible(not_saved)

  tab.set_storage_full(false)
  tab.press_in("Pole P1", "up")
  expect not tab.is_visible(not_saved)
  tab.reload()
  expect position(tab, 1) == "612 319" and position(tab, 2) == "570 480"
  tab.type("Site", "Quarry Lane")
  expect longest_span(tab) == "300"
}
