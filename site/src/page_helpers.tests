import json
import test_tabs { BrowserTab, TestFile, css, open_blank_tab }
import ./job_file/files { cedar_road, geojson, in_pine_county, route }
import ./project { Project }

pub const plan = css("#plan")

// Where the map draws the example's P2, which can't be guyed there, and a spot where it can.
pub const p2 = (556.0, 664.0)
pub const across_the_lane = (570.0, 715.0)

// The window is large enough for a pixel of the map to be under a foot.
pub fn open_planner() -> BrowserTab {
  tab = open_blank_tab()
  tab.resize(1900, 1300)
  tab.visit("/")
  tab
}

// Gives the page this project, as another tab would.
pub fn store_project(tab: BrowserTab, project: Project) {
  tab.store(:local, "project", json.encode(project.saved()))
}

pub fn open_project(project: Project) -> BrowserTab {
  tab = open_planner()
  store_project(tab, project)
  tab
}

pub fn pick_up(tab: BrowserTab, from: (F64, F64), to: (F64, F64)) {
  tab.point_at(plan, from.0, from.1)
  tab.pointer_down()
  tab.point_at(plan, to.0, to.1)
}

pub fn drag(tab: BrowserTab, from: (F64, F64), to: (F64, F64)) {
  pick_up(tab, from, to)
  tab.pointer_up()
}

pub fn click_at(tab: BrowserTab, x: F64, y: F64) {
  tab.point_at(plan, x, y)
  tab.pointer_down()
  tab.pointer_up()
}

pub type Gesture = click | mouse_drag | finger_tap | finger_drag

// Only the drags go on to `to`.
pub fn make(tab: BrowserTab, gesture: Gesture, from: (F64, F64), to: (F64, F64)) {
  match gesture {
    :click => click_at(tab, from.0, from.1)
    :mouse_drag => drag(tab, from, to)
    :finger_tap | :finger_drag => {
      tab.finger_down(plan, from.0, from.1)
      if gesture == :finger_drag { tab.finger_move(plan, to.0, to.1) }
      tab.finger_up()
    }
  }
}

// Where the map draws a pole, as in "556 664".
pub fn position(tab: BrowserTab, pole: Int) -> Text {
  transform = tab.attribute(css("#pole-{pole}"), "transform") else panic("a pole has a transform")
  transform.cut(')').0.replace("translate(", "")
}

fn plan_height(tab: BrowserTab) -> Int {
  tab.attribute(css("#plan-edge rect"), "height")?.to_int() else panic("a plan has a height")
}

// The points are feet east and north of the plan's southwest corner.
pub fn add_poles(tab: BrowserTab, points: [(F64, F64)]) {
  height = F64(plan_height(tab))
  tab.click("Add poles")
  for (east, north) in points { click_at(tab, east, height - north) }
  tab.click("Move poles")
}

// Whether there's a green dot this many feet east and north of the plan's southwest corner.
pub fn has_dot(tab: BrowserTab, east: Int, north: Int) -> Bool {
  dots = tab.attribute(css(".clear-ground"), "d") else panic("the dots are one path")
  dots.contains("M {east} {plan_height(tab) - north} h 0")
}

// The cells of a table's row, counting from 1.
pub fn row(tab: BrowserTab, section: Str, number: Int) -> List<Text> {
  tab.texts(css("#{section} tbody tr:nth-child({number}) > *"))
}

pub fn column(tab: BrowserTab, section: Str, number: Int) -> List<Text> {
  tab.texts(css("#{section} tbody tr > :nth-child({number})"))
}

pub fn field(label: Str) -> Text { css("input[aria-label=\"{label}\"]") }

pub fn enter(tab: BrowserTab, label: Str, text: Str) {
  tab.type(field(label), text)
  tab.press("enter")
}

pub fn open_job(tab: BrowserTab, file_name: Str, text: Str) {
  tab.add_file(file_name, "application/geo+json", text.bytes)
  tab.type(css("input[type=file]"), file_name)
}

// Opens the page, and then this file under the site's name.
pub fn open_site(name: Str, text: Str) -> BrowserTab {
  tab = open_planner()
  open_job(tab, "{name}.geojson", text)
  tab
}

// The poles are in feet east and north of the southwest corner, and each feeds the next.
pub fn open_cedar_road(poles: [(F64, F64)]) -> BrowserTab {
  open_site("Cedar Road", geojson(cedar_road() + route(poles).map(it => in_pine_county(it))))
}

pub fn warnings(tab: BrowserTab) -> List<Text> { tab.texts(css(".warnings li span")) }

// Clicks a button, and returns the file that it downloads.
pub fn download(tab: BrowserTab, button: Str) -> TestFile {
  tab.click(button)
  tab.downloads().last() else panic("nothing was downloaded")
}

pub fn saved_job(tab: BrowserTab) -> Text { download(tab, "Save job").text() }

// Downloads the staking list, the permissions and the materials.
pub fn three_lists(tab: BrowserTab) -> List<Text> {
  ["Staking list", "Permissions", "Materials"].map(title => {
    download(tab, "Download {title} as CSV").text()
  })
}

// Downloads one list, and returns its lines without their quotes.
pub fn csv_lines(tab: BrowserTab, title: Str) -> List<Text> {
  file = download(tab, "Download {title} as CSV")
  file.text().replace("\u{feff}", "").replace("\"", "").lines().map(line => "{line}")
}
