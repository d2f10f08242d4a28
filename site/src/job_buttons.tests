// Opening and saving a job in the page. The tests in job_file/ have the rules for the file itself.
import test_tabs { BrowserTab, css, open_tab, wait }
import ./job_file/files {
  Drawn, ames, box, cedar_pole, cedar_road, collection, divided_ames, geojson, route, to_the_farm,
  with_crs, work_with_shared_limits,
}
import ./page_helpers {
  across_the_lane, add_poles, column, download, drag, enter, field, open_cedar_road, open_job,
  open_planner, open_site, p2, position, row, saved_job, three_lists, warnings,
}

with test_tabs

const cedar = geojson(cedar_road())
const refused = cedar.replace(`"7-00"`, `"7-00","refused":true`)
const unreached = "Reyes farm isn't reached. Put a pole in its ring, within 45 ft of the meter."
const ready = "No warnings. Ready to stake."

fn lay_out_cedar_road(text: Str = cedar) -> BrowserTab {
  tab = open_site("Cedar Road", text)
  add_poles(tab, to_the_farm)
  tab
}

fn sites(tab: BrowserTab) -> List<Text> { tab.texts(css(".top-bar option")) }

test "a site is named for its file" {
  expect ["Elm Rd. 2.geojson", "Elm", " Elm .json", ".geojson"].map(name => site_name(name))
    == ["Elm Rd. 2", "Elm", "Elm", ".geojson"]
}

test "an opened site has just its tap, however its file is drawn" {
  var features = cedar_road().map(it => it.text())
  features[4] = features[4]
    .replace(`Polygon","coordinates":`, `MultiPolygon","coordinates":[`)
    .replace("]]]", "]]]]")
  turned = cedar_road().map(it => Drawn { ..it, points: it.points.reversed() })
  with_heights = cedar.replace("0]", "0,812.5]").replace(".2]", ".2,812.5]")
  tab = open_site("Cedar Road", each(cedar, collection(features), with_heights, geojson(turned)))
  expect tab.value("Site") == "Cedar Road" and warnings(tab) == [unreached]
  expect tab.count(css("#plan-edge rect[width=\"2000\"][height=\"1000\"]")) == 1
  expect column(tab, "staking", 1) == ["Tap"]
  expect row(tab, "staking", 1)[2..5] == ["2150700", "640110", "Pine County"]
  expect column(tab, "permissions", 2) == ["R-1"] and column(tab, "permissions", 3) == ["3.7"]
}

test "a line on an opened site is listed in the file's coordinates" {
  tab = lay_out_cedar_road()
  expect tab.is_visible(ready) and column(tab, "materials", 2)[5..7] == ["6", "273 ft"]
  expect column(tab, "permissions", 2) == ["7-01", "R-1", "703"]
  expect row(tab, "permissions", 1)[2..4] == ["12.4", "Anchor for P1"]
  expect three_lists(tab)[1].contains(`"O'Neil, ""Bud""",Parcel 7-01,12.4,Anchor for P1,no`)
  guys = column(tab, "staking", 9)
  expect guys[0] == "29 ft at 252° (2150672 east, 640101 north), on Pine County land"
  expect guys[4] == "25 ft at 090° (2151285 east, 640400 north), on Reyes land"

  open_job(tab, "Narrow.geojson", cedar.replace(`"width":13`, `"width":12`))
  add_poles(tab, to_the_farm)
  expect row(tab, "staking", 5)[8] == "30 ft at 090° (2151290 east, 640400 north), on Reyes land"
}

test "a refusal in the file moves a guy, and can be taken back" {
  tab = lay_out_cedar_road(text: refused)
  expect row(tab, "staking", 1)[8]
    == "20 ft at 252° (2150681 east, 640104 north), on Pine County land"
  tab.click("Allow Amundsen 7-00 again")
  tab.reload()
  expect row(tab, "staking", 1)[8].starts_with("29 ft at 252° (2150672 east")
}

// Saves the job, and opens it in a browser that has never seen the page.
fn pass_on(tab: BrowserTab) -> BrowserTab {
  file = download(tab, "Save job")
  office = open_tab("/", browser: "office")
  open_job(office, file.name, file.text())
  office
}

test "a saved job opens elsewhere with its line, its refusals and its limits" {
  tab = lay_out_cedar_road(text: refused)
  enter(tab, "Longest span", "300")
  office = pass_on(tab)
  expect office.value("Site") == "Cedar Road" and three_lists(office) == three_lists(tab)
  expect office.value(field("Longest span")) == "300"
  expect office.texts(css(".refusals button")) == ["Amundsen 7-00"]
  office.click("Undo")
  expect office.value(field("Longest span")) == "250" and sites(office).size == 2
}

test "a made-up site's example can be saved, and the menu tells the two apart" {
  title = each("Quarry Lane", "Mill Creek")
  tab = open_planner()
  tab.type("Site", title)
  office = pass_on(tab)
  expect sites(office) == ["Quarry Lane", "Mill Creek", "{title} (opened)"]
  expect office.value("Site") == "{title} (opened)" and three_lists(office) == three_lists(tab)
}

test "a file with a made-up site's name keeps that name for its downloads, and is a site apart" {
  tab = open_site("Quarry Lane", geojson(ames() + route([(500.0, 300.0)])))
  expect tab.value("Site") == "Quarry Lane (opened)"
  _ = three_lists(tab)
  _ = saved_job(tab)
  expect tab.downloads().map(file => file.name) == [
    "Quarry Lane staking.csv",
    "Quarry Lane permissions.csv",
    "Quarry Lane materials.csv",
    "Quarry Lane.geojson",
  ]

  enter(tab, "Longest span", "300")
  tab.type("Site", "Quarry Lane")
  expect tab.value(field("Longest span")) == "250"
  tab.type("Site", "Quarry Lane (opened)")
  expect tab.value(field("Longest span")) == "300"
}

test "a file that's rejected changes nothing, and its message stays until it's dismissed" {
  set_time_limit(120s)
  tab = lay_out_cedar_road()
  tab.click("Undo")
  (saved, staked) = (tab.stored(:local, "project"), tab.texts(css("#staking td")))
  shrunk =
    cedar_road().map(it => Drawn { ..it, points: it.points.map(p => (p.0 / 1e5, p.1 / 1e5)) })
  hole = "],[[2150500,640700],[2150600,640700],[2150500,640800],[2150500,640700]]]"
  for (text, expected) in [
    ("Cedar Road", "It isn't JSON."),
    (cedar.replace(`"driveway"`, `"drive"`), "Feature 8, the Reyes driveway, has an unknown kind"),
    (
      cedar.replace("[2150400,640600]]]", "[2150400,640600]{hole}"),
      "Feature 4, parcel 7-02, has a hole.",
    ),
    (
      geojson(cedar_road() + [cedar_pole("P1", "Tap", 710.0, 110.0)]),
      "Feature 13, P1, is less than 50 ft",
    ),
    (geojson(shrunk), "coordinates must be feet, not degrees."),
  ] {
    open_job(tab, "Cedar Road.geojson", text)
    wait(1m)
    [message] = tab.texts(css(".toast")) else panic("there's one message")
    expect message.starts_with("Cedar Road.geojson wasn't opened. ") and message.contains(expected)
    tab.click("Dismiss")
    wait(1s)
    expect tab.stored(:local, "project") == saved and tab.texts(css("#staking td")) == staked
  }

  tab.click("Redo")
  expect tab.is_visible(ready) and tab.is_disabled("Redo")
}

test "a parcel number is used twice, even if it's a number once and a text once" {
  (west, east) = (box(0.0, 0.0, 500.0, 1000.0), box(500.0, 0.0, 1000.0, 1000.0))
  tab = open_site("Ames", geojson(divided_ames(west, east, `"number":"1","owner":"Ames"`)))
  reason = "Feature 2, parcel 1, has the same number as an earlier parcel."
  expect tab.is_visible("Ames.geojson wasn't opened. {reason}")
  expect sites(tab).size == 2 and tab.is_disabled("Undo") and tab.stored(:local, "project") is none
}

test "a file in meters is rejected with its code, and changes nothing" {
  (name, code) = each(
    ("urn:ogc:def:crs:EPSG::26915", 26915),
    ("EPSG:3857", 3857),
    ("EPSG:6344", 6344),
    ("EPSG:32660", 32660),
  )
  tab = open_site("Ames", with_crs(geojson(ames()), name))
  reason = "Its “crs” is EPSG:{code}. Its coordinates must be feet, not meters."
  expect tab.is_visible("Ames.geojson wasn't opened. {reason}")
  expect sites(tab).size == 2 and tab.is_disabled("Undo") and tab.stored(:local, "project") is none
}

test "a file in any other coordinate system opens, and is saved with it" {
  name = each("EPSG:2272", "EPSG:26924")
  tab = open_site("Ames", with_crs(geojson(ames()), name))
  expect tab.value("Site") == "Ames" and saved_job(tab).contains("\"name\":\"{name}\"")
}

test "a site in meters that's already in the browser still loads, with the rest of the work" {
  tab = open_planner()
  tab.store(:local, "project", work_with_shared_limits(with_crs(geojson(ames()), "EPSG:26915")))
  tab.reload()
  expect tab.value("Site") == "Ames" and position(tab, 1) == "500 700"
  tab.type("Site", "Quarry Lane")
  tab.reload()
  expect sites(tab).size == 3 and tab.count(css(".pole")) == 1 and tab.count(css(".toast")) == 0
}

test "a file that isn't text is rejected" {
  tab = open_planner()
  tab.add_file("Cedar Road.zip", "application/zip", [0x50, 0x4b, 0xff, 0xfe])
  tab.type(css("input[type=file]"), "Cedar Road.zip")
  expect tab.is_visible("Cedar Road.zip wasn't opened. It couldn't be read as UTF-8 text.")
  expect tab.is_disabled("Undo")
}

test "a file that's too large to be read safely is rejected" {
  set_time_limit(120s)
  tab = open_site("Cedar Road", cedar.pad_end(50_000_001))
  expect tab.has_text(css(".toast"), "It's over 50 MB.") and tab.is_disabled("Undo")
}

test "an opened site outlasts a reload, and Undo covers opening it again and removing it" {
  tab = open_planner()
  drag(tab, p2, across_the_lane)
  open_job(tab, "Cedar Road.geojson", cedar)
  add_poles(tab, to_the_farm)
  tab.reload()
  expect tab.value("Site") == "Cedar Road" and tab.is_visible(ready)
  tab.type("Site", "Quarry Lane")
  expect position(tab, 2) == "570 715"
  tab.type("Site", "Cedar Road")

  open_job(tab, "Cedar Road.geojson", cedar)
  expect sites(tab) == ["Quarry Lane", "Mill Creek", "Cedar Road"] and tab.count(css(".pole")) == 1
  tab.click("Undo")
  expect tab.count(css(".pole")) == 5
  tab.click("More")
  tab.click("Remove this site")
  expect sites(tab) == ["Quarry Lane", "Mill Creek"]
  tab.click("Undo")
  expect tab.value("Site") == "Cedar Road" and tab.is_visible(ready)
}

test "two tabs each see the sites that the other opens and removes" {
  tab = open_cedar_road([])
  other = open_tab("/")
  open_job(other, "Elm Road.geojson", refused)
  expect sites(tab)[2..] == ["Cedar Road", "Elm Road"] and tab.value("Site") == "Elm Road"
  tab.focus("Pole Tap")
  other.click("More")
  other.click("Remove this site")
  expect sites(tab)[2..] == ["Cedar Road"] and position(tab, 2) == "556 664"
}
