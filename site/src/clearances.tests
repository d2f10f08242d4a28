// What a guy has to keep away from, as it's shown on Quarry Lane.
import test_tabs { BrowserTab, css }
import ./geometry { East, South }
import ./helpers { quarry_line }
import ./page_helpers { column, drag, has_dot, open_project, position, row, warnings }
import ./project { Job, Project }

with test_tabs

const unreached = "Hollis farm isn't reached. Put a pole in its ring, within 45 ft of the meter."

// P4 ends a branch, and its guy points at span P1–P2.
const hook: List<(East, South, Size)> = [(260, 420, 0), (260, 640, 1), (420, 600, 1), (296, 600, 3)]

// P3 and P5 end two branches, and their guys point at each other.
const facing: List<(East, South, Size)> = [
  (250, 430, 0), (250, 600, 1), (300, 600, 2), (420, 600, 1), (365, 600, 4),
]

fn open_quarry_line(poles: [(East, South, Size)]) -> BrowserTab {
  open_project(Project().with_line(quarry_line(poles)))
}

fn anchors(tab: BrowserTab) -> List<Text> { column(tab, "staking", 9) }

test "a guy can't slant under the existing line, unless it's the tap's" {
  tab = open_quarry_line([(148, 450, 0), (348, 450, 1)])
  expect warnings(tab)
    == [unreached, "P1 needs a guy for 2,511 lb, but the existing line is in the way."]
  expect anchors(tab)[..2] == ["30 ft at 182° (141 east, 198 north), on State Highways land", ""]
  expect not column(tab, "permissions", 1).has("Dunmore")
}

test "a guy is shortened to keep more than five feet from another pole's span" {
  tab = open_quarry_line(hook)
  expect anchors(tab)[4] == "30 ft at 270° (266 east, 600 north), on Okafor land"
  expect warnings(tab) == [unreached]
  tab.press_in("Pole P4", "left")
  expect anchors(tab)[4] == "25 ft at 270° (270 east, 600 north), on Okafor land"
  expect warnings(tab) == [unreached]
  expect tab.is_visible("The usual 30 ft guy won't do: span P1–P2 is in the way.")
}

test "a spot has no green dot if the span would take away the guy of a pole that's no neighbor" {
  tab = open_quarry_line(hook)
  tab.focus("Pole P2")
  expect has_dot(tab, 260, 660) and not has_dot(tab, 290, 660)
  drag(tab, (260.0, 260.0), (290.0, 240.0))
  expect position(tab, 2) == "290 240"
  expect warnings(tab).has("P4 needs a guy for 1,800 lb, but span P1–P2 is in the way.")
  expect tab.texts(css(".last-move li")).has("P4 1,800 → 1,800 lb, now can't be guyed")
}

test "a move is said to shift another pole's anchor, though that stays on the same land" {
  tab = open_quarry_line(hook)
  drag(tab, (260.0, 260.0), (270.0, 240.0))
  expect tab.texts(css(".last-move li")).last()
    == "P4 1,800 → 1,800 lb, now guyed 20 ft at 270° (276 east, 600 north), on Okafor land"
}

test "two poles' guys that come within five feet both stay, and each pole gets a warning" {
  tab = open_quarry_line(facing)
  clashes: List<Text> = ["P3's guy runs into P5's.", "P5's guy runs into P3's."]
  expect warnings(tab)[1..] == clashes and tab.texts(css("#staking .danger")) == clashes
  expect tab.texts(css(".pole.is-faulty .name")) == ["P3", "P5"]
  expect tab.count(css(".span.is-faulty")) == 0
  expect anchors(tab)[3] == "30 ft at 090° (330 east, 600 north), on Okafor land"
  expect anchors(tab)[5] == "30 ft at 270° (335 east, 600 north), on Okafor land"
  counted = row(tab, "materials", 6)[..2].join(" ")
  expect counted == "Anchors {tab.count(css(".guy"))}"

  tab.press_in("Pole P5", "right")
  expect warnings(tab) == [unreached] and row(tab, "materials", 6)[..2].join(" ") == counted
}

test "a line whose guys meet isn't ready to stake, until one of the poles is moved clear" {
  on_to_hollis: List<(East, South, Size)> = [
    (650, 620, 4), (880, 620, 6), (1100, 660, 7), (1200, 715, 8),
  ]
  tab = open_quarry_line(facing + on_to_hollis)
  expect tab.texts(css(".warnings h2")) == ["2 warnings"]
  tab.click("Show P3")
  tab.click("Move to the nearest clear spot")
  expect tab.is_visible("No warnings. Ready to stake.")
}

fn has_anchor(tab: BrowserTab, east: Int, north: Int) -> Bool {
  tab.count(css(".anchor[transform^=\"translate({east} {900 - north})\"]")) == 1
}

// Lindqvist's parcel 14-04 begins at 596.8 east here.
test "an anchor keeps more than three feet from refused land, and not from other land" {
  set_time_limit(120s)
  (east, is_refused, anchor) =
    each((566, true, 591), (564, true, 589), (563, true, 593), (566, false, 596))
  line = quarry_line([(260, 420, 0), (400, 450, 1), (East(east), 450, 2)])
  tab = open_project(Project()
    .with_job(Job { line, refusals: if is_refused { ["14-04"] } else { [] } }))

  expect has_anchor(tab, anchor, 450)
  expect not column(tab, "permissions", 2).has("14-04")
  tab.focus("Pole P3")
  expect tab.is_visible("The usual 30 ft guy won't do: Lindqvist has refused permission.")
    == (anchor < 593)
}

test "the download has the warnings for guys that meet" {
  tab = open_quarry_line(facing)
  tab.click("Download Staking list as CSV")
  rows = tab.downloads()[0].text().lines()
  expect rows[4].contains("P3's guy runs into P5's.")
    and rows[6].contains("P5's guy runs into P3's.")
}
