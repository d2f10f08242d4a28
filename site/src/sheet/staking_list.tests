// These read the downloads as the crew and the office would, and compare that with the survey.
import csv
import ../geometry { Point }
import ../helpers { line_through, square_site }
import ../samples { Sample, sample }
import ../site { Parcel }
import ./permission_list { requests }
import ./spreadsheets { permissions_csv, staking_csv }

// Each row's cells, by their headings.
fn read_back(file: Str) -> List<Map<Text, Text>> {
  rows = csv.rows(file.replace("\u{feff}", ""), ',') catch _ { panic("a download is valid CSV") }
  rows[1..].map(cells => {
    expect cells.size == rows[0].size
    var row = Map<Text, Text>()
    for i, heading in rows[0] { row[heading] = cells[i] }
    row
  })
}

fn staking_rows(it: Sample) -> List<Map<Text, Text>> {
  read_back(staking_csv(stakes(it.survey, it.line, it.site, it.limits)))
}

fn cell(row: Map<Text, Text>, heading: Str) -> Text { row.get(heading) else panic("no {heading}") }

fn number(text: Str) -> Int { text.to_int() else panic("{text} isn't a number") }

// How far from `goal` someone ends up, who walks from `start` on a compass bearing.
fn miss(start: Point, feet: Int, bearing: Str, goal: Point) -> F64 {
  angle = F64(number(bearing.cut_text("°").0)).to_radians()
  (F64(start.x - goal.x) + F64(feet) * angle.sin()).hypot(
    F64(start.y - goal.y) - F64(feet) * angle.cos()
  )
}

fn owners(site: Site, point: Point) -> Text {
  var names = List<Text>()
  for parcel in site.parcels {
    if parcel.region.has(point) { names.push(parcel.owner) }
  }

  names.join(" / ")
}

test "a crew that follows the download finds every pole" (seed: u64) {
  it = sample(seed)
  rows = staking_rows(it)
  expect rows.size == it.line.poles.size
  for index, pole in it.line.poles {
    row = rows[index]
    expect cell(row, "Pole") == pole_name(index) and cell(row, "Land") == owners(it.site, pole.at)
    expect (number(cell(row, "East ft")), 900 - number(cell(row, "North ft")))
      == (Int(pole.at.x), Int(pole.at.y))
    expect number(cell(row, "Pull lb")) == it.survey.stations[index].pull.pounds()
    if index == 0 { continue }

    // A span is rounded up by less than a foot, and half a degree is a foot in 114.
    (feet, route) = (number(cell(row, "Span ft")), cell(row, "Bearing"))
    expect route.ends_with("° from {pole_name(pole.feeder)}")
    expect miss(it.line.poles[pole.feeder].at, feet, route, pole.at) < 1.0 + F64(feet) / 114.0
  }
}

// A foot is well inside the three that an anchor keeps from a road.
test "a crew that follows the download sets every anchor within a foot of its place" (seed: u64) {
  it = sample(seed)
  for index, row in staking_rows(it) {
    guys = it.survey.stations[index].bracing.guys()
    listed = cell(row, "Anchors").split(';').list().filter(text => not text.is_empty())
    expect listed.size == guys.size
    for i, guy in guys {
      [feet, "ft", "at", bearing, ..] =
        listed[i].words().list() else panic("{listed[i]} is garbled")
      expect miss(guy.pole, number(feet), bearing, guy.anchor) < 1.0
      expect listed[i].ends_with(", on {owners(it.site, guy.anchor)} land")
    }
  }
}

test "a crew that follows the download is given every anchor's exact place" (seed: u64) {
  it = sample(seed)
  for index, row in staking_rows(it) {
    listed = cell(row, "Anchors").split(';').list()
    for i, guy in it.survey.stations[index].bracing.guys() {
      expect listed[i].contains("° ({guy.anchor.x} east, {900 - guy.anchor.y} north), on ")
    }
  }
}

test "the download has every warning, in its own pole's row" (seed: u64) {
  it = sample(seed)
  for index, row in staking_rows(it) {
    station = it.survey.stations[index]
    expect cell(row, "Warnings")
      == station.warnings
        .map(warning => wording.warning_text(warning, station, it.line, it.limits))
        .join(" ")
  }
}

test "the permissions download has each parcel once, with all that it's needed for" (seed: u64) {
  it = sample(seed)
  rows = read_back(permissions_csv(requests(it.survey, it.line, it.site)))
  expect rows.size == it.survey.permissions.size
  for permission in it.survey.permissions {
    parcel = it.site.parcels[permission.parcel]
    [row] = rows.filter(found => cell(found, "Parcel") == "Parcel {parcel.number}")
      else panic("{parcel.number} isn't listed once")
    expect cell(row, "Owner") == parcel.owner
    expect cell(row, "Refused") == if parcel.is_refused { "yes" } else { "no" }

    uses = cell(row, "Needed for").split_text("; ").list()
    for (word, names) in [
      ("Pole", permission.poles.map(pole => pole_name(pole))),
      ("Anchor", permission.anchors.map(pole => pole_name(pole))),
      ("Span", permission.spans.map(pole => wording.span_name(it.line, pole))),
      ("Guy", permission.guys_overhead.map(pole => pole_name(pole))),
    ] {
      phrase = uses.first_where(use => use.starts_with(word)) else ""
      named = phrase.replace(",", "").words().list()
      expect phrase.is_empty() == names.is_empty() and names.all(name => named.has(name))
    }
  }
}

// A guy that only clips a parcel is too rare to count on here, so sheet.tests has one by hand.
// So are guys that meet, which clearances.tests has.
test "the samples have pairs of guys, branches and every kind of warning" {
  surveys = List.filled_by(60, seed => sample(u64(seed)).survey)
  stations = surveys.flat_map(survey => survey.stations)
  warnings = stations.flat_map(station => station.warnings)
  expect stations.any(it => it.bracing.guys().size == 2) and stations.any(it => it.role == :branch)
  expect surveys.any(it => it.stations[0].is_unguyed())
  expect warnings.any(it => it is :misplaced(_)) and warnings.any(it => it is :long_span(_))
  expect warnings.any(it => it is :over_building(_)) and warnings.has(:clashing_wires)
  expect warnings.any(it => it is :over_refused_land(_))
}

test "a name that several parcels or roads share is given once" {
  site = Site {
    ..square_site,
    parcels: square_site.parcels.map(parcel => Parcel { ..parcel, owner: "Ames" }),
    ways: square_site.ways + square_site.ways,
  }

  line = line_through([(400, 500), (500, 700)])
  stake = stakes(Survey(line, site, Limits {}), line, site, Limits {})[1]
  expect stake.land == "Ames" and stake.notes == ["Span passes over Main Road."]
}
