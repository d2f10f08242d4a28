import ./geometry { Point, Segment, distance, side }
import ./helpers { Edit, edited, encloses, staked }
import ./limits { Limits }
import ./samples { sample, with_farms }
import ./sheet/permission_list { requests }
import ./sheet/staking_list { stakes }
import ./site { Farm }
import ./survey { Survey }

// Whether a wire is inside an outline, or meets one of its edges.
fn meets(outline: [Point], wire: Segment) -> Bool {
  for i, corner in outline {
    if wire.passes_near(Segment { from: corner, to: outline[(i + 1) % outline.size] }, 0) {
      return true
    }
  }

  encloses(outline, F64(wire.from.x), F64(wire.from.y))
}

test "the parcels cover the plan, and each has its own number" (place: Place) {
  parcels = place.site().parcels
  expect parcels.sum(parcel => parcel.region.square_feet()) == 1400.0 * 900.0
  expect Set.of(parcels.map(parcel => parcel.number)).size == parcels.size
  expect parcels.all(parcel => parcel.label_at is some(label) and parcel.region.has(label))
}

test "every position is on just one parcel" (place: Place, point: Point) {
  (x, y) = (F64(point.x % 1400) + 0.371, F64(point.y % 900) + 0.613)
  expect place.site().parcels.count(parcel => encloses(parcel.region.outline, x, y)) == 1
}

test "the tap is on the existing line, and can be guyed" (place: Place) {
  (line, site) = (place.example_line(), place.site())
  expect side(site.existing_line.from, site.existing_line.to, line.poles[0].at) == 0
  expect Survey(line, site, Limits {}).stations[0].bracing is :guyed(_, none)
}

// The pole with a farm's transformer, and the wire from there to the meter.
fn service_to(farm: Farm, line: Line) -> (Size, Segment)? {
  feet = line.poles.map(pole => distance(pole.at, farm.meter))
  pole = try feet.find(try feet.min())
  if feet[pole] > 45.0 { return none }
  (pole, Segment { from: line.poles[pole].at, to: farm.meter })
}

test "the permission list agrees with the parcels' outlines" (place: Place, edits: List<Edit>) {
  (line, site) = (edited(place.example_line(), edits), place.site())
  survey = Survey(line, site, Limits { guy_rating: 50_000 })
  var wires: List<Segment> = [Segment { from: line.poles[0].at, to: line.poles[0].at }]
  for pole in line.poles[1..] {
    wires.push(Segment { from: line.poles[pole.feeder].at, to: pole.at })
  }

  for station in survey.stations { wires.append(station.bracing.guys().map(guy => guy.path())) }
  wires.append(site.farms.filter_map(farm => service_to(farm, line)?.1))

  var expected = List<Size>()
  for index, parcel in site.parcels {
    if wires.any(wire => meets(parcel.region.outline, wire)) { expected.push(index) }
  }

  expect survey.permissions.map(it => it.parcel) == expected
  for it in survey.permissions {
    expect it.poles.size
        + it.anchors.size
        + it.spans.size
        + it.guys_overhead.size
        + it.services.size
      > 0
  }
}

test "service wires add their reasons and their warnings, after the others, and nothing else" (
  seed: u64,
) {
  it = sample(seed)
  (line, limits) = (it.line, it.limits)
  (bare, site) = (Site { ..it.site, farms: [] }, with_farms(it.site, line, seed))
  (without, survey) = (Survey(line, bare, limits), Survey(line, site, limits))
  (asked_without, asked) = (requests(without, line, bare), requests(survey, line, site))
  for parcel in site.parcels {
    names = site.farms
      .filter(
        farm => service_to(farm, line) is some((_, wire)) and meets(parcel.region.outline, wire)
      )
      .map(farm => farm.name)
    var uses = asked_without.filter(row => row.parcel == parcel.number).flat_map(row => row.uses)
    if names.size == 1 { uses.push("Service to {names[0]}") }
    if names.size > 1 { uses.push("Services to {names.join(", ")}") }
    rows = asked.filter(row => row.parcel == parcel.number)
    expect rows.size == min(uses.size, 1) and rows.all(row => row.uses == uses)
  }

  var expected = stakes(without, line, bare, limits).map(row => (row.pull, row.guys, row.warnings))
  for farm in site.farms {
    (pole, wire) = service_to(farm, line) else continue
    refused = site.parcels.first_where(one => one.is_refused and meets(one.region.outline, wire))
    owner = refused?.owner else continue
    expected[pole].2.push(
      "Service to {farm.name} is over {owner} land, where permission was refused."
    )
  }

  expect stakes(survey, line, site, limits).map(row => (row.pull, row.guys, row.warnings))
    == expected
}

test "the examples have the guys, the warnings and the permissions that they were drawn for" {
  surveys = Place.all.map(place => Survey(place.example_line(), place.site(), Limits {}))
  guys = surveys.map(survey => survey.stations.flat_map(station => station.bracing.guys()))
  expect guys[0].map(guy => guy.anchor)
    == [staked(112, 228), staked(860, 497), staked(1077, 496), staked(1207, 740)]
  expect guys[1].map(guy => guy.anchor) == [staked(612, 828), staked(563, 381)]
  expect surveys.map(survey => survey.warning_count()) == [1, 2]
  expect surveys[0].permissions.map(it => it.parcel) == [0, 3, 4, 8, 9]
  expect surveys[1].permissions.map(it => it.parcel) == [0, 2, 3, 9]
}
