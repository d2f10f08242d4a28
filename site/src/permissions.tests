import ./geometry { Segment }
import ./helpers { Edit, edited }
import ./limits { Limits }
import ./place { Place }
import ./second_methods { meets, service_to }
import ./survey { Survey }

test "the permission list agrees with the parcels' outlines" (place: Place, edits: List<Edit>) {
  (line, site) = (edited(place.example_line(), edits), place.site())
  survey = Survey(line, site, Limits { guy_rating: 50_000 })
  var wires: List<Segment> = [Segment { from: line.poles[0].at, to: line.poles[0].at }]
  for pole in line.poles[1..] {
    wires.push(Segment { from: line.poles[pole.feeder].at, to: pole.at })
  }

  for station in survey.stations { wires.append(station.bracing.guys().map(guy => guy.path())) }
  wires.append(site.farms.filter_map(farm => service_to(farm, line)?.1))

  var expected = List<Size>()
  for index, parcel in site.parcels {
    if wires.any(wire => meets(parcel.region.outline, wire)) { expected.push(index) }
  }

  expect survey.permissions.map(it => it.parcel) == expected
  for it in survey.permissions {
    expect it.poles.size
        + it.anchors.size
        + it.spans.size
        + it.guys_overhead.size
        + it.services.size
      > 0
  }
}
