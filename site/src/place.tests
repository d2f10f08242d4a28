import ./geometry { Point, side }
import ./helpers { staked }
import ./limits { Limits }
import ./second_methods { encloses }
import ./survey { Survey }

test "the parcels cover the plan, and each has its own number" (place: Place) {
  parcels = place.site().parcels
  expect parcels.sum(parcel => parcel.region.square_feet()) == 1400.0 * 900.0
  expect Set.of(parcels.map(parcel => parcel.number)).size == parcels.size
  expect parcels.all(parcel => parcel.label_at is some(label) and parcel.region.has(label))
}

test "every position is on just one parcel" (place: Place, point: Point) {
  (x, y) = (F64(point.x % 1400) + 0.371, F64(point.y % 900) + 0.613)
  expect place.site().parcels.count(parcel => encloses(parcel.region.outline, x, y)) == 1
}

test "the tap is on the existing line, and can be guyed" (place: Place) {
  (line, site) = (place.example_line(), place.site())
  expect side(site.existing_line.from, site.existing_line.to, line.poles[0].at) == 0
  expect Survey(line, site, Limits {}).stations[0].bracing is :guyed(_, none)
}

test "the examples have the guys, the warnings and the permissions that they were drawn for" {
  surveys = Place.all.map(place => Survey(place.example_line(), place.site(), Limits {}))
  guys = surveys.map(survey => survey.stations.flat_map(station => station.bracing.guys()))
  expect guys[0].map(guy => guy.anchor)
    == [staked(112, 228), staked(860, 497), staked(1077, 496), staked(1207, 740)]
  expect guys[1].map(guy => guy.anchor) == [staked(612, 828), staked(563, 381)]
  expect surveys.map(survey => survey.warning_count()) == [1, 2]
  expect surveys[0].permissions.map(it => it.parcel) == [0, 3, 4, 8, 9]
  expect surveys[1].permissions.map(it => it.parcel) == [0, 2, 3, 9]
}
