import ../helpers { at }
import ./files {
  verdict, Drawn, box, cedar_road, cedar_road_with, collection, drawn, geojson, in_pine_county,
}
import ./job_file { read_job }

const cedar = geojson(cedar_road())
const swapped = [(400.0, 600.0), (900.0, 600.0), (400.0, 1000.0), (900.0, 1000.0)]
const meets_itself = "has an outline that meets itself, once it's rounded to whole feet."

test "a file's features make up its site, in their order, and its line is just the tap" {
  job = read_job(cedar)
  expect job.site.plan
    == Plan { corner: Position { east: 2_150_000, north: 640_000 }, width: 2000, height: 1000 }
  expect job.site.parcels.map(it => "{it.number} {it.owner} {it.acres().to_fixed(1)}") == [
    "7-00 Amundsen 4.6",
    "R-1 Pine County 3.7",
    `7-01 O'Neil, "Bud" 12.4`,
    "7-02 Amundsen 4.6",
    "703 Reyes 19.6",
  ]
  expect job.site.ways.map(it => (it.kind, it.half_width))
    == [(:road, 12), (:road, 12), (:driveway, 7)]
  expect job.site.obstacles.map(it => it.region.square_feet()) == [7200.0]
  expect job.site.farms == [Farm { name: "Reyes farm", meter: at(1230, 570) }]
  expect job.site.existing_line == Segment { from: at(0, 890), to: at(2000, 890) }
  expect job.line.poles.map(pole => pole.at) == [at(700, 890)]
}

test "what isn't a collection of features is rejected" {
  expect verdict(each("", "Cedar Road", cedar.first_bytes(500))) == "It isn't JSON."
  expect verdict(each("[]", "7", `{"type":"FeatureCollection"}`, cedar_road()[0].text()))
    == "It isn't a GeoJSON FeatureCollection."
  expect verdict(collection([])) == "It has no site in it."
  expect verdict(collection(["null"])) == "Feature 1 isn't a GeoJSON Feature."
}

test "a faulty feature is given by its place, and its name or number" {
  expect verdict(cedar.replace(`"driveway"`, `"drive"`))
    == "Feature 8, the Reyes driveway, has an unknown kind, “drive”."
  expect verdict(cedar.replace(`,"width":13`, ""))
    == "Feature 8, the Reyes driveway, has no “width”."
  expect verdict(cedar_road_with(4, swapped)) == "Feature 4, parcel 7-02, {meets_itself}"
  expect verdict(cedar_road_with(9, box(0.0, 0.0, 9.0, 0.4)))
    == "Feature 9, the Reyes barn, has an outline that has no area, once it's rounded to whole feet."
  expect verdict(cedar.replace(`"7-02"`, `"703"`))
    == "Feature 5, parcel 703, has the same number as an earlier parcel."
  expect verdict(cedar.replace(`"Reyes farm"`, `""`)) == "Feature 10 has a blank “name”."
}

test "of several faulty features, the first is named" {
  expect verdict(cedar_road_with(4, swapped).replace(`"driveway"`, `"drive"`))
    .starts_with("Feature 4,")
  expect verdict(cedar_road_with(4, swapped).replace(`"Pine County"`, "null"))
    .starts_with("Feature 2,")
}

test "there's one existing line, and one tap within two feet of it" {
  features = cedar_road()
  expect verdict(geojson(features[..11])) == "It has no tap."
  expect verdict(geojson(features[..10] + features[11..])) == "It has no existing line."
  expect verdict(geojson(features + features[10..]))
    == "Feature 13, the existing line, is a second existing line, and there can be only one."
  expect verdict(geojson(features + features[11..]))
    == "Feature 13, the tap, is a second tap, and there can be only one."
  expect verdict(cedar_road_with(12, [(700.0, 112.0)])) == "opens"
  expect verdict(cedar_road_with(12, [(700.0, 113.0)]))
    == "Feature 12, the tap, is over 2 ft from the existing line."
  astray = in_pine_county(drawn("tap", "", [(2003.0, 110.0)]))
  expect verdict(geojson([astray] + features[..11])).starts_with("Feature 1, the tap, is over 2 ft")
}

test "a tap that's astray is found as soon as the existing line has come too, and no sooner" {
  features = cedar_road()
  astray = in_pine_county(drawn("tap", "", [(700.0, 113.0)]))
  twisted = in_pine_county(Drawn { ..features[3], points: swapped })
  expect verdict(geojson([astray, features[10], twisted]))
    .starts_with("Feature 1, the tap, is over")
  expect verdict(geojson([astray, twisted, features[10]])).starts_with("Feature 2, parcel 7-02,")
}

test "a plan is 100 to 5,280 ft each way" {
  expect verdict(cedar_road_with(7, [(1000.0, 140.0), (5280.0, 140.0)])) == "opens"
  expect verdict(cedar_road_with(7, [(1000.0, 140.0), (5281.0, 140.0)]))
    == "Feature 7, Cedar Road, takes the plan to 5,281 by 1,000 ft,"
      + " over the limit of 5,280 ft each way."
  expect verdict(cedar_road_with(10, [(0.0, -4281.0)])).contains("2,000 by 5,281 ft")
  for (east, north) in [(100.0, 100.0), (99.0, 100.0), (100.0, 99.0)] {
    bare = [drawn("existing line", "", [(0.0, 0.0), (east, north)]), drawn("tap", "", [(0.0, 0.0)])]
    expect (verdict(geojson(bare)) == "opens") == (east == north)
  }
}

test "a file in degrees is told apart from one with bad outlines" {
  shrunk =
    cedar_road().map(it => Drawn { ..it, points: it.points.map(p => (p.0 / 1e5, p.1 / 1e5)) })
  expect verdict(geojson(shrunk))
    == "Its plan is 0 by 0 ft, and has to be at least 100 ft each way."
      + " Its coordinates must be feet, not degrees."
}

test "a file may have 500 features, and 10,000 points" {
  farm = cedar_road()[9]
  expect verdict(geojson(cedar_road() + List.filled(488, farm))) == "opens"
  expect verdict(geojson(cedar_road() + List.filled(489, farm)))
    == "Feature 501, Reyes farm, takes the file over the limit of 500 features."

  // Cedar Road has 40 points.
  creek = drawn("creek", `"name":"Elm Creek","width":8`, List.filled(498, farm.points[0]))
  expect verdict(geojson(cedar_road() + List.filled(20, creek))) == "opens"
  expect verdict(geojson(cedar_road() + List.filled(20, creek) + [farm]))
    == "Feature 33, Reyes farm, takes the file over the limit of 10,000 points."
}

test "a property that's ignored may be repeated, or nested to any depth" {
  extra = `"a":1,"a":` + "[".repeat(20_000) + "]".repeat(20_000)
  expect verdict(cedar.replace(`"kind":"tap"`, `"kind":"tap",` + extra)) == "opens"
}
