// Files such as a county might export. They're put together as text, without the program's writer.
import json
import ./job_file { read_job }

pub data Drawn { properties: Text, shape: Text, points: List<(F64, F64)> }

pub fn drawn(kind: Str, properties: Str, points: [(F64, F64)]) -> Drawn {
  shape = match kind {
    "parcel" | "building" | "pond" => "Polygon"
    "farm" | "tap" | "pole" => "Point"
    else => "LineString"
  }

  comma = if properties.is_empty() { "" } else { "," }
  Drawn { properties: "\"kind\":\"{kind}\"{comma}{properties}", shape, points }
}

pub fn Drawn.text(self) -> Text {
  pairs = @points.map(((east, north)) => "[{east},{north}]")
  coordinates = match @shape {
    "Point" => pairs[0]
    "Polygon" => "[[{pairs.join(",")},{pairs[0]}]]"
    else => "[{pairs.join(",")}]"
  }

  geometry = "\{\"type\":\"{@shape}\",\"coordinates\":{coordinates}}"
  "\{\"type\":\"Feature\",\"properties\":\{{@properties}},\"geometry\":{geometry}}"
}

pub fn collection(features: [Text]) -> Text {
  `{"type":"FeatureCollection","features":[` + features.join(",\n") + "]}"
}

pub fn geojson(features: [Drawn]) -> Text { collection(features.map(it => it.text())) }

pub fn box(west: F64, south: F64, east: F64, north: F64) -> List<(F64, F64)> {
  [(west, south), (east, south), (east, north), (west, north)]
}

pub fn in_pine_county(feature: Drawn) -> Drawn {
  Drawn { ..feature, points: feature.points.map(it => (it.0 + 2_150_000.0, it.1 + 640_000.0)) }
}

pub fn cedar_road() -> List<Drawn> {
  [
    drawn("parcel", `"number":"7-00","owner":"Amundsen"`, box(0.0, 0.0, 2000.0, 100.0)),
    drawn("parcel", `"number":"R-1","owner":"Pine County"`, box(0.0, 100.0, 2000.0, 180.0)),
    drawn("parcel", `"number":"7-01","owner":"O'Neil, \"Bud\""`, [
      (0.0, 180.0), (0.0, 1000.0), (400.0, 1000.0), (400.0, 600.0), (899.5, 600.0), (899.5, 180.0),
      (450.0, 180.0), (450.0, 180.2),
    ]),
    drawn("parcel", `"number":"7-02","owner":"Amundsen"`, box(400.0, 600.0, 900.0, 1000.0)),
    drawn("parcel", `"number":703,"owner":"Reyes"`, box(960.0, 180.0, 2000.0, 1000.0)),
    drawn("road", `"name":"Cedar Road","width":24`, [(0.0, 140.0), (1000.0, 140.0)]),
    drawn("road", `"name":"Cedar Road","width":24`, [(1000.0, 140.0), (2000.0, 140.0)]),
    drawn("driveway", `"name":"the Reyes driveway","width":13`, [(1300.0, 140.0), (1300.0, 520.0)]),
    drawn("building", `"name":"the Reyes barn"`, [
      (1240.0, 540.0), (1360.0, 540.0), (1360.0, 640.0), (1320.0, 640.0), (1320.0, 580.0),
      (1240.0, 580.0),
    ]),
    drawn("farm", `"name":"Reyes farm"`, [(1230.0, 430.0)]),
    drawn("existing line", "", [(0.0, 110.0), (2000.0, 110.0)]),
    drawn("tap", "", [(700.0, 110.0)]),
  ].map(feature => in_pine_county(feature))
}

// Cedar Road, with other points for the feature at this place, counting from 1.
pub fn cedar_road_with(place: Int, points: [(F64, F64)]) -> Text {
  var features = cedar_road()
  features[place - 1] = in_pine_county(Drawn { ..features[place - 1], points })
  geojson(features)
}

// One parcel of 1,000 ft square, whose existing line ends 100 ft north of its tap.
pub fn ames(line_ends: F64 = 400.0) -> List<Drawn> {
  [
    drawn("parcel", `"number":1,"owner":"Ames"`, box(0.0, 0.0, 1000.0, 1000.0)),
    drawn("existing line", "", [(300.0, 0.0), (300.0, line_ends)]),
    drawn("tap", "", [(300.0, 300.0)]),
  ]
}

// Ames, with its parcel cut in two. The second part has these properties.
pub fn divided_ames(first: [(F64, F64)], second: [(F64, F64)], properties: Str) -> List<Drawn> {
  [Drawn { ..ames()[0], points: first }, drawn("parcel", properties, second)] + ames()[1..]
}

fn drawn_pole(name: Str, fed_from: Str, at: (F64, F64)) -> Drawn {
  drawn("pole", "\"name\":\"{name}\",\"fed_from\":\"{fed_from}\"", [at])
}

// Poles that are each fed from the one before.
pub fn route(points: [(F64, F64)]) -> List<Drawn> {
  List.filled_by(points.size, i => {
    drawn_pole("P{i + 1}", if i == 0 { "Tap" } else { "P{i}" }, points[i])
  })
}

// A pole on Cedar Road, in feet east and north of its southwest corner.
pub fn cedar_pole(name: Str, fed_from: Str, east: F64, north: F64) -> Drawn {
  in_pine_county(drawn_pole(name, fed_from, (east, north)))
}

// A route on Cedar Road that reaches the farm, with no warnings.
pub const to_the_farm = [(880.0, 170.0), (1060.0, 170.0), (1140.0, 400.0), (1260.0, 400.0)]

// The same file, with a member such as `limits` beside its features.
pub fn with_member(file: Str, name: Str, value: Str) -> Text {
  file.replace(`"features"`, "\"{name}\":{value},\"features\"")
}

// The same file, with its coordinate system named as map software writes it.
pub fn with_crs(file: Str, name: Str) -> Text {
  with_member(file, "crs", json.fill(`{"type":"name","properties":{"name":?}}`, name))
}

// What the page kept in the browser when all sites had one set of limits. The longest span is
// 300 ft, Quarry Lane's line has been cleared, and Ames is shown with P1 at (500, 300).
pub fn work_with_shared_limits(map: Str) -> Text {
  json.fill(
    `{"place":"quarry_lane","limits":{"longest_span":300,"wire_tension":900,"circuit":"single_phase","pole_limit":500,"guy_rating":4000},"jobs":[["quarry_lane",{"line":{"poles":[{"at":{"x":142,"y":672},"feeder":0}]},"refusals":[]}]],"opened":{"Ames":{"map":?,"job":{"line":{"poles":[{"at":{"x":300,"y":700},"feeder":0},{"at":{"x":500,"y":700},"feeder":0}]},"refusals":[]}}},"shown":"Ames"}`,
    map,
  )
}

pub fn verdict(text: Str) -> Text {
  _ = read_job(text) catch rejection { return rejection.message }
  "opens"
}
