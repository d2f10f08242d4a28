fn read(properties: Str, shape: Str, coordinates: Str) -> Feature {
  geometry = "\{\"type\":\"{shape}\",\"coordinates\":{coordinates}}"
  doc = json.parse("\{\"type\":\"Feature\",\"properties\":\{{properties}},\"geometry\":{geometry}}")
  read_feature(doc.root()) else panic("it's one of the site's")
}

fn reason(properties: Str, shape: Str, coordinates: Str) -> Text {
  _ = read(properties, shape, coordinates) catch Fault(fault) { return fault.reason }
  "opens"
}

const tap = `"kind":"tap"`
const pond = `"kind":"pond","name":"the pond"`
const ring = "[[0,0],[9,0],[0,9],[0,0]]"

test "coordinates round to the nearest foot, halves upward, and a height is ignored" {
  pairs = ["[0.5,-0.5]", "[2.5,-2.5,88.1]", "[0.49999999999999994,-2.51]", "[2.15e6,7,null]"]
  expect pairs.map(pair => read(tap, "Point", pair).positions[0]).map(it => (it.east, it.north))
    == [(1, 0), (3, -2), (0, -3), (2_150_000, 7)]
}

test "a point has to be two numbers" {
  expect reason(tap, "Point", each("[1]", `["1",2]`, "[[1,2]]", "null", "[1,1e999]"))
    == "has a point that isn't two numbers"
  expect reason(tap, "Point", "[1,-1e300]") == "has a point that's too far out"
}

test "a width is from 2 to 100 ft, and is rounded up to an even number" {
  road = `"kind":"road","name":"Elm Road","width":`
  for (width, half) in [("2", 1), ("2.01", 2), ("12", 6), ("13", 7), ("100", 50)] {
    expect read(road + width, "LineString", ring).subject == :way("Elm Road", :road, half)
  }

  expect reason(road + each("1.99", "100.1", `"24"`, "true"), "LineString", ring)
    == "needs a number from 2 to 100 for its “width”"
  expect reason(road + "null", "LineString", ring) == "has no “width”"
}

test "a parcel's number may be a number, and its refusal may be left out" {
  parcel = `"kind":"parcel","owner":" Reyes ","zone":[1],"number":`
  rest = each("703", "703.0", `"703"`, `703,"refused":null`, `703,"refused":false`)
  expect read(parcel + rest, "Polygon", "[{ring}]").subject == :parcel("703", "Reyes", false)
  expect read(parcel + `0,"refused":true`, "Polygon", "[{ring}]").subject
    == :parcel("0", "Reyes", true)
}

test "a property that's missing, blank or of the wrong type is named" {
  (properties, expected) = each(
    ("", "has no “kind”"),
    (`"kind":"Parcel"`, "has an unknown kind, “Parcel”"),
    (`"kind":"pond"`, "has no “name”"),
    (`"kind":"building","name":" \u00a0"`, "has a blank “name”"),
    (`"kind":"parcel","number":1,"owner":7`, "needs text for its “owner”"),
    (`"kind":"parcel","number":"","owner":"A"`, "has a blank “number”"),
    (`"kind":"parcel","number":1,"owner":"A","refused":"no"`, "needs true or false for “refused”"),
  )
  expect reason(properties, "Polygon", "[{ring}]") == expected
}

test "a Multi geometry counts as its part, if it has just one" {
  expect read(pond, "MultiPolygon", "[[{ring}]]") == read(pond, "Polygon", "[{ring}]")
  expect read(tap, "MultiPoint", "[[1,2]]") == read(tap, "Point", "[1,2]")
  expect reason(pond, "MultiPolygon", each("[]", "[[{ring}],[{ring}]]")) == "has to be one Polygon"
}

test "each kind has its own geometry" {
  line = `"kind":"existing line"`
  expect reason(pond, "LineString", ring) == "has to be one Polygon"
  expect reason(pond, "Polygon", "[{ring},{ring}]") == "has a hole"
  expect reason(pond, "Polygon", "[]") == "has no list of points"
  expect reason(pond, "Polygon", each("[[]]", "[[[0,0],[9,0],[0,9]]]"))
    == "has an outline that doesn't end at its first point"
  expect reason(line, "MultiLineString", "[[[0,0],[9,0]]]") == "opens"
  expect reason(line, "LineString", "[[0,0]]") == "has fewer than two points"
  expect reason(line, "LineString", ring) == "has to have just two points"
}

test "a feature may have 500 points, not counting the one that closes a ring" {
  (creek, pairs) = (`"kind":"creek","name":"Elm Creek","width":8`, "[0,0],".repeat(499) + "[0,0]")
  expect reason(creek, "LineString", "[{pairs}]") == "opens"
  expect reason(creek, "LineString", "[{pairs},[0,0]]") == "has over 500 points"
  expect reason(pond, "Polygon", "[[{pairs},[0,0]]]") == "opens"
  expect reason(pond, "Polygon", "[[{pairs},[0,0],[0,0]]]") == "has over 500 points"
}
