// One feature of a job file, read by itself. README.md has the form.
import json { Node }
import unicode
import ../lead { Lead, longest_lead, shortest_lead }
import ../plan { Position }
import ../site { ObstacleKind, WayKind }

const most_points_in_a_feature = 500

// Further out than this, a float no longer tells one foot from the next.
const farthest_coordinate = 9.0e15

// What's wrong, in words that follow the feature's name, such as "has a hole".
pub data Fault { reason: Text }

pub type Subject =
  | parcel(number: Text, owner: Text, is_refused: Bool)
  | way(name: Text, kind: WayKind, half_width: Int)
  | obstacle(name: Text, kind: ObstacleKind)
  | farm(name: Text)
  | existing_line
  | tap(lead: Lead?)

// A ring's positions leave out the repeat of its first.
pub data Feature { subject: Subject, positions: List<Position> }

// This is none for a part of the new line, which isn't one of the site's features.
pub fn read_feature(entry: Node) -> Feature? fails Fault {
  if entry.at("type").as_text() != "Feature" { fail Fault { reason: "isn't a GeoJSON Feature" } }
  kind = text_of(entry, "kind")
  if WayKind.from_name(kind) is some(way) {
    subject = Subject.way(text_of(entry, "name"), way, half_width_of(entry))
    return Feature { subject, positions: path_of(entry) }
  }

  if ObstacleKind.from_name(kind) is some(obstacle) {
    return Feature {
      subject: :obstacle(text_of(entry, "name"), obstacle),
      positions: ring_of(entry),
    }
  }

  match kind {
    "parcel" => Feature {
      subject: :parcel(number_of(entry), text_of(entry, "owner"), is_refused(entry)),
      positions: ring_of(entry),
    }
    "farm" => Feature { subject: :farm(text_of(entry, "name")), positions: [point_of(entry)] }
    "existing line" => {
      positions = path_of(entry)
      if positions.size != 2 { fail Fault { reason: "has to have just two points" } }
      Feature { subject: :existing_line, positions }
    }
    "tap" => Feature { subject: :tap(lead_of(entry)), positions: [point_of(entry)] }
    "pole" | "span" | "anchor" => none
    else => fail Fault { reason: "has an unknown kind, “{shortened(kind)}”" }
  }
}

// What a feature is called, whatever else is wrong with it.
pub fn name_of(entry: Node) -> Text? {
  kind = entry.at("properties").at("kind").as_text() else ""
  name = some(text_of(entry, "name")) catch _ { none }
  number = some("parcel {number_of(entry)}") catch _ { none }
  shortened(match kind {
    "parcel" => number else (try name)
    "tap" | "existing line" => name else "the {kind}"
    else => name else (try number)
  })
}

// A message has to fit on the screen, whatever is in the file.
fn shortened(text: Str) -> Text {
  if text.size <= 100 { text } else { "{text.first_bytes(100)}…" }
}

pub fn text_of(entry: Node, property: Str) -> Text fails Fault {
  value = entry.at("properties").at(property)
  if not value.has_value() { fail Fault { reason: "has no “{property}”" } }
  text = unicode.trim(value.as_text() else fail Fault { reason: "needs text for its “{property}”" })
  if text.is_empty() { fail Fault { reason: "has a blank “{property}”" } }
  text
}

// Exports write the same number as 703 or as 703.0.
fn number_of(entry: Node) -> Text fails Fault {
  :number(digits) = entry.at("properties").at("number").value() else return text_of(entry, "number")
  json.normalize(digits) catch _ { fail Fault { reason: "has a “number” that can't be read" } }
}

fn is_refused(entry: Node) -> Bool fails Fault {
  value = entry.at("properties").at("refused")
  value.has_value()
    and (value.as_bool() else fail Fault { reason: "needs true or false for “refused”" })
}

fn half_width_of(entry: Node) -> Int fails Fault {
  value = entry.at("properties").at("width")
  if not value.has_value() { fail Fault { reason: "has no “width”" } }
  if value.as_float() is some(width) and 2.0 <= width <= 100.0 {
    return (width / 2.0).ceil().to_int_clamped()
  }

  fail Fault { reason: "needs a number from 2 to 100 for its “width”" }
}

pub fn lead_of(entry: Node) -> Lead? fails Fault {
  value = entry.at("properties").at("lead")
  if not value.has_value() { return none }
  if value.as_float() is some(feet)
      and feet == feet.floor()
      and Lead.of(feet.to_int_clamped()) is some(lead) {
    return lead
  }

  fail Fault {
    reason: "needs a whole number from {shortest_lead} to {longest_lead} for its “lead”",
  }
}

// A Multi geometry with one part counts as that part.
fn coordinates_of(entry: Node, shape: Str) -> Node fails Fault {
  (found, coordinates) = (entry.at("geometry").at("type"), entry.at("geometry").at("coordinates"))
  if found.as_text() == shape { return coordinates }
  if found.as_text() == "Multi{shape}" and size_of(coordinates) == 1 { return coordinates.item(0) }
  fail Fault { reason: "has to be one {shape}" }
}

fn size_of(list: Node) -> Int? { list.as_list()?.count() }

pub fn point_of(entry: Node) -> Position fails Fault { position(coordinates_of(entry, "Point")) }

fn path_of(entry: Node) -> List<Position> fails Fault {
  path = positions(coordinates_of(entry, "LineString"), most_points_in_a_feature)
  if path.size < 2 { fail Fault { reason: "has fewer than two points" } }
  path
}

fn ring_of(entry: Node) -> List<Position> fails Fault {
  rings = coordinates_of(entry, "Polygon")
  var ring = positions(rings.item(0), most_points_in_a_feature + 1)
  if size_of(rings) != 1 { fail Fault { reason: "has a hole" } }
  if ring.size < 2 or ring.pop() != ring[0] {
    fail Fault { reason: "has an outline that doesn't end at its first point" }
  }

  ring
}

fn positions(list: Node, most: Int) -> List<Position> fails Fault {
  items = list.as_list() else fail Fault { reason: "has no list of points" }
  if items.count() > most {
    fail Fault { reason: "has over {most_points_in_a_feature} points" }
  }

  items.map(item => position(item))
}

fn position(pair: Node) -> Position fails Fault {
  Position { east: whole_feet(pair.item(0)), north: whole_feet(pair.item(1)) }
}

// A half goes upward, even below zero.
fn whole_feet(coordinate: Node) -> Int fails Fault {
  feet = coordinate.as_float() else fail Fault { reason: "has a point that isn't two numbers" }
  if feet.abs() > farthest_coordinate { fail Fault { reason: "has a point that's too far out" } }
  feet.floor().to_int_clamped() + Int(feet - feet.floor() >= 0.5)
}
