// A site and the work on it, read from a GeoJSON file. README.md has the form.
import json { Doc, Node }
import unicode
import ../limits { Limits }
import ../line { Line, least_spacing, pole_name }
import ../plan { Plan }
import ../site { Site }
import ./feature { Fault, lead_of, point_of, text_of }
import ./ground { Rejection, blame, read_ground }

// The refusals are on the site's parcels. A county's file has no limits.
pub data JobFile { site: Site, line: Line, limits: Limits? }

pub fn read_job(text: Str) -> JobFile fails Rejection {
  doc = parse_collection(text)
  if epsg_code(doc.at("crs")) is some(code) and is_in_meters(code) {
    fail Rejection {
      message: "Its “crs” is EPSG:{code}. Its coordinates must be feet, not meters.",
    }
  }

  job_in(doc)
}

// Reads a site that's kept in the browser, whatever its `crs`. Earlier versions of the page opened
// files in meters, and to refuse one now would lose all the work that's saved with it.
pub fn read_kept_site(text: Str) -> JobFile fails Rejection { job_in(parse_collection(text)) }

fn parse_collection(text: Str) -> Doc fails Rejection {
  // What's ignored may be any JSON at all.
  options = json.Options { allow_duplicates: true, keep_deeper_raw: true }
  doc = json.parse_with(text, options) catch _ { fail Rejection { message: "It isn't JSON." } }
  if doc.at("type").as_text() != "FeatureCollection" or doc.at("features").as_list() is none {
    fail Rejection { message: "It isn't a GeoJSON FeatureCollection." }
  }

  doc
}

fn epsg_code(crs: Node) -> Int? {
  name = unicode.trim(crs.as_text() else (try crs.at("properties").at("name").as_text()))
  digits = name.strip_prefix("EPSG:") else (try name.strip_prefix("urn:ogc:def:crs:EPSG::"))
  digits.parse_digits(10)
}

// These are Web Mercator, and the UTM zones of NAD83(2011), NAD83 and the north of WGS 84.
fn is_in_meters(code: Int) -> Bool { code is (3857 | 6330..=6348 | 26901..=26923 | 32601..=32660) }

fn job_in(doc: Doc) -> JobFile fails Rejection {
  (ground, bare) = read_ground(doc.at("features"))
  line = read_line(doc.at("features"), bare, ground.plan)
  crs = if doc.at("crs").has_value() { some(doc.at("crs").json()) } else { none }
  JobFile { site: Site { ..ground, crs }, line, limits: read_limits(doc.at("limits")) }
}

fn read_line(entries: Node, take line: Line, plan: Plan) -> Line fails Rejection {
  var index = 0
  for entry in entries.as_list() else json.no_items {
    add_if_pole(edit line, entry, plan) catch fault { fail blame(fault, index, entry) }
    index += 1
  }

  line
}

fn add_if_pole(edit line: Line, entry: Node, plan: Plan) fails Fault {
  if text_of(entry, "kind") != "pole" { return }
  name = pole_name(line.poles.size)
  if text_of(entry, "name") != name {
    fail Fault { reason: "has to be named {name}, since the poles are numbered in order" }
  }

  feeder = pole_named(text_of(entry, "fed_from"), line)
    else fail Fault { reason: "has to be fed from the tap or an earlier pole" }
  at = plan.point_at(point_of(entry)) else fail Fault { reason: "is off the plan" }
  added = line.extend(feeder, at)
    else fail Fault { reason: "is less than {least_spacing} ft from another pole" }
  line.set_lead(added, lead_of(entry))
}

fn pole_named(name: Str, line: Line) -> Size? {
  index = if name == pole_name(0) { 0 } else { try (try name.strip_prefix("P")).to_int() }
  if 0 <= index < line.poles.size and pole_name(index) == name { index } else { none }
}

fn read_limits(limits: Node) -> Limits? fails Rejection {
  if not limits.has_value() { return none }

  // One that's left out would otherwise get its default, without a word.
  for name in ["longest_span", "wire_tension", "circuit", "pole_limit", "guy_rating"] {
    if not limits.at(name).has_value() {
      fail Rejection { message: "Its limits have no “{name}”." }
    }
  }

  limits.decode<Limits>() catch error {
    advice = if error.has_own_message() { " {error.reason}" } else { "" }
    fail Rejection { message: "Its “{error.path}” isn't valid.{advice}" }
  }
}
