// A site and the work on it, written as a job file.
import json { RawJson, Writer }
import ../geometry { Point }
import ../lead { Lead }
import ../limits { Limits }
import ../line { Line, pole_name, span_feet }
import ../plan { Plan }
import ../region { Region }
import ../site { Site }
import ../survey { Survey }
import ../wording { span_name }

pub fn job_text(site: Site, line: Line, limits: Limits) -> Text {
  features =
    site_features(site, line.poles[0].at, line.poles[0].lead) + line_features(site, line, limits)
  collection(site, "\"limits\":{json.encode(limits)},", features)
}

// The site alone, with no new line on it and no lead at its tap.
pub fn site_text(site: Site, tap: Point) -> Text {
  collection(site, "", site_features(site, tap, none))
}

fn collection(site: Site, members: Str, features: [Text]) -> Text {
  crs = site.crs.map(it => "\"crs\":{it},") else ""
  "\{\"type\":\"FeatureCollection\",{crs}{members}\"features\":[\n{features.join(",\n")}\n]}\n"
}

fn site_features(site: Site, tap: Point, tap_lead: Lead?) -> List<Text> {
  plan = site.plan
  var features = List<Text>()
  for it in site.parcels {
    properties = kind("parcel")
      .text("number", it.number)
      .text("owner", it.owner)
      .bool("refused", it.is_refused)
    features.push(polygon(properties, it.region, plan))
  }

  for way in site.ways {
    properties = kind(way.kind.name).text("name", way.name).int("width", 2 * way.half_width)
    center = [way.stretches[0].from] + way.stretches.map(stretch => stretch.to)
    features.push(line_string(properties, center, plan))
  }

  for it in site.obstacles {
    features.push(polygon(kind(it.kind.name).text("name", it.name), it.region, plan))
  }

  for farm in site.farms {
    features.push(point(kind("farm").text("name", farm.name), farm.meter, plan))
  }

  existing = site.existing_line
  features.push(line_string(kind("existing line"), [existing.from, existing.to], plan))
  features.push(point(with_lead(kind("tap"), tap_lead), tap, plan))
  features
}

fn line_features(site: Site, line: Line, limits: Limits) -> List<Text> {
  var features = List<Text>()
  for index, station in Survey(line, site, limits).stations {
    name = pole_name(index)
    if station.span is some(span) {
      pole = kind("pole").text("name", name).text("fed_from", pole_name(line.poles[index].feeder))
      wire = kind("span").text("name", span_name(line, index)).int("feet", span_feet(span))
      features.push(point(with_lead(pole, line.poles[index].lead), station.at, site.plan))
      features.push(line_string(wire, [span.from, span.to], site.plan))
    }

    for guy in station.bracing.guys() {
      features.push(point(kind("anchor").text("pole", name), guy.anchor, site.plan))
    }
  }

  features
}

fn kind(name: Str) -> Writer { json.object().text("kind", name) }

fn with_lead(take properties: Writer, lead: Lead?) -> Writer {
  if lead is some(feet) { properties.int("lead", feet) } else { properties }
}

fn point(take properties: Writer, at: Point, plan: Plan) -> Text {
  feature(properties, "Point", json.encode_raw(pair(at, plan)))
}

fn line_string(take properties: Writer, points: [Point], plan: Plan) -> Text {
  feature(properties, "LineString", json.encode_raw(points.map(at => pair(at, plan))))
}

// GeoJSON's rings go counterclockwise, and end where they began.
fn polygon(take properties: Writer, region: Region, plan: Plan) -> Text {
  ring = region.outline.reversed().map(at => pair(at, plan))
  feature(properties, "Polygon", json.encode_raw([ring + ring[..1]]))
}

fn pair(at: Point, plan: Plan) -> (Int, Int) {
  position = plan.position_of(at)
  (position.east, position.north)
}

fn feature(take properties: Writer, shape: Str, coordinates: RawJson) -> Text {
  json.fill(
    `{"type": "Feature", "properties": ?, "geometry": {"type": ?, "coordinates": ?}}`,
    properties.finish_raw(),
    shape,
    coordinates,
  )
}
