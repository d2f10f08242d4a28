// A site and the work on it, as a GeoJSON file. README.md has the form.
import json
import ../line { Line }
import ../site { Site }
import ./ground { Rejection, read_ground }

// The refusals are on the site's parcels.
pub data JobFile { site: Site, line: Line }

pub fn read_job(text: Str) -> JobFile fails Rejection {
  // What's ignored may be any JSON at all.
  options = json.Options { allow_duplicates: true, keep_deeper_raw: true }
  doc = json.parse_with(text, options) catch _ { fail Rejection { message: "It isn't JSON." } }
  if doc.at("type").as_text() != "FeatureCollection" or doc.at("features").as_list() is none {
    fail Rejection { message: "It isn't a GeoJSON FeatureCollection." }
  }

  (site, tap) = read_ground(doc.at("features"))
  JobFile { site, line: Line(tap) }
}
