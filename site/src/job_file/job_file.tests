import random
import ../helpers { at }
import ../sheet/staking_list { stakes }
import ../survey { Survey }
import ./files {
  Drawn, ames, cedar_pole, cedar_road, drawn, geojson, verdict, with_crs, with_member,
}
import ./writing { job_text }

const cedar = geojson(cedar_road())
const first = cedar_pole("P1", "Tap", 880.0, 170.0)

const limits_text = `{"longest_span":300,"wire_tension":700,"circuit":"two_phase",`
  + `"pole_limit":600,"guy_rating":3000}`

test "the poles are read in order, each fed from the one that it names" {
  poles = [first, cedar_pole("P2", "Tap", 700.0, 300.0), cedar_pole("P3", "P1", 2000.0, 0.0)]
  line = read_job(geojson(poles + cedar_road())).line
  expect line.poles.map(it => (it.at, it.feeder))
    == [(at(700, 890), 0), (at(880, 830), 0), (at(700, 700), 0), (at(2000, 1000), 1)]
}

test "a line that breaks its rules rejects the file" {
  unfed = "has to be fed from the tap or an earlier pole."
  (second, expected) = each(
    (
      cedar_pole("P3", "P1", 990.0, 170.0),
      "P3, has to be named P2, since the poles are numbered in order.",
    ),
    (cedar_pole("P2", "P2", 990.0, 170.0), "P2, {unfed}"),
    (cedar_pole("P2", "P0", 990.0, 170.0), "P2, {unfed}"),
    (cedar_pole("P2", "P-1", 990.0, 170.0), "P2, {unfed}"),
    (cedar_pole("P2", "", 990.0, 170.0), "P2, has a blank “fed_from”."),
    (cedar_pole("P2", "P1", 929.0, 170.0), "P2, is less than 50 ft from another pole."),
    (cedar_pole("P2", "P1", 2001.0, 170.0), "P2, is off the plan."),
    (cedar_pole("P2", "P1", 990.0, -1.0), "P2, is off the plan."),
  )
  expect verdict(geojson(cedar_road() + [first, second])) == "Feature 14, {expected}"
}

fn with_lead(kind: Str, lead: Str) -> Text {
  property = "\"kind\":\"{kind}\""
  geojson(cedar_road() + [first]).replace(property, "{property},\"lead\":{lead}")
}

test "a pole or the tap may have a lead, and on anything else it's ignored" {
  (text, feet) = each(("10", 10), ("60", 60), ("40.0", 40), ("null", 0))
  leads = [with_lead("tap", text), with_lead("pole", text), with_lead("parcel", `"far"`)].map(
    file => read_job(file).line.poles.map(it => it.lead else 0)
  )
  expect leads == [[feet, 0], [0, feet], [0, 0]]
}

test "a lead that the field wouldn't take, or that isn't a number, rejects the file" {
  lead = each("9", "61", "22.5", "0", "-40", "1e300", "1e999", `"40"`, `""`, "true", "[40]")
  reason = "needs a whole number from 10 to 60 for its “lead”."
  expect verdict(with_lead("tap", lead)) == "Feature 12, the tap, {reason}"
  expect verdict(with_lead("pole", lead)) == "Feature 13, P1, {reason}"
}

test "the tap's lead is checked in its turn among the site's features" {
  faulty = cedar_pole("P2", "Tap", 880.0, 170.0)
  text = geojson([faulty] + cedar_road() + [drawn("barn", "", [(0.0, 0.0)])])
  expect verdict(text.replace(`"tap"`, `"tap","lead":9`)).starts_with("Feature 13, the tap, needs")
}

test "poles don't count toward the limit of 500 features" {
  features = cedar_road()
  expect verdict(geojson(features + List.filled(488, features[9]) + [first])) == "opens"
}

test "a file has all of the limits, or none" {
  expect read_job(cedar).limits is none
  expect read_job(with_member(cedar, "limits", limits_text)).limits == Limits {
    longest_span: 300,
    wire_tension: 700,
    circuit: :two_phase,
    pole_limit: 600,
    guy_rating: 3000,
  }

  expect verdict(with_member(cedar, "limits", limits_text.replace("pole_limit", "pole")))
    == "Its limits have no “pole_limit”."
  expect verdict(with_member(cedar, "limits", "7")) == "Its limits have no “longest_span”."
}

test "a limit that breaks its rules rejects the file" {
  expect verdict(with_member(cedar, "limits", limits_text.replace(":300,", ":49,")))
    == "Its “limits.longest_span” isn't valid. Enter a whole number from 50 to 2000."
  (sound, broken, name) = each(
    ("700", "700.5", "wire_tension"),
    ("two_phase", "six_phase", "circuit"),
    ("600", `"600"`, "pole_limit"),
    ("3000", "50001", "guy_rating"),
  )
  expect verdict(with_member(cedar, "limits", limits_text.replace(sound, broken)))
    .starts_with("Its “limits.{name}” isn't valid.")
}

fn in_meters(code: Int) -> Text {
  "Its “crs” is EPSG:{code}. Its coordinates must be feet, not meters."
}

test "of all the EPSG codes near those in meters, just those are rejected, in either spelling" {
  (first_code, last_code) = each((3857, 3857), (6330, 6348), (26901, 26923), (32601, 32660))
  prefix = each("EPSG:", "urn:ogc:def:crs:EPSG::")
  for code in first_code - 20..=last_code + 20 {
    expect verdict(with_crs(geojson(ames()), "{prefix}{code}"))
      == if first_code <= code <= last_code { in_meters(code) } else { "opens" }
  }
}

test "a crs that only has such a code in it, or is any other JSON, is taken as feet" (
  other: json.Sample,
) {
  for name in ["EPSG:269150", "EPSG:385", "EPSG:13857", "ESRI:26915", "26915", "EPSG:", ""] {
    expect verdict(with_crs(geojson(ames()), name)) == "opens"
  }

  crs = json.fill(`{"type":"link","properties":{"href":?}}`, other.tree())
  expect verdict(with_member(geojson(ames()), "crs", crs)) == "opens"
}

test "a crs may be its bare name, and meters are blamed before a plan that seems too small" {
  expect verdict(with_member(geojson(ames()), "crs", `" EPSG:26915 "`)) == in_meters(26915)
  small = ames().map(it => Drawn { ..it, points: it.points.map(p => (p.0 / 20.0, p.1 / 20.0)) })
  expect verdict(with_crs(geojson(small), "EPSG:26915")) == in_meters(26915)
}

test "the README's example opens, is ready to stake, and is saved as it's shown" {
  example = (readme.cut_text("```json").1 else "").cut_text("```").0
  job = read_job(example)
  limits = job.limits else panic("it has limits")
  expect job.line.poles.size == 2 and Survey(job.line, job.site, limits).warning_count() == 0
  saved = json.parse(job_text(job.site, job.line, limits))
  shown = json.parse(example)
  expect saved.at("limits").equals(shown.at("limits"))
  for feature in shown.at("features").items() {
    expect saved.at("features").items().any(it => it.equals(feature))
  }
}

const readme: Str = embed "../../../README.md"

const damage = [
  "null", "0", "-1", "640110", "2150700.5", "2155280", "1e300", "[]", "[[]]", "\{}", `""`, "true",
  `"pole"`, `"tap"`, `"pond"`, `"creek"`, `"Point"`, `"MultiPolygon"`, `"P1"`,
]

// Each change puts another value in place of a number or a text, so the file is still mostly JSON.
test "a damaged file is rejected or opens, and what opens can be listed and saved" (seed: u64) {
  var rng = random.new(seed)
  sound = read_job(geojson(cedar_road() + [first, cedar_pole("P2", "P1", 1060.0, 170.0)]))
  var parts = job_text(sound.site, sound.line, Limits {}).split(',').list().map(it => "{it}")
  for _ in 0..=rng.below(3) {
    edit part = parts[rng.below(parts.size)]
    value = part.cut_last(':').1 else part[..]
    core = value.replace("[", "").replace("]", "").replace("}", "").replace("\n", "")
    nearby = core.to_int().map(feet => "{feet + rng.below(1001) - 500}")
    other = if nearby is some(it) and rng.below(4) > 0 {
      it
    } else {
      damage[rng.below(damage.size)]
    }

    if not core.is_empty() { part = part.replace(core, other) }
  }

  job = read_job(parts.join(",")) catch rejection {
    expect rejection.message.ends_with(".")
    return
  }

  limits = job.limits else Limits {}
  expect stakes(Survey(job.line, job.site, limits), job.line, job.site, limits).size >= 1
  expect read_job(job_text(job.site, job.line, limits)) == JobFile { ..job, limits }
}
