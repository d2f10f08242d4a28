// The rules for a pole's guys, the ground that it stands on and its service wires.
import ../geometry { Point }
import ../guys/bracing { Bracing, first_run_into }
import ../limits { Limits }
import ../line { Line }
import ../service { Service, serves }
import ../site { Site }
import ./span_warnings { span_warnings }
import ./warning { Warning }
import ./warning_spec { has_refused_service }

// All of a pole's warnings, in the order in which they're listed. `bracings` has every pole's,
// since one pole's guys can run into another's.
pub fn warnings_at(
  line: Line,
  index: Size,
  bracings: [Bracing],
  site: Site,
  limits: Limits,
) -> List<Warning> {
  require index < line.poles.size == bracings.size

  var warnings = guy_warnings(bracings, index)
  warnings.append(ground_warnings(line.poles[index].at, site))
  warnings.append(anchor_warnings(bracings[index], site))
  if index > 0 { warnings.append(span_warnings(line, index, site, limits)) }
  warnings.append(service_warnings(line, index, site))
  warnings
}

pub fn guy_warnings(bracings: [Bracing], index: Size) -> List<Warning> {
  require index < bracings.size

  var warnings = List<Warning>()
  if bracings[index] is :impossible(hindrance) { warnings.push(:unguyed(hindrance)) }
  if first_run_into(bracings, index) is some(other) { warnings.push(:clashing_guys(other)) }
  warnings
}

pub fn ground_warnings(pole: Point, site: Site) -> List<Warning> {
  var warnings = List<Warning>()
  if site.obstruction_at(pole) is some(name) { warnings.push(:misplaced(name)) }
  if not site.is_mapped(pole) { warnings.push(:unmapped_pole) }
  warnings
}

// These are about guys too, but are listed after those for the ground under the pole.
pub fn anchor_warnings(bracing: Bracing, site: Site) -> List<Warning> {
  if bracing.has_unmapped_anchor(site) { [:unmapped_anchor] } else { [] }
}

pub fn service_warnings(line: Line, index: Size, site: Site) -> List<Warning> {
  require index < line.poles.size
  claim result.all(it => it is :refused_service(_, _))
  claim result.any(it => it is :refused_service(_, _)) == has_refused_service(line, index, site)

  var warnings = List<Warning>()
  for farm in site.farms {
    if not serves(line, index, farm) { continue }
    if service_warning(Service(line, farm), site) is some(warning) { warnings.push(warning) }
  }

  warnings
}

pub fn service_warning(service: Service, site: Site) -> Warning? {
  :refused_service(service.farm.name, try service.refuser(site))
}
