import ../geometry { Point }
import ../lead { Lead }
import ../limits { Limits }
import ../line { Line }
import ../pull { Force, unbalanced_pull }
import ../site { Site }
import ./hindrance { Hazard, hazards_around }

// All that the search for one pole's guys needs to know of the line.
pub data Situation { pole: Point, pull: Force, hazards: List<Hazard> = [], set_lead: Lead? = none }

pub fn situation_at(line: Line, pole: Size, site: Site, limits: Limits) -> Situation {
  require pole < line.poles.size
  claim result.pole == line.poles[pole].at and result.set_lead == line.poles[pole].lead
  claim identical(result.pull, unbalanced_pull(line, pole, limits))
  claim result.hazards == hazards_around(line, pole, site)

  Situation {
    pole: line.poles[pole].at,
    pull: unbalanced_pull(line, pole, limits),
    hazards: hazards_around(line, pole, site),
    set_lead: line.poles[pole].lead,
  }
}
