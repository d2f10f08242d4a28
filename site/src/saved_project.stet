// A project as it's kept in the browser. Earlier versions of the page saved this form too, so
// nothing in it may change its meaning. It's only used to load and save a `Project`.
import json { Json }
import ./geometry { Point }
import ./job_file/job_file { read_kept_site }
import ./limits { Limits }
import ./line { Line }
import ./place { Place }
import ./plan { Plan }

// A job with no `limits` has the project's `shared_limits`.
pub data SavedJob { line: Line, refusals: List<Text> = [], limits: Limits? = none }

// `map` is the site alone, as a job file.
pub data SavedSite { map: Frozen<Text>, job: SavedJob }

pub data SavedProject {
  // The made-up site that was last shown. It's on screen unless `shown` names an opened one.
  place: Place = :quarry_lane,
  // These matter only in work that was saved when all sites had one set of limits.
  shared_limits: Limits = Limits {},
  // A made-up site that isn't here has its example.
  jobs: Map<Place, SavedJob> = Map(),
  opened: Map<Text, SavedSite> = Map(),
  shown: Text? = none,
}

pub SavedProject is Json { shared_limits as "limits" }

// Reads saved text. A line checks its own rules as it's decoded, but doesn't know its site.
pub fn read_project(text: Str) -> SavedProject? {
  claim if result is some(project) {
    every place, job in project.jobs { job.fits(place.tap(), place.site().plan) }
  }

  claim if result is some(project) {
    every _, it in project.opened { it.is_sound() }
  }

  project = try json.try_decode<SavedProject>(text)
  is_sound = project.jobs.all((place, job) => job.fits(place.tap(), place.site().plan))
    and project.opened.all((_, it) => it.is_sound())
  if is_sound { project } else { none }
}

fn SavedSite.is_sound(self) -> Bool {
  file = read_kept_site(@map.value) catch _ { return false }
  @job.fits(file.line.poles[0].at, file.site.plan)
}

// Whether the line begins at this tap, and keeps to this plan.
fn SavedJob.fits(self, tap: Point, plan: Plan) -> Bool {
  claim result
    == (@line.poles[0].at == tap
      and every pole in @line.poles { pole.at.x <= plan.width and pole.at.y <= plan.height })

  @line.poles[0].at == tap and @line.poles.all(pole => plan.has(pole.at))
}
