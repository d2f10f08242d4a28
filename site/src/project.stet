// What's saved in the browser, and what Undo goes back to.
import json { Json }
import ./geometry { Point }
import ./limits { Limits }
import ./line { Line }
import ./place { Place }
import ./plan { Plan }

// The work on one site. `refusals` has the numbers of the parcels that the line has to keep off.
pub data Job { line: Line, refusals: List<Text> = [] }

// Whether the line begins at this tap, and keeps to this plan.
fn Job.fits(self, tap: Point, plan: Plan) -> Bool {
  claim result
    == (@line.poles[0].at == tap
      and every pole in @line.poles { pole.at.x <= plan.width and pole.at.y <= plan.height })

  @line.poles[0].at == tap and @line.poles.all(pole => plan.has(pole.at))
}

// The limits are the crew's, so they go with it from one site to the next.
pub data Project {
  place: Place = :quarry_lane,
  limits: Limits = Limits {},
  jobs: Map<Place, Job> = Map(),
}

pub Project is Json

// Reads saved text. A line checks its own rules as it's decoded, but doesn't know its site.
pub fn read_project(text: Str) -> Project? {
  claim if result is some(project) {
    every place, job in project.jobs { job.fits(place.tap(), place.site().plan) }
  }

  project = try json.try_decode<Project>(text)
  if project.jobs.all((place, job) => job.fits(place.tap(), place.site().plan)) {
    project
  } else {
    none
  }
}

// A site that hasn't been worked on has its example.
pub fn Project.job(self) -> Job { @jobs.get(@place) else Job { line: @place.example_line() } }

pub fn Project.with_job(self, job: Job) -> Project {
  var changed = self
  if job != @job() { changed.jobs[@place] = job }
  changed
}

pub fn Project.with_line(self, line: Line) -> Project { @with_job(Job { ..@job(), line }) }
