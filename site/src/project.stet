// What's saved in the browser, and what Undo goes back to.
import json { Json }
import ./limits { Limits }
import ./line { Line }
import ./place { Place }

// The work on one site. `refusals` has the numbers of the parcels that the line has to keep off.
pub data Job { line: Line, refusals: List<Text> = [] }

// The limits are the crew's, so they go with it from one site to the next.
pub data Project {
  place: Place = :quarry_lane,
  limits: Limits = Limits {},
  jobs: Map<Place, Job> = Map(),
}

pub Project is Json

// Reads saved text. A line checks its own rules as it's decoded, but doesn't know its site.
pub fn read_project(text: Str) -> Project? {
  claim if result is some(project) {
    every place, job in project.jobs { job.line.poles[0].at == place.tap() }
  }

  project = try json.try_decode<Project>(text)
  if project.jobs.all((place, job) => job.line.poles[0].at == place.tap()) { project } else { none }
}

// A site that hasn't been worked on has its example.
pub fn Project.job(self) -> Job { @jobs.get(@place) else Job { line: @place.example_line() } }

pub fn Project.with_job(self, job: Job) -> Project {
  var changed = self
  if job != @job() { changed.jobs[@place] = job }
  changed
}

pub fn Project.with_line(self, line: Line) -> Project { @with_job(Job { ..@job(), line }) }
