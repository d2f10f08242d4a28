// What's saved in the browser, and what Undo goes back to.
import json { Json }
import ./geometry { Point }
import ./job_file/job_file { JobFile, read_kept_site }
import ./job_file/writing { site_text }
import ./limits { Limits }
import ./line { Line }
import ./place { Place }
import ./plan { Plan }
import ./site { Site }

// The work on one site. `refusals` has the numbers of the parcels that the line has to keep off.
// `limits` is none until the site has been given its own.
pub data Job { line: Line, refusals: List<Text> = [], limits: Limits? = none }

// Whether the line begins at this tap, and keeps to this plan.
fn Job.fits(self, tap: Point, plan: Plan) -> Bool {
  claim result
    == (@line.poles[0].at == tap
      and every pole in @line.poles { pole.at.x <= plan.width and pole.at.y <= plan.height })

  @line.poles[0].at == tap and @line.poles.all(pole => plan.has(pole.at))
}

// A site that came from a file. `map` is the site alone, as a job file, so it's checked again
// whenever it's loaded. It's frozen so that the steps of Undo can share it.
pub data Opened { map: Frozen<Text>, job: Job }

fn Opened.is_sound(self) -> Bool {
  file = read_kept_site(@map.value) catch _ { return false }
  @job.fits(file.line.poles[0].at, file.site.plan)
}

const opened_mark = " (opened)"

// An entry of the site menu. An opened site is known by its name.
pub type Choice = made_up(Place) | opened(Text)

// What the menu calls it. No two entries have the same title.
pub fn Choice.title(self) -> Text {
  :opened(name) = self else return @name()
  is_taken = Place.all.any(place => place.title == name.replace(opened_mark, ""))
  if is_taken { name + opened_mark } else { name }
}

pub fn Choice.name(self) -> Text {
  match self {
    :made_up(place) => place.title
    :opened(name) => name
  }
}

pub data Project {
  // This is the made-up site that was last shown. It's on screen unless `shown` names an opened
  // one.
  place: Place = :quarry_lane,
  // These are for a site that has none of its own, and nothing changes them. They're the defaults,
  // except in work that was saved by a version of the page with one set for all sites.
  starting_limits: Limits = Limits {},
  jobs: Map<Place, Job> = Map(),
  opened: Map<Text, Opened> = Map(),
  shown: Text? = none,
}

pub Project is Json { starting_limits as "limits" }

// Reads saved text. A line checks its own rules as it's decoded, but doesn't know its site.
pub fn read_project(text: Str) -> Project? {
  claim if result is some(project) {
    every place, job in project.jobs { job.fits(place.tap(), place.site().plan) }
  }

  claim if result is some(project) {
    every _, it in project.opened { it.is_sound() }
  }

  project = try json.try_decode<Project>(text)
  is_sound = project.jobs.all((place, job) => job.fits(place.tap(), place.site().plan))
    and project.opened.all((_, it) => it.is_sound())
  if is_sound { project } else { none }
}

pub fn Project.choice(self) -> Choice {
  if @shown is some(name) and @opened.has(name) { :opened(name) } else { :made_up(@place) }
}

pub fn Project.choices(self) -> List<Choice> {
  Place.all.map(place => Choice.made_up(place)) + @opened.keys().map(name => Choice.opened(name))
}

// Whether every site but this one is still in the menu, with all that its lists are made from.
spec fn Project.keeps_all_but(self, choice: Choice, before: Project) -> Bool {
  every other: Choice { other == choice or @work_on(other) == before.work_on(other) }
}

// What would be on screen if this site were chosen. It's none if there's no such site.
spec fn Project.work_on(self, choice: Choice) -> (Source, Job, Limits)? {
  if choice is :opened(name) and not @opened.has(name) { return none }
  there = @showing(choice)
  (there.source(), there.job(), there.limits())
}

pub fn Project.showing(self, choice: Choice) -> Project {
  claim identical(result, Project { ..self, place: result.place, shown: result.shown })

  match choice {
    :made_up(place) => Project { ..self, place, shown: none }
    :opened(name) => Project { ..self, shown: name }
  }
}

// What the shown site is made from. Reading a map takes a while, and this says when to do it again.
pub type Source = made_up(Place) | map(Frozen<Text>)

pub fn Project.source(self) -> Source {
  if @shown is some(name) and @opened.get(name) is some(it) {
    :map(it.map)
  } else {
    :made_up(@place)
  }
}

pub fn Source.site(self) -> Site {
  match self {
    :made_up(place) => place.site()
    :map(text) =>
      (read_kept_site(text.value) catch _ { panic("a map is checked as it's loaded") }).site
  }
}

// A made-up site that hasn't been worked on has its example.
pub fn Project.job(self) -> Job {
  if @shown is some(name) and @opened.get(name) is some(it) { return it.job }
  @jobs.get(@place) else Job { line: @place.example_line() }
}

pub fn Project.limits(self) -> Limits { @job().limits else @starting_limits }

pub fn Project.with_job(self, job: Job) -> Project {
  claim result.keeps_all_but(@choice(), self) and result.job() == job

  var changed = self
  if @shown is some(name) and edit changed.opened.get(name) is some(it) {
    it.job = job
  } else if job != @job() {
    changed.jobs[@place] = job
  }

  changed
}

pub fn Project.with_line(self, line: Line) -> Project {
  claim result.keeps_all_but(@choice(), self) and result.limits() == @limits()

  @with_job(Job { ..@job(), line })
}

// Puts back a made-up site's example, with no refusals.
pub fn Project.with_example(self) -> Project {
  claim result.keeps_all_but(@choice(), self) and result.limits() == @limits()

  :made_up(place) = @choice() else return self
  @with_job(Job { ..@job(), line: place.example_line(), refusals: [] })
}

pub fn Project.with_limits(self, limits: Limits) -> Project {
  claim result.keeps_all_but(@choice(), self) and result.limits() == limits

  if limits == @limits() { self } else { @with_job(Job { ..@job(), limits }) }
}

// Shows a file's site, in place of any that was opened under this name.
pub fn Project.with_opened(self, name: Str, file: JobFile) -> Project {
  claim result.keeps_all_but(:opened(name), self)
  claim result.limits() == (file.limits else @limits())

  refusals = file.site.parcels.filter(parcel => parcel.is_refused).map(parcel => parcel.number)
  map = site_text(file.site.with_refusals([]), file.line.poles[0].at)
  job = Job { line: file.line, refusals, limits: file.limits else @limits() }
  var changed = Project { ..self, shown: name }
  changed.opened[name] = Opened { map: Frozen.of(map), job }
  changed
}

// Removes the opened site that's shown, if one is.
pub fn Project.without_shown(self) -> Project {
  claim result.keeps_all_but(@choice(), self)

  var changed = Project { ..self, shown: none }
  changed.opened.retain((name, _) => name != @shown)
  changed
}
