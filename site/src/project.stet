// Every site in the menu, with the work on it. This is what Undo goes back to.
import ./job_file/job_file { JobFile, read_kept_site }
import ./job_file/writing { site_text }
import ./limits { Limits }
import ./line { Line }
import ./place { Place }
import ./saved_project { SavedJob, SavedProject, SavedSite }
import ./site { Site }

part project_saving

const opened_mark = " (opened)"

// An entry of the site menu. An opened site is known by its name.
pub type Choice = made_up(Place) | opened(Text)

// What the menu calls it. No two entries have the same title.
pub fn Choice.title(self) -> Text {
  :opened(name) = self else return @name()
  is_taken = Place.all.any(place => place.title == name.replace(opened_mark, ""))
  if is_taken { name + opened_mark } else { name }
}

pub fn Choice.name(self) -> Text {
  match self {
    :made_up(place) => place.title
    :opened(name) => name
  }
}

// What a site is made from. A map is the site alone, as a job file. Reading one takes a while, and
// this says when to do it again. It's frozen so that the steps of Undo can share it.
pub type Source = made_up(Place) | map(Frozen<Text>)

pub fn Source.site(self) -> Site {
  match self {
    :made_up(place) => place.site()
    :map(text) =>
      (read_kept_site(text.value) catch _ { panic("a map is checked as it's loaded") }).site
  }
}

// The work on one site. `refusals` has the numbers of the parcels that the line has to keep off.
pub data Job { line: Line, refusals: List<Text> = [], limits: Limits = Limits {} }

// All that a site's lists are made from.
data Entry { source: Source, job: Job }

pub type Project {
  // These are in the menu's order.
  sites: Map<Choice, Entry>,
  pub readonly shown: Choice,
  // The made-up site that was last shown, which comes back when an opened one is removed.
  last_place: Place,
}
  // The menu has the site that's shown, and every made-up one.
  claim @sites.has(@shown)
  claim every place: Place { @sites.has(:made_up(place)) }
  claim every choice, it in @sites {
    if choice is :made_up(place) { it.source == :made_up(place) } else { it.source is :map(_) }
  }
  claim if @shown is :made_up(place) { @last_place == place }

pub fn Project.new() -> Project { Project.restored(SavedProject {}) }

pub fn Project.choices(self) -> List<Choice> { @sites.keys() }

fn Project.on_screen(self) -> read Entry {
  @sites.get(@shown) else panic("the site that's shown is in the menu")
}

pub fn Project.source(self) -> Source { @on_screen().source }
pub fn Project.job(self) -> Job { @on_screen().job }
pub fn Project.limits(self) -> Limits { @on_screen().job.limits }

// Whether every site but this one is still in the menu, with all that its lists are made from.
spec fn Project.keeps_all_but(self, choice: Choice, before: Project) -> Bool {
  every other: Choice {
    other == choice or @sites.get(other) == before.sites.get(other)
  }
}

pub fn Project.showing(self, choice: Choice) -> Project {
  require @sites.has(choice)
  claim identical(result.sites, @sites) and result.shown == choice

  last_place = if choice is :made_up(place) { place } else { @last_place }
  Project { ..self, shown: choice, last_place }
}

pub fn Project.with_job(self, job: Job) -> Project {
  claim result.keeps_all_but(@shown, self) and result.job() == job

  var changed = self
  changed.sites[@shown] = Entry { source: @source(), job }
  changed
}

pub fn Project.with_line(self, line: Line) -> Project {
  claim result.keeps_all_but(@shown, self) and result.limits() == @limits()

  @with_job(Job { ..@job(), line })
}

// Puts back a made-up site's example, with no leads or refusals.
pub fn Project.with_example(self) -> Project {
  claim result.keeps_all_but(@shown, self) and result.limits() == @limits()

  :made_up(place) = @shown else return self
  @with_job(Job { line: place.example_line(), limits: @limits() })
}

pub fn Project.with_limits(self, limits: Limits) -> Project {
  claim result.keeps_all_but(@shown, self) and result.limits() == limits

  @with_job(Job { ..@job(), limits })
}

// Shows a file's site, in place of any that was opened under this name.
pub fn Project.with_opened(self, name: Str, file: JobFile) -> Project {
  claim result.keeps_all_but(:opened(name), self)
  claim result.limits() == (file.limits else @limits())

  refusals = file.site.parcels.filter(parcel => parcel.is_refused).map(parcel => parcel.number)
  map = site_text(file.site.with_refusals([]), file.line.poles[0].at)
  job = Job { line: file.line, refusals, limits: file.limits else @limits() }
  var changed = self
  changed.sites[:opened(name)] = Entry { source: :map(Frozen.of(map)), job }
  changed.showing(:opened(name))
}

// Removes the site that's shown, unless it's a made-up one.
pub fn Project.without_shown(self) -> Project {
  claim result.keeps_all_but(@shown, self)

  if @shown is :made_up(_) { return self }
  var changed = @showing(:made_up(@last_place))
  changed.sites.retain((choice, _) => choice != @shown)
  changed
}
