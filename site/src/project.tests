import json
import ./geometry { Point }
import ./helpers { Edit, at, edited }
import ./job_file/files { cedar_pole, cedar_road, geojson }
import ./job_file/job_file { read_job }
import ./saved_project { read_project }

// The text is put together by hand, in the form that earlier versions of the page saved.
test "a save is read just when its line begins at its own site's tap, whichever site is shown" (
  place: Place,
  shown: Place,
  edits: List<Edit>,
  anywhere: Point,
) {
  tap = place.example_line().poles[0].at
  others = Place.all.map(it => it.example_line().poles[0].at)
  for start in others + [anywhere, Point { ..tap, x: tap.x + 1 }, Point { ..tap, y: tap.y + 1 }] {
    line = edited(Line(start), edits)
    jobs = "[[\"{place.name}\",\{\"line\":{json.encode(line)}}]]"
    loaded = read_project("\{\"place\":\"{shown.name}\",\"jobs\":{jobs}}")
    expect loaded?.jobs.get(place)?.line == if start == tap { some(line) } else { none }
  }
}

fn cedar_file() -> JobFile {
  text = geojson(cedar_road() + [cedar_pole("P1", "Tap", 1900.0, 50.0)])
  read_job(text.replace(`"7-00"`, `"7-00","refused":true`)) catch _ { panic("it's sound") }
}

test "an opened site is shown with its own line and refusals, and leaves the others' alone" {
  before = Project().showing(:made_up(:mill_creek)).with_limits(Limits { longest_span: 300 })
  opened = before.with_opened("Cedar Road", cedar_file())
  expect opened.shown == :opened("Cedar Road") and opened.limits() == before.limits()
  expect opened.job()
    == Job { line: cedar_file().line, refusals: ["7-00"], limits: before.limits() }
  expect opened.source().site().with_refusals(["7-00"]) == cedar_file().site

  cleared = opened.with_line(Line(at(700, 890)))
  expect cleared.job().line.poles.size == 1
  expect cleared.showing(:made_up(:mill_creek)).job() == before.job()
  expect cleared.with_opened("Cedar Road", cedar_file()) == opened
  expect cleared.without_shown() == before and before.without_shown() == before
}

fn load(text: Str) -> Project? { read_project(text).map(saved => Project.restored(saved)) }

test "a saved site is read just when its map opens, and its line fits that" {
  project = Project().with_opened("Cedar Road", cedar_file()).showing(:made_up(:quarry_lane))
  text = json.encode(project.saved())
  expect load(text) == project
  (sound, damaged) = each((`"x":700`, `"x":701`), (`"x":1900`, `"x":2001`), ("driveway", "drive"))
  expect load(text.replace(sound, damaged)) is none
}

// What a person can do to a project. A site's number wraps round to one that's in the menu.
type Step =
  | go_to(u8)
  | open(is_named_for_a_place: Bool)
  | remove
  | change(Edit)
  | refuse
  | set_limits(Limits)
  | restore_example

fn after(project: Project, step: Step) -> Project {
  match step {
    :go_to(site) => project.showing(project.choices()[site % project.choices().size])
    :open(true) => project.with_opened("Mill Creek", cedar_file())
    :open(false) => project.with_opened("Cedar Road", cedar_file())
    :remove => project.without_shown()
    :change(it) => project.with_line(edited(project.job().line, [it]))
    :refuse => project.with_job(Job { ..project.job(), refusals: ["14-05"] })
    :set_limits(limits) => project.with_limits(limits)
    :restore_example => project.with_example()
  }
}

test "saving loses nothing, not even the menu's order, whatever has been done" (steps: List<Step>) {
  var project = Project()
  for step in steps {
    project = after(project, step)
    again = Project.restored(project.saved())
    expect again == project and again.choices() == project.choices()
  }

  expect load(json.encode(project.saved())) == project
}

test "a save that shows a site which it doesn't have opens at the last made-up one" {
  expect load(`{"place":"mill_creek","shown":"Ames"}`) == Project().showing(:made_up(:mill_creek))
}

test "an opened site's title is its name, unless that could be taken for another's" {
  names = ["Mill Creek", "Mill Creek (opened)", "Mill Creek East", "Elm (opened)"]
  expect names.map(name => Choice.opened(name).title())
    == ["Mill Creek (opened)", "Mill Creek (opened) (opened)", "Mill Creek East", "Elm (opened)"]
}

test "entering the limits that a site already has changes nothing, so it's no step of Undo" {
  expect Project().with_limits(Limits {}) == Project()
}
