// The page's state, and every way of changing it.
import storage
import extra/undo { History }
import widgets/toasts
import ./clear_ground { clear_spots }
import ./geometry { Point, distance_squared }
import ./job_file/job_file { JobFile }
import ./lead { Lead }
import ./limits { Limits }
import ./line { Line, least_spacing }
import ./project { Choice, Job, Project }
import ./saved_project { read_project }
import ./survey { Survey }

// While a pole is dragged, the page shows this line. It's only saved when the pole is dropped.
data Drag { pole: Size, line: Line }

// A run of nudges to one pole is one move, so it's undone in one step.
data Move { before: Line, nudged: Size? }

live store = storage.slot(
  "project",
  Project().saved(),
  from_text: read_project,
  shows_notice: false,
  on.outside_change: forget_history(),
)

var history = History<Project>.new()
var drag: Drag? = none
var selection: Size? = none
pub var is_adding = false

// This is none unless the latest change moved a pole.
var last_move: Move? = none

live project = Project.restored(@store.value)
live job = @project.job()
pub live limits = @project.limits()
pub live choice = @project.shown
pub live menu = @project.choices()

// These are in steps, so that a change to the line doesn't make the site again.
pub live source = @project.source()
live bare_site = @source.site()
live refused = @job.refusals
pub live site = @bare_site.with_refusals(@refused)
pub live plan = @bare_site.plan

pub live line = @drag?.line else @job.line
pub live survey = Survey(@line, @site, @limits)

live line_before_move = if @line != @job.line { some(@job.line) } else { @last_move?.before }
pub live survey_before_move = @line_before_move.map(before => Survey(before, @site, @limits))

pub live selected = if @selection is some(pole) and pole < @line.poles.size {
  @selection
} else {
  none
}

// The pole that the next new one will be fed from.
pub live feeder: Size = @selected else @line.poles.size - 1

// These come from the saved line, so they're worked out once for a drag and not at every step.
pub live spots = if @selected is some(pole) {
  clear_spots(@job.line, pole, @site, @limits)
} else {
  List<Point>()
}

pub live is_dragging = @drag is not none
pub live is_unsaved = @store.has_failed
pub live can_undo = @history.can_undo()
pub live can_redo = @history.can_redo()

task report_unreadable_work {
  run while @store.is_unreadable

  notice = "The saved work couldn't be read, so it isn't what's shown. A change will replace it."
  toasts.show(notice, kind: :error, duration: 0s)
}

// Another tab has saved, and going back from here would erase its work.
fn forget_history() {
  @history.clear()
  (@drag, @selection, @last_move) = (none, none, none)
}

// A change to the line ends a drag, since that was made from the line as it used to be, unless the
// caller has brought the drag up to date. A limit can arrive just after a finger has picked up a
// pole, and the drag then goes on.
fn show(next: Project, keeps_drag: Bool = false) {
  is_elsewhere = next.shown != @choice or next.source() != @source
  if is_elsewhere or next.job().line.poles.size != @job.line.poles.size { @selection = none }
  if not keeps_drag and (is_elsewhere or next.job().line != @job.line) { @drag = none }
  @last_move = none
  @store.set(next.saved())
}

// Every change but Undo and Redo is made here. Each is a step of Undo, unless it joins the last.
fn commit(next: Project, joins_last_step: Bool = false, keeps_drag: Bool = false) {
  if next == @project { return }
  if not joins_last_step { @history.record(@project) }
  show(next, keeps_drag: keeps_drag)
}

// Commits a line in which one pole has moved. The panel compares it with the line before.
fn commit_move(moved: Line, nudged: Size? = none) {
  if moved == @job.line { return }
  run = if nudged is not none and @last_move?.nudged == nudged { copy @last_move } else { none }
  move = run else Move { before: @job.line, nudged }
  commit(@project.with_line(moved), joins_last_step: run is not none)
  @last_move = move
}

pub fn undo_change() {
  var earlier = copy @project
  if @history.undo(edit earlier) { show(earlier) }
}

pub fn redo_change() {
  var later = copy @project
  if @history.redo(edit later) { show(later) }
}

pub fn set_limits(limits: Limits) { commit(@project.with_limits(limits)) }

pub fn go_to(choice: Choice) { commit(@project.showing(choice)) }

pub fn open_site(name: Str, file: JobFile) { commit(@project.with_opened(name, file)) }

pub fn remove_site() { commit(@project.without_shown()) }

pub fn restore_example() { commit(@project.with_example()) }

// The tap stays, and so does its lead.
pub fn clear_line() {
  var bare = Line(@line.poles[0].at)
  bare.set_lead(0, @line.poles[0].lead)
  commit(@project.with_line(bare))
}

pub fn set_refused(parcel: Str, is_refused: Bool) {
  var refusals = @job.refusals.filter(other => other != parcel)
  if is_refused { refusals.push(parcel) }
  commit(@project.with_job(Job { ..@job, refusals }))
}

// A lead can arrive just after a finger has picked up a pole, and the drag then goes on with it.
pub fn set_lead(pole: Size, lead: Lead?) {
  var changed = copy @job.line
  changed.set_lead(pole, lead)
  if edit @drag is some(held) { held.line.set_lead(pole, lead) }
  commit(@project.with_line(changed), keeps_drag: true)
}

pub fn select(pole: Size?) { @selection = pole }

pub fn begin_drag(pole: Size) { @drag = Drag { pole, line: @job.line } }

// A pole that's dragged too close to another waits where it last had room.
pub fn drag_to(point: Point) {
  if edit @drag is some(held) { _ = held.line.move(held.pole, point) }
}

pub fn drop() {
  dropped = replace(edit @drag, none) else return
  commit_move(dropped.line)
}

pub fn move_to_clear_ground(pole: Size) {
  var moved = copy @job.line
  from = moved.poles[pole].at
  nearest = @spots.min_by(spot => distance_squared(from, spot)) else return
  if moved.move(pole, nearest) { commit_move(moved) }
}

pub fn cancel_drag() { @drag = none }

pub fn nudge(pole: Size, east: Int, south: Int) {
  if pole == 0 { return explain_tap() }
  var moved = copy @job.line
  from = moved.poles[pole].at
  to = @plan.point(from.x + east, from.y + south) else return
  if not moved.move(pole, to) { return explain_spacing() }
  commit_move(moved, nudged: pole)
}

pub fn set_adding(is_on: Bool) { @is_adding = is_on }

pub fn add_pole(at: Point) {
  var longer = copy @job.line
  added = longer.extend(@feeder, at) else return explain_spacing()
  commit(@project.with_line(longer))
  @selection = added
}

// This is how a pole is added without a pointer. It goes toward a farm that's still unserved.
pub fn add_next_pole() {
  from = @line.poles[@feeder].at
  goal =
    @survey.services.first_where(service => service.pole is none)?.farm.meter else @plan.middle()

  // Rounding to whole feet can lengthen a span, so it aims a foot short of the limit.
  add_pole(from.toward(goal, F64(max(@limits.longest_span - 1, least_spacing + 1))))
}

pub fn split_span(pole: Size, at: Point) {
  var longer = copy @job.line
  if not longer.split(pole, at) { return explain_spacing() }
  commit(@project.with_line(longer))
  @selection = pole
}

pub fn remove_pole(pole: Size) {
  if pole == 0 { return explain_tap() }
  var shorter = copy @job.line
  shorter.remove(pole)
  commit(@project.with_line(shorter))
}

pub fn explain_tap() {
  toasts.show("The tap is an existing pole, so it stays where it is.")
}

fn explain_spacing() {
  toasts.show("Poles have to stand at least {least_spacing} ft apart.")
}
