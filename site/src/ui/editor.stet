// The face as it's shown, which includes whatever is being painted or dragged right now.
import widgets/toasts
import ../editing/draft { Draft, Refused }
import ../editing/gesture { Gesture, Press, Tool }
import ../editing/targets { Target, targets_on }
import ../fitter/fit { fit }
import ../rules/geometry { Point }
import ../rules/settings { Panel }
import ../words/sentences { about_refused_edit }
import ./totals
import ./workspace

pub var tool = Tool.select

// What was last selected. Its face is known by both place and name, since faces can change places.
data Pick { target: Target, face_index: Size, face_name: Text }

var picked: Pick? = none
var begun: Gesture? = none
var aimed: Point? = none

// A gesture is dropped if the face changes under it, as by Undo or from another tab.
pub live gesture: Gesture? = if @begun is some(it)
    and it.press.is_current(workspace.job, workspace.face) {
  it
} else {
  none
}

pub live face = @gesture?.draft.face else workspace.face
pub live roof = workspace.job.roof(@face)

// The face's layout with no limits, and the part of it that's placed.
pub live full = fit(@roof, @face.style)
pub live outcome = totals.outcomes[workspace.face_index]
pub live is_held_back = @outcome.panel_count() < @full.panel_count()
live shown = @full.layout()?.arrangement()

live limits = totals.sale.limits_on(workspace.face_index)

// With no layout, the pins are still there to be moved or unpinned.
pub live panels = if @outcome is :offered(layout) { layout.panels } else { @face.pins }

// The rest of the full layout.
pub live spares = if @is_held_back and @outcome is :offered(_) and @full is :offered(layout) {
  placed = Set.of(@panels)
  layout.panels.filter(panel => not placed.has(panel))
} else {
  List<Panel>()
}

pub live selected: Target? = if @gesture is some(it) {
  it.draft.selected
} else if @picked is some(pick)
    and pick.face_index == workspace.face_index
    and pick.face_name == @face.name
    and pick.target.is_on(@face, @panels) {
  pick.target
} else {
  none
}

// Where the keyboard uses a tool. It starts in the middle of the face.
pub live aim = workspace.roof.bounds.nearest_to(@aimed else workspace.roof.bounds.center())

pub fn select(target: Target?) {
  (face_index, face_name) = (workspace.face_index, workspace.face.name)
  @picked = target.map(it => Pick { target: it, face_index, face_name })
}

// `step` is 1 to go forward, or -1 to go back.
pub fn select_next(step: Int) {
  targets = targets_on(@face, @panels)
  now = targets.find_where(target => some(target) == @selected) else min(-step, 0)
  select(targets[(now + step).floor_mod(targets.size)])
}

pub fn take_tool(chosen: Tool) {
  @begun = none
  @tool = chosen
}

pub fn move_aim(offset: Point) { @aimed = @aim.plus(offset) }

// Every edit starts from the saved face, so this drops any gesture that's under way.
fn start_draft() -> Draft {
  @begun = none
  Draft { face: @face, shown: @shown, limits: @limits, selected: @selected }
}

pub fn press_at(at: Point, slack: Size) {
  draft = start_draft()
  @begun = Gesture(Press {
    tool: @tool,
    job: workspace.job,
    draft,
    roof: @roof,
    panels: @panels,
    spares: @spares,
    at,
    slack,
  })
}

pub fn drag_to(point: Point) {
  if edit @begun is some(it) { it.move_to(point) }
}

pub fn cancel() { @begun = none }

pub fn release() {
  finished = copy @gesture
  @begun = none
  if finished is some(it) {
    keep(it.draft)
    if it.refused is some(reason) { explain(reason) }
  }
}

// Makes an edit that comes from a key, a button or a field. It may change no pin but the selected
// one, which app.stet claims of every caller.
pub fn apply(make_change: fn(edit Draft) fails Refused) {
  was = start_draft()
  var draft = copy was
  make_change(edit draft) catch reason { return explain(reason) }
  keep_edit(was, draft)
}

pub fn unpin(chosen: [Panel]) {
  var draft = start_draft()
  draft.unpin(chosen)
  keep(draft)
}

fn keep_edit(was: Draft, now: Draft) {
  if now != was { keep(now) }
}

fn keep(draft: Draft) {
  workspace.set_face(draft.face)
  select(draft.selected)
}

fn explain(reason: Refused) { toasts.show(about_refused_edit(reason), kind: :warning) }
