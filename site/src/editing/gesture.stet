// One press of the pointer on the plan, from when it goes down until it's let go.
import ../fitter/refusals { clash_of }
import ../job/job { Face, Job }
import ../job/shade { merged, stroke }
import ../rules/geometry { Point, Rect, Segment }
import ../rules/marks { MarkKind }
import ../rules/roof { Roof }
import ../rules/settings { Orientation, Panel }
import ./draft { Draft, Refused, strands_no_mark, touches_face }
import ./painting { brush_shade, dragged_block, erase, paint, stamp }
import ./placing { centered_on, drawn_to, eased_in, lined_up }
import ./targets { Target, panel_at, target_at }

// Whatever is drawn by hand lands on a grid of this many inches.
pub const grid = 3

pub type Tool = select | paint(MarkKind) | pin | erase

// How things stood at the press. `draft` has one of the job's faces, and `roof` is that face's.
// `slack` is how many inches an aim may be off by.
pub data Press {
  tool: Tool,
  job: Job,
  draft: Draft,
  roof: Roof,
  panels: List<Panel>,
  spares: List<Panel>,
  at: Point,
  slack: Size,
}

// Whether all that the gesture depends on is still as it was. That's its face and the settings, or
// the whole job once panels are sold, since what a pin may do then depends on the other faces too.
pub fn Press.is_current(self, job: Job, face: Face) -> Bool {
  is_sold = @job.sold is not none or job.sold is not none
  face == @draft.face and (if is_sold { job == @job } else { job.roof(face) == @roof })
}

pub type Gesture {
  pub readonly press: Press,
  // What letting go now would leave, and why that isn't what was asked for, if it isn't.
  pub readonly draft: Draft,
  pub readonly refused: Refused? = none,
  latest: Point,
  is_drag: Bool = false,
  brushed: List<Rect> = [],
}
  claim leaves_pins_put(@press, @draft, @is_drag)
  claim if @press.tool == :select { strands_no_mark(@press.draft.face, @draft.face) }

// Only the pin tool, or dragging a panel, changes a pin, and then it's the one that was pressed on.
spec fn leaves_pins_put(press: Press, draft: Draft, is_drag: Bool) -> Bool {
  moves_a_panel = press.tool == :select and is_drag and draft.selected is some(:panel(_))
  if press.tool == :pin or moves_a_panel {
    every pin in press.draft.face.pins { draft.face.pins.has(pin) or is_pressed_on(press, pin) }
  } else {
    draft.face.pins == press.draft.face.pins
  }
}

spec fn is_pressed_on(press: Press, panel: Panel) -> Bool {
  0 <= press.at.x - panel.at.x <= press.roof.hardware.across(panel.orientation)
    and 0 <= press.at.y - panel.at.y <= press.roof.hardware.up(panel.orientation)
}

pub fn Gesture.new(press: Press) -> Gesture {
  var gesture = Gesture { press, draft: press.untouched(), latest: press.at }
  gesture.move_to(press.at)
  gesture
}

pub fn Gesture.move_to(edit self, point: Point) {
  swipe = Segment { from: replace(edit @latest, point), to: point }
  if not Rect.between(point, point).grown(@press.slack / 2).holds(@press.at) { @is_drag = true }
  if @press.tool == :erase { return erase(edit @draft, swipe, @press.slack) }
  if @press.tool == :paint(:shade) { @brushed = merged(@brushed + stroke(swipe.from, swipe.to)) }

  // An outline or a mark waits at its last good place, but a panel goes back to where it was.
  @refused = none
  @draft = @attempt() catch reason {
    @refused = reason
    if reason is :clash(_, _) { @press.untouched() } else { return }
  }
}

// A panel wins over a spare place that it touches.
fn Press.places(self) -> List<Panel> { @spares + @panels }

fn Press.untouched(self) -> Draft {
  selected = if @tool == :select { target_at(@roof, @panels, @at, @slack) } else { none }
  Draft { ..@draft, selected }
}

// This starts afresh from the press each time, so that a long drag gathers no rounding.
fn Gesture.attempt(self) -> Draft {
  var draft = @press.untouched()
  (roof, from, to) = (@press.roof, @press.at.snapped(grid), @latest.snapped(grid))
  match @press.tool {
    :select if @is_drag => @carry(edit draft)
    :paint(:shade) => brush_shade(edit draft, @brushed)
    :paint(kind) if @is_drag => paint(edit draft, kind, [dragged_block(roof, kind, from, to)])
    :paint(kind) => paint(edit draft, kind, [stamp(roof, kind, from)])
    :pin => if panel_at(roof, @press.places(), @press.at) is some(panel) {
      draft.toggle_pin(roof, panel)
    } else {
      draft.pin(roof, @new_panel())
    }
    :select | :erase => {}
  }

  draft
}

fn Gesture.carry(self, edit draft: Draft) {
  target = copy draft.selected else return
  draft.move_selected(@press.roof, @offset_for(target))

  // Unlike a key or a field, a drag has to end on the face even if it began off it.
  if target is :mark(name)
      and draft.face.mark(name) is some(mark)
      and not touches_face(mark.parts, draft.face) {
    fail Refused.off_the_face
  }
}

fn Gesture.offset_for(self, target: Target) -> Point {
  (roof, dragged) = (@press.roof, @latest.minus(@press.at))
  match target {
    :mark(_) => dragged.snapped(grid)
    :edge(index) => across_edge(roof.edges[index].segment, dragged.snapped(grid))
    :corner(index) => {
      from = roof.edges[index].segment.from
      squared_up(roof, from.plus(dragged).snapped(grid)).minus(from)
    }
    :panel(panel) => {
      held = lined_up(roof, Panel { ..panel, at: panel.at.plus(dragged) }, @press.places())
      eased_in(roof, held, instead_of: panel).at.minus(panel.at)
    }
  }
}

// A steep edge moves only sideways, so that the eave and the ridge stay level.
fn across_edge(segment: Segment, offset: Point) -> Point {
  span = Rect.between(segment.from, segment.to)
  if span.height() * 4 > span.width() { Point(offset.x, 0) } else { Point(0, offset.y) }
}

// A corner is drawn level with the other corners, or straight above them.
fn squared_up(roof: Roof, point: Point) -> Point {
  corners = roof.edges.map(edge => edge.segment.from)
  Point(drawn_to(point.x, corners.map(it => it.x)), drawn_to(point.y, corners.map(it => it.y)))
}

// It faces the way that the layout does, unless only the other way fits.
fn Gesture.new_panel(self) -> Panel {
  roof = @press.roof
  ways = if @press.draft.face.style == :sideways {
    [Orientation.sideways, :upright]
  } else {
    [Orientation.upright, :sideways]
  }

  tries = ways.map(
    way => eased_in(roof, lined_up(roof, centered_on(roof, @latest, way), @press.places()))
  )
  tries.first_where(panel => clash_of(roof, panel, roof.pins) is none) else tries[0]
}
