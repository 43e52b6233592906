// The changes that can be made to a face. One that's refused changes nothing.
import ../fitter/refusals { Clash, Excess, clash_of }
import ../job/job { Face }
import ../job/shade { cell }
import ../limits/placement { Limits }
import ../rules/arrangement { Arrangement }
import ../rules/geometry { Point, Rect }
import ../rules/marks { Mark, are_parts }
import ../rules/outline { Corner, EdgeKind, Outline }
import ../rules/roof { Roof }
import ../rules/settings { Panel }
import ./placing { turned }
import ./remembering { keeps_layout_or_count, to_remember }
import ./targets { Target }

// A face that's being changed. The selection goes with it, since a panel is known by its place.
// `shown` is the full layout that the face had before the change, if it had one.
pub data Draft { face: Face, shown: Arrangement?, limits: Limits?, selected: Target? = none }

pub type Refused =
  | bad_outline
  | bad_mark
  | off_the_face
  | clash(panel: Panel, with_what: Clash)
  | too_many_pins(Excess)

// An edit to a panel may move or unpin that one. An edit to anything else leaves the pins alone.
pub spec fn spares_pins(before: [Panel], after: [Panel], edited: Target?) -> Bool {
  if edited is some(:panel(panel)) {
    every pin in before { pin == panel or after.has(pin) }
  } else {
    after == before
  }
}

// Any mark that's now off the face, as the face was shaped before, was off it already.
pub spec fn strands_no_mark(before: Face, after: Face) -> Bool {
  bounds = before.outline.bounds()
  every mark in after.marks {
    is_on(mark, bounds)
      or (any was in before.marks {
        was.kind == mark.kind and was.number == mark.number and not is_on(was, bounds)
      })
  }
}

spec fn is_on(mark: Mark, face: Rect) -> Bool {
  any part in mark.parts {
    max(part.left, face.left) < min(part.right, face.right)
      and max(part.bottom, face.bottom) < min(part.top, face.top)
  }
}

pub fn Draft.move_selected(edit self, roof: Roof, offset: Point) {
  claim spares_pins(old @face.pins, @face.pins, old @selected)
  claim strands_no_mark(old @face, @face)
  claim if fails { @face == old @face }

  target = @selected else return
  match copy target {
    :mark(name) => @move_mark(name, offset)
    :corner(index) => @move_corners([index], offset)
    :edge(index) => @move_corners([index, (index + 1) % @face.outline.corners.size], offset)
    :panel(panel) => @pin(roof, Panel { ..panel, at: panel.at.plus(offset) }, instead_of: panel)
  }
}

// A panel is only unpinned, since the fitter would put it back.
pub fn Draft.remove_selected(edit self) {
  claim spares_pins(old @face.pins, @face.pins, old @selected)
  claim every mark in @face.marks { (old @face.marks).has(mark) }

  target = @selected else return
  match copy target {
    :mark(name) => @face.marks.retain(mark => mark.name() != name)
    :corner(index) => {
      corners = copy @face.outline.corners
      @reshape(corners[..index].list() + corners[index + 1..].list())
    }
    :edge(_) => return
    :panel(panel) => return @unpin([panel])
  }

  @selected = none
}

// Shade moves by whole cells, so that the brush still lines up with it.
fn Draft.move_mark(edit self, name: Str, offset: Point) {
  mark = @face.mark(name) else return
  step = if mark.kind == :shade { offset.snapped(cell) } else { offset }
  @set_parts(name, mark.parts.map(part => part.moved(step)))
}

// A mark that a reshaped face has left off it may go anywhere, so that it can be brought back.
pub fn Draft.set_parts(edit self, name: Str, parts: [Rect]) {
  claim @face.pins == old @face.pins
  claim strands_no_mark(old @face, @face)

  index = @face.marks.find_where(mark => mark.name() == name) else return
  if not parts.all(part => part.width() > 0 and part.height() > 0) { fail Refused.bad_mark }
  if touches_face(@face.marks[index].parts, @face) and not touches_face(parts, @face) {
    fail Refused.off_the_face
  }

  if not are_parts(parts) { fail Refused.bad_mark }
  @face.marks[index].parts = parts
}

// It's enough for a mark to be partly within the box round the face.
pub fn touches_face(parts: [Rect], face: Face) -> Bool {
  bounds = face.outline.bounds()
  parts.any(part => part.overlaps(bounds))
}

fn Draft.move_corners(edit self, indexes: [Size], offset: Point) {
  var corners = copy @face.outline.corners
  for index in indexes { corners[index].at = corners[index].at.plus(offset) }
  @reshape(corners)
}

pub fn Draft.split_edge(edit self, index: Size) {
  claim @face.pins == old @face.pins

  segment = @face.outline.edges()[index].segment
  var corners = copy @face.outline.corners
  corners.insert(index + 1, Corner {
    ..corners[index],
    at: Rect.between(segment.from, segment.to).center(),
  })

  @reshape(corners)
  @selected = :corner(index + 1)
}

pub fn Draft.set_edge_kind(edit self, index: Size, kind: EdgeKind) {
  claim @face.pins == old @face.pins

  @face.outline.corners[index].kind = kind
}

// Stretches the outline from its bottom left. Marks and pins stay where they were measured.
pub fn Draft.resize(edit self, width: Int, height: Int) {
  claim @face.pins == old @face.pins

  if width <= 0 or height <= 0 { fail Refused.bad_outline }
  was = @face.outline.bounds()
  @reshape(@face.outline.corners.map(corner => {
    x = was.left + (corner.at.x - was.left) * width / was.width()
    y = was.bottom + (corner.at.y - was.bottom) * height / was.height()
    Corner { ..corner, at: Point(x, y) }
  }))
}

fn Draft.reshape(edit self, corners: List<Corner>) {
  @face.outline = Outline.through(corners) else fail Refused.bad_outline
}

pub fn Draft.pin(edit self, roof: Roof, panel: Panel, instead_of: Panel? = none) {
  claim if fails { @face == old @face } else { @face.pins.has(panel) }
  claim every pin in old @face.pins { some(pin) == instead_of or @face.pins.has(pin) }
  claim every pin in @face.pins {
    fails or pin == panel or (some(pin) != instead_of and (old @face.pins).has(pin))
  }

  // A pin that adds to their number never takes them past a limit.
  claim if @face.pins.size > (old @face.pins).size {
    @face.pins.size == (old @face.pins).size + 1
      and (if @limits is some(limits) { limits.excess_with(@face.pins.size) is none })
  }

  claim @face == Face { ..old @face, pins: @face.pins, remembered: @face.remembered }
  claim if succeeds and @shown is some(shown) and shown.panels.has(panel) {
    @face.remembered is some(it)
      and it.panels == shown.panels
      and it.walkway == shown.walkway
      and (@limits is not none or it == shown)
      and (if shown.head_start == 0 and @limits is some(limits) and limits.is_placed(panel) {
        keeps_layout_or_count(
          Roof { ..roof, pins: @face.pins, remembered: it },
          @face.style,
          limits,
        )
      })
  }

  others = @face.pins.filter(pin => some(pin) != instead_of)
  is_new = others.size == @face.pins.size
  if is_new and @limits is some(limits) and limits.excess_with(others.size + 1) is some(excess) {
    fail Refused.too_many_pins(excess)
  }

  if clash_of(roof, panel, others) is some(clash) { fail Refused.clash(panel, clash) }
  @face.pins = others + [panel]
  if @shown is some(shown) and shown.panels.has(panel) {
    @face.remembered =
      to_remember(Roof { ..roof, pins: @face.pins }, @face.style, shown, @limits, panel)
  }

  @selected = :panel(panel)
}

pub fn Draft.toggle_pin(edit self, roof: Roof, panel: Panel) {
  claim spares_pins(old @face.pins, @face.pins, :panel(panel))
  claim if succeeds { @face.pins.has(panel) != (old @face.pins).has(panel) }

  if @face.pins.has(panel) { @unpin([panel]) } else { @pin(roof, panel) }
}

pub fn Draft.toggle_selected_pin(edit self, roof: Roof) {
  if copy @selected is some(:panel(panel)) { @toggle_pin(roof, panel) }
}

pub fn Draft.turn_selected(edit self, roof: Roof) {
  if copy @selected is some(:panel(panel)) { @pin(roof, turned(roof, panel), instead_of: panel) }
}

// Once no pin is left, the face is just as if none had been pinned.
pub fn Draft.unpin(edit self, chosen: [Panel]) {
  claim @face.pins == (old @face.pins).filter(pin => not chosen.has(pin))

  @face.pins.retain(pin => not chosen.has(pin))
  if @face.pins.is_empty() { @face.remembered = none }
}
