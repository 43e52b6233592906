// The changes that can be made to a face. One that's refused changes nothing.
import ../fitter/refusals { Clash, clash_of }
import ../job/job { Face }
import ../job/shade { cell }
import ../rules/geometry { Point, Rect }
import ../rules/marks { are_parts }
import ../rules/outline { Corner, EdgeKind, Outline }
import ../rules/roof { Roof }
import ../rules/settings { Panel }
import ./targets { Target }

// A face that's being changed. The selection goes with it, since a panel is known by its place.
pub data Draft { face: Face, selected: Target? = none }

pub type Refused = bad_outline | bad_mark | off_the_face | clash(panel: Panel, with_what: Clash)

pub fn Draft.move_selected(edit self, roof: Roof, offset: Point) {
  target = @selected else return
  match copy target {
    :mark(name) => @move_mark(name, offset)
    :corner(index) => @move_corners([index], offset)
    :edge(index) => @move_corners([index, (index + 1) % @face.outline.corners.size], offset)
    :panel(panel) => @pin(roof, Panel { ..panel, at: panel.at.plus(offset) }, instead_of: panel)
  }
}

// A panel is only unpinned, since the fitter would put it back.
pub fn Draft.remove_selected(edit self) {
  target = @selected else return
  match copy target {
    :mark(name) => @face.marks.retain(mark => mark.name() != name)
    :corner(index) => {
      corners = copy @face.outline.corners
      @reshape(corners[..index].list() + corners[index + 1..].list())
    }
    :edge(_) => return
    :panel(panel) => return @unpin(panel)
  }

  @selected = none
}

// Shade moves by whole cells, so that the brush still lines up with it.
fn Draft.move_mark(edit self, name: Str, offset: Point) {
  mark = @face.mark(name) else return
  step = if mark.kind == :shade { offset.snapped(cell) } else { offset }
  @set_parts(name, mark.parts.map(part => part.moved(step)))
}

pub fn Draft.set_parts(edit self, name: Str, parts: [Rect]) {
  if not are_parts(parts) { fail Refused.bad_mark }
  index = @face.marks.find_where(mark => mark.name() == name) else return
  @face.marks[index].parts = parts
}

fn Draft.move_corners(edit self, indexes: [Size], offset: Point) {
  var corners = copy @face.outline.corners
  for index in indexes { corners[index].at = corners[index].at.plus(offset) }
  @reshape(corners)
}

pub fn Draft.split_edge(edit self, index: Size) {
  segment = @face.outline.edges()[index].segment
  var corners = copy @face.outline.corners
  corners.insert(index + 1, Corner {
    ..corners[index],
    at: Rect.between(segment.from, segment.to).center(),
  })

  @reshape(corners)
  @selected = :corner(index + 1)
}

pub fn Draft.set_edge_kind(edit self, index: Size, kind: EdgeKind) {
  @face.outline.corners[index].kind = kind
}

// Stretches the outline from its bottom left. Marks and pins stay where they were measured.
pub fn Draft.resize(edit self, width: Int, height: Int) {
  if width <= 0 or height <= 0 { fail Refused.bad_outline }
  was = @face.outline.bounds()
  @reshape(@face.outline.corners.map(corner => {
    x = was.left + (corner.at.x - was.left) * width / was.width()
    y = was.bottom + (corner.at.y - was.bottom) * height / was.height()
    Corner { ..corner, at: Point(x, y) }
  }))
}

fn Draft.reshape(edit self, corners: List<Corner>) {
  @face.outline = Outline.through(corners) else fail Refused.bad_outline
}

pub fn Draft.pin(edit self, roof: Roof, panel: Panel, instead_of: Panel? = none) {
  others = @face.pins.filter(pin => some(pin) != instead_of)
  if clash_of(roof, panel, others) is some(clash) { fail Refused.clash(panel, clash) }
  @face.pins = others + [panel]
  @selected = :panel(panel)
}

pub fn Draft.toggle_pin(edit self, roof: Roof, panel: Panel) {
  if @face.pins.has(panel) { @unpin(panel) } else { @pin(roof, panel) }
}

fn Draft.unpin(edit self, panel: Panel) { @face.pins.retain(pin => pin != panel) }
