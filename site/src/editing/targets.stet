// The things on a face that can be selected, and which of them is under the pointer.
import ../job/job { Face }
import ../rules/geometry { Point, Rect }
import ../rules/marks { Mark }
import ../rules/roof { Roof }
import ../rules/settings { Panel }

pub type Target = mark(name: Text) | corner(Size) | edge(Size) | panel(Panel)

// `panels` has the panels that are drawn, pinned or not.
pub fn Target.is_on(self, face: Face, panels: [Panel]) -> Bool {
  match self {
    :mark(name) => face.mark(name) is not none
    :corner(index) | :edge(index) => index < face.outline.corners.size
    :panel(panel) => panels.has(panel)
  }
}

pub fn targets_on(face: Face, panels: [Panel]) -> List<Target> {
  var targets = face.marks.map(mark => Target.mark(mark.name()))
  for index in 0..face.outline.corners.size { targets.extend([Target.corner(index), :edge(index)]) }
  targets + panels.map(panel => Target.panel(panel))
}

// Small things come first, and may be missed by `slack` inches, since they're the hardest to hit.
pub fn target_at(roof: Roof, panels: [Panel], point: Point, slack: Size) -> Target? {
  near = Rect.between(point, point).grown(slack)
  if roof.edges.find_where(edge => near.holds(edge.segment.from)) is some(index) {
    return :corner(index)
  }

  if smallest_mark(roof.marks.filter(mark => mark.kind.is_solid), near) is some(solid) {
    return solid
  }

  if roof.edges.find_where(edge => not near.is_clear_of(edge.segment, 0)) is some(index) {
    return :edge(index)
  }

  if panel_at(roof, panels, point) is some(panel) { return :panel(panel) }
  smallest_mark(roof.marks, near)
}

pub fn panel_at(roof: Roof, panels: [Panel], point: Point) -> Panel? {
  panels.last_where(panel => roof.hardware.rect(panel).holds(point))
}

fn smallest_mark(marks: [Mark], near: Rect) -> Target? {
  touched = marks.filter(mark => mark.overlaps([near]))
  smallest = try touched.min_by(mark => mark.bounds().width() * mark.bounds().height())
  :mark(smallest.name())
}
