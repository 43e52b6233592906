// Adds marks to a face, and rubs them out.
import ../job/shade { merged, rubbed_out, stroke }
import ../rules/geometry { Point, Rect, Segment }
import ../rules/marks { Mark, MarkKind }
import ../rules/roof { Roof }
import ./draft { Draft, Refused, touches_face }

// What one click paints. A walkway goes the whole way up.
pub fn stamp(roof: Roof, kind: MarkKind, center: Point) -> Rect {
  spot = Rect.between(center, center)
  match kind {
    :vent => at_least(spot, 12, 12)
    :chimney => at_least(spot, 36, 24)
    :skylight => at_least(spot, 24, 48)
    :shade => at_least(spot, 36, 36)
    :walkway =>
      at_least(Rect { ..roof.bounds, left: center.x, right: center.x }, roof.clearances.walkway, 0)
  }
}

// What a drag paints. A walkway is never painted narrower than the town requires.
pub fn dragged_block(roof: Roof, kind: MarkKind, from: Point, to: Point) -> Rect {
  least = if kind == :walkway { Int(roof.clearances.walkway) } else { 4 }
  at_least(Rect.between(from, to), least, least)
}

fn at_least(rect: Rect, width: Int, height: Int) -> Rect {
  (wider, taller) = (max(width - rect.width(), 0), max(height - rect.height(), 0))
  Rect(
    rect.left - wider / 2,
    rect.bottom - taller / 2,
    rect.width() + wider,
    rect.height() + taller,
  )
}

pub fn paint(edit draft: Draft, kind: MarkKind, parts: [Rect]) {
  claim draft.face.pins == old draft.face.pins

  if not touches_face(parts, draft.face) { fail Refused.off_the_face }
  draft.selected = :mark(draft.face.add_mark(kind, parts) else fail Refused.bad_mark)
}

// Patches that the brush runs into become one patch with it, so that one tree has one cost.
pub fn brush_shade(edit draft: Draft, strips: [Rect]) {
  claim draft.face.pins == old draft.face.pins

  touched = draft.face.marks.filter(mark => mark.kind == :shade and mark.overlaps(strips))
  first = touched.first() else return paint(edit draft, :shade, strips)
  draft.set_parts(first.name(), merged(touched.flat_map(mark => mark.parts) + strips.list()))
  draft.face.marks.retain(mark => not touched[1..].has(mark))
  draft.selected = :mark(first.name())
}

pub fn erase(edit draft: Draft, swipe: Segment, slack: Size) {
  claim draft.face.pins == old draft.face.pins

  draft.face.marks = draft.face.marks.filter_map(mark => left_after(mark, swipe, slack))
}

// Shade goes a brushful at a time, and any other mark goes whole.
fn left_after(mark: Mark, swipe: Segment, slack: Size) -> Mark? {
  parts = if mark.kind == :shade {
    rubbed_out(mark.parts, stroke(swipe.from, swipe.to))
  } else {
    mark.parts.filter(part => part.is_clear_of(swipe, slack))
  }

  if parts.is_empty() { none } else { Mark { ..mark, parts } }
}
