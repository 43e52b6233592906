// The things that are painted on a roof face.
import json { Json }
import ./geometry { Point, Rect }
import ./outline { is_in_reach }

// Panels keep off every kind, but only the solid ones stop someone who's walking.
pub table MarkKind | label: Str | is_solid: Bool {
  vent             | "Vent"     | true
  chimney          | "Chimney"  | true
  skylight         | "Skylight" | true
  shade            | "Shade"    | false
  walkway          | "Walkway"  | false
}

pub MarkKind is Json

pub const max_marks = 99

pub type MarkNumber = Int where 1 <= it <= max_marks

// Shade is brushed on, and is kept as many strips. Any other mark is one rectangle.
pub data Mark is Json { kind: MarkKind, number: MarkNumber, parts: List<Rect> }
  where are_parts(parts)

pub fn are_parts(parts: [Rect]) -> Bool { not parts.is_empty() and parts.all(is_part) }

fn is_part(part: Rect) -> Bool {
  part.left < part.right
    and part.bottom < part.top
    and is_in_reach(Point(part.left, part.bottom))
    and is_in_reach(Point(part.right, part.top))
}

pub fn Mark.name(self) -> Text { "{@kind.label} {@number}" }

pub fn Mark.bounds(self) -> Rect {
  claim every part in @parts { result.joined(part) == result }
  claim if @parts.size == 1 { result == @parts[0] }
  claim @parts.any(it => it.left == result.left) and @parts.any(it => it.right == result.right)
  claim @parts.any(it => it.bottom == result.bottom) and @parts.any(it => it.top == result.top)

  var bounds = @parts[0]
  for part in @parts { bounds = bounds.joined(part) }
  bounds
}

pub fn Mark.overlaps(self, rects: [Rect]) -> Bool {
  @parts.any(part => rects.any(rect => rect.overlaps(part)))
}
