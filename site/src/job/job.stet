// A job is everything that the clerk has entered for one permit. Layouts are worked out from it.
import json { Json }
import ../fitter/rows { Style }
import ../rules/arrangement { Arrangement }
import ../rules/geometry { Rect }
import ../rules/marks { Mark, MarkKind, are_parts, max_marks }
import ../rules/outline { Outline, are_edges_of, is_bounded_by, is_in_reach }
import ../rules/roof { Roof }
import ../rules/settings { Clearances, Hardware, Panel }

pub type Sold = Int where 1 <= it <= 999, "Use a whole number from 1 to 999."
pub type FaceLimit = Int where 0 <= it <= 999, "Use a whole number from 0 to 999."

pub data Face is Json {
  name: Text,
  outline: Outline,
  marks: List<Mark> = [],
  pins: List<Panel> = [],
  style: Style = :mixed,
  // What was shown when a panel was last pinned where it stood. The search may not find it again.
  remembered: Arrangement? = none,
  most: FaceLimit? = none,
} where are_named_apart(marks) and pins.all(pin => is_in_reach(pin.at))

pub data Job is Json {
  address: Text = "",
  town: Text = "",
  clearances: Clearances = Clearances {},
  hardware: Hardware = Hardware {},
  sold: Sold? = none,
  // The best comes first.
  faces: List<Face>,
} where faces.size >= 1

fn are_named_apart(marks: [Mark]) -> Bool {
  Set.of(marks.map(mark => mark.name())).size == marks.size
}

pub fn Job.roof(self, face: Face) -> Roof {
  claim are_edges_of(result.edges, face.outline.corners)
  claim is_bounded_by(face.outline.corners, result.bounds)
  claim result.marks == face.marks and result.pins == face.pins
  claim result.remembered == face.remembered
  claim result.clearances == @clearances and result.hardware == @hardware

  Roof {
    ..Roof.bare(face.outline, @clearances, @hardware),
    marks: face.marks,
    pins: face.pins,
    remembered: face.remembered,
  }
}

pub fn Job.add_face(edit self, outline: Outline) {
  var number = @faces.size + 1
  while @faces.any(face => face.name == "Face {number}") { number += 1 }
  @faces.push(Face { name: "Face {number}", outline })
}

// `step` is -1 for earlier, or 1 for later.
pub fn Job.move_face(edit self, index: Size, step: Int) {
  require index < @faces.size and 0 <= index + step < @faces.size

  @faces.swap(index, index + step)
}

pub fn Face.mark(self, name: Str) -> Mark? { @marks.first_where(mark => mark.name() == name) }

// Gives the new mark's name, or none if it can't be added.
pub fn Face.add_mark(edit self, kind: MarkKind, parts: [Rect]) -> ignorable Text? {
  var number = 1
  while @marks.any(mark => mark.kind == kind and mark.number == number) { number += 1 }
  if number > max_marks or not are_parts(parts) { return none }
  mark = Mark { kind, number, parts }
  @marks.push(mark)
  mark.name()
}

// Each face that was there still has just the pins that it had.
pub spec fn keeps_pins(was: Job, now: Job) -> Bool {
  was.faces.size <= now.faces.size
    and (every index, face in was.faces { now.faces[index].pins == face.pins })
}

pub spec fn keeps_marks(was: Job, now: Job) -> Bool {
  was.faces.size <= now.faces.size
    and (every index, face in was.faces { now.faces[index].marks == face.marks })
}

// The faces are just as they were, pins and all, in some order.
pub spec fn only_reorders(was: Job, now: Job) -> Bool { is_permutation(now.faces, was.faces) }
