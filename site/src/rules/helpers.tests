import random
import ./geometry { Point, Rect }
import ./marks { Mark, MarkKind }
import ./outline { Corner, Outline }
import ./roof { Roof }
import ./settings { Clearances, Hardware, Panel }

pub fn corners_at(points: [(Int, Int)]) -> List<Corner> {
  points.map(((x, y)) => Corner { at: Point(x, y) })
}

pub fn polygon(points: [(Int, Int)]) -> Outline { Outline { corners: corners_at(points) } }

pub fn gable(width: Int, height: Int) -> Outline {
  polygon([(0, 0), (width, 0), (width, height), (0, height)])
}

// A gable with up to twenty more corners, which may make notches, spikes and overhangs.
pub fn crooked(seed: u32) -> Outline {
  var dice = random.new(seed), outline = gable(300, 180)
  step = [1, 15, 30][dice.below(3)]
  for _ in 0..dice.below(60) {
    var corners = copy outline.corners
    index = dice.below(corners.size)
    offset = Point(dice.below(181) - 90, dice.below(3) * (dice.below(91) - 45)).snapped(step)
    corners.insert(index + dice.below(2), Corner { at: corners[index].at.plus(offset) })
    if Outline.through(corners) is some(changed) { outline = changed }
  }

  outline
}

// Round numbers, so that answers can be worked out by hand.
pub const plain_hardware = Hardware { length: 60, width: 40, gap: 0, shortest_run: 1 }

pub const no_clearances = Clearances {
  eave: 0,
  ridge: 0,
  rake: 0,
  hip: 0,
  valley: 0,
  vent: 0,
  chimney: 0,
  skylight: 0,
}

pub fn plain_roof(outline: Outline, marks: [(MarkKind, Rect)] = []) -> Roof {
  var roof = Roof.bare(outline, no_clearances, plain_hardware)
  for (kind, part) in marks {
    number = roof.marks.count(mark => mark.kind == kind) + 1
    roof.marks.push(Mark { kind, number, parts: [part] })
  }

  roof
}

pub fn upright(x: Int, y: Int) -> Panel { Panel { at: Point(x, y), orientation: :upright } }
pub fn sideways(x: Int, y: Int) -> Panel { Panel { at: Point(x, y), orientation: :sideways } }
