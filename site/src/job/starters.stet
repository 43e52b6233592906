// The shapes that a new face can start as, and the job that a first visit shows.
import ../rules/geometry { Point, Rect }
import ../rules/outline { Corner, Outline }
import ./job { Face, Job }
import ./shade { merged, stroke }

pub table Shape  | label: Str {
  gable          | "Gable"
  hip            | "Hip"
  hip_and_valley | "Hip and valley"
  cross_gable    | "Cut by a cross gable"
  ell            | "L-shaped"
}

pub fn Shape.outline(self) -> Outline {
  feet: List<(Int, Int)> = match self {
    :gable => [(0, 0), (32, 0), (32, 16), (0, 16)]
    :hip => [(0, 0), (44, 0), (38, 24), (6, 24)]
    :hip_and_valley => [(0, 0), (24, 0), (34, 15), (10, 15)]
    :cross_gable => [(0, 0), (13, 0), (20, 9), (27, 0), (40, 0), (40, 19), (0, 19)]
    :ell => [(0, 0), (18, 0), (18, 7), (34, 7), (34, 18), (0, 18)]
  }

  Outline { corners: feet.map(((x, y)) => Corner { at: Point(x * 12, y * 12) }) }
}

pub fn blank_job() -> Job {
  Job { faces: [Face { name: "Face 1", outline: Shape.gable.outline() }] }
}

pub fn sample_job() -> Job {
  var house = Face { name: "South", outline: Shape.hip.outline() }
  house.add_mark(:chimney, [Rect(336, 207, 36, 27)])
  house.add_mark(:skylight, [Rect(201, 93, 24, 42)])
  house.add_mark(:vent, [Rect(240, 273, 9, 9)])
  house.add_mark(:vent, [Rect(57, 141, 9, 9)])
  house.add_mark(:shade, maple_shade())

  var garage = Face { name: "Garage", outline: Shape.ell.outline(), style: :upright }
  garage.add_mark(:vent, [Rect(300, 150, 12, 12)])
  garage.add_mark(:walkway, [Rect(0, 0, 36, 216)])
  Job { address: "14 Orchard Lane", town: "Millbrook", faces: [house, garage] }
}

fn maple_shade() -> List<Rect> {
  path = [
    Point(414, 6), Point(510, 6), Point(516, 36), Point(426, 36), Point(450, 66), Point(504, 60),
    Point(480, 84),
  ]
  merged(List.filled_by(path.size - 1, index => stroke(path[index], path[index + 1])).flatten())
}
