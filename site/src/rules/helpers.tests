import ./geometry { Point }
import ./outline { Corner, Outline }

pub fn corners_at(points: [(Int, Int)]) -> List<Corner> {
  points.map(((x, y)) => Corner { at: Point(x, y) })
}

pub fn polygon(points: [(Int, Int)]) -> Outline { Outline { corners: corners_at(points) } }

pub fn gable(width: Int, height: Int) -> Outline {
  polygon([(0, 0), (width, 0), (width, height), (0, height)])
}
