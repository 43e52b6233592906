import random
import ./helpers { corners_at, crooked, gable, polygon }

// It has a hip on the left, and a dormer's notch in the eave.
fn notched() -> Outline {
  polygon([(0, 0), (200, 0), (250, 80), (300, 0), (400, 0), (400, 200), (100, 200)])
}

test "an edge's direction says what it is, unless someone has chosen" {
  kinds = notched().edges().map(edge => edge.kind)
  expect kinds == [:eave, :valley, :valley, :eave, :rake, :ridge, :hip]

  var corners = notched().corners
  corners[4].kind = :valley
  expect Outline { corners }.edges()[4].kind == :valley
}

test "the notch and the far side of the hip are outside" {
  edges = notched().edges()
  expect encloses(edges, each(Point(150, 10), Point(350, 10), Point(250, 81), Point(100, 80)))
  expect not encloses(edges, each(Point(250, 79), Point(20, 80), Point(401, 50), Point(-5, 0)))
}

test "size and area" {
  expect notched().bounds() == Rect(0, 0, 400, 200)
  expect notched().square_feet() == 458  // (80,000 - 10,000 - 4,000) / 144
  expect gable(1200, 600).square_feet() == 5000
}

test "what isn't an outline is refused" {
  points: List<(Int, Int)> = each(
    [(0, 0), (100, 0)],
    [(0, 0), (50, 0), (100, 0)],                        // It's flat.
    [(0, 0), (0, 100), (100, 100), (100, 0)],           // It's inside out.
    [(0, 0), (200, 0), (50, 100), (100, 100)],          // It crosses itself.
    [(0, 0), (100, 0), (100, 0), (100, 100)],           // It repeats a corner.
    [(0, 0), (100, 0), (100, 100), (50, 0), (0, 100)],  // It's pinched in two.
    [(0, 0), (1201, 0), (0, 100)],
    [(0, 0), (100, 0), (0, 601)],
    [(0, 0), (Int.max_value(), 0), (0, 100)],
  )

  expect Outline.through(corners_at(points)) is none
}

// How many times someone at the point turns round, as they watch a walk along the outline.
fn turns_about(outline: Outline, point: Point) -> Int {
  var degrees = 0.0
  for index, corner in outline.corners {
    a = corner.at.minus(point)
    b = outline.corners[(index + 1) % outline.corners.size].at.minus(point)
    degrees += F64(a.x * b.y - a.y * b.x).atan2(F64(a.x * b.x + a.y * b.y)).to_degrees()
  }

  (degrees / 360.0).round().to_int_clamped(-9, 9)
}

// The grid's lines pass through many corners, which is where counting crossings can go wrong.
test "a point is on the face just if the outline goes round it" (seed: u32) {
  outline = crooked(seed)
  edges = outline.edges()
  for x in -60..=360 by 15 {
    for y in -60..=240 by 15 {
      near = Rect(x - 1, y - 1, 2, 2)
      if edges.all(edge => near.is_clear_of(edge.segment, 0)) {
        expect turns_about(outline, Point(x, y)) == Int(encloses(edges, Point(x, y)))
      }
    }
  }
}

// On a grid of three by three points, sides can only meet at whole 840ths of their length.
const parts = 840

fn meets_itself(points: [(Int, Int)]) -> Bool {
  var passed = Set<(Int, Int)>()
  for index, (x, y) in points {
    (to_x, to_y) = points[(index + 1) % points.size]
    for n in 0..parts {
      passed.add((x * (parts - n) + to_x * n, y * (parts - n) + to_y * n))
    }
  }

  passed.size < points.size * parts
}

test "corners are an outline, one way round, just if a walk along them never meets itself" (
  seed: u32,
) {
  var dice = random.new(seed)
  for _ in 0..5 {
    points = List.filled_by(3 + dice.below(4), _ => (dice.below(3), dice.below(3)))
    accepted = [points, points.reversed()].count(it => Outline.through(corners_at(it)) is not none)
    expect accepted == if meets_itself(points) { 0 } else { 1 }
  }
}
