import ./helpers { corners_at, gable, polygon }

// It has a hip on the left, and a dormer's notch in the eave.
fn notched() -> Outline {
  polygon([(0, 0), (200, 0), (250, 80), (300, 0), (400, 0), (400, 200), (100, 200)])
}

test "an edge's direction says what it is, unless someone has chosen" {
  kinds = notched().edges().map(edge => edge.kind)
  expect kinds == [:eave, :valley, :valley, :eave, :rake, :ridge, :hip]

  var corners = notched().corners
  corners[4].kind = :valley
  expect Outline { corners }.edges()[4].kind == :valley
}

test "the notch and the far side of the hip are outside" {
  edges = notched().edges()
  expect encloses(edges, each(Point(150, 10), Point(350, 10), Point(250, 81), Point(100, 80)))
  expect not encloses(edges, each(Point(250, 79), Point(20, 80), Point(401, 50), Point(-5, 0)))
}

test "size and area" {
  expect notched().bounds() == Rect(0, 0, 400, 200)
  expect notched().square_feet() == 458  // (80,000 - 10,000 - 4,000) / 144
  expect gable(1200, 600).square_feet() == 5000
}

test "what isn't an outline is refused" {
  points: List<(Int, Int)> = each(
    [(0, 0), (100, 0)],
    [(0, 0), (50, 0), (100, 0)],                        // It's flat.
    [(0, 0), (0, 100), (100, 100), (100, 0)],           // It's inside out.
    [(0, 0), (200, 0), (50, 100), (100, 100)],          // It crosses itself.
    [(0, 0), (100, 0), (100, 0), (100, 100)],           // It repeats a corner.
    [(0, 0), (100, 0), (100, 100), (50, 0), (0, 100)],  // It's pinched in two.
    [(0, 0), (1201, 0), (0, 100)],
    [(0, 0), (100, 0), (0, 601)],
    [(0, 0), (Int.max_value(), 0), (0, 100)],
  )

  expect Outline.through(corners_at(points)) is none
}
