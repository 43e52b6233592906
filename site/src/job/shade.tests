type Place = Int where -60 <= it <= 60

fn covers(strips: [Rect], x: Int, y: Int) -> Int {
  strips.count(strip => strip.overlaps(Rect(x, y, 1, 1)))
}

test "a quick stroke leaves no gaps" {
  strips = stroke(Point(0, 0), Point(120, 0))
  expect strips.map(strip => (strip.left, strip.right))
    == [(-12, 132), (-18, 138), (-18, 138), (-18, 138), (-18, 138), (-12, 132)]
}

test "merging adds and rubbing out subtracts" (a: (Place, Place), b: (Place, Place)) {
  (first, second) = (stroke(Point(0, 0), Point(a.0, a.1)), stroke(Point(20, 20), Point(b.0, b.1)))
  (both, rest) = (merged(first + second), rubbed_out(first, second))
  for x in -78..78 by 6 {
    for y in -78..78 by 6 {
      expect covers(both, x, y) == max(covers(first, x, y), covers(second, x, y))
      expect covers(rest, x, y) == max(covers(first, x, y) - covers(second, x, y), 0)
    }
  }
}
