import ./geometry { Point }
import ./helpers { plain_roof, polygon, sideways, upright }
import ./settings { Overhang }

// A run of three with a run of two right above it, and a sideways panel by itself.
fn example(rows_share_rails: Bool = false, overhang: Overhang = 0) -> Layout {
  var roof = plain_roof(polygon([(0, -1), (400, -1), (400, 130), (0, 130)]))
  roof.hardware = Hardware { ..roof.hardware, gap: 2, watts: 400, rows_share_rails, overhang }
  panels = [
    upright(124, 62), upright(40, 0), sideways(166, 0), upright(124, 0), upright(82, 0),
    upright(166, 62),
  ]
  Layout.checked(roof, panels, [Point(0, -1), Point(0, 94)]) else panic("the example breaks a rule")
}

test "each run has two rails, as long as itself" {
  rails = rails_of(example()).map(rail => (rail.y, rail.from, rail.to))
  expect rails == [
    (8, 166, 226), (12, 40, 164), (32, 166, 226), (48, 40, 164), (74, 124, 206), (110, 124, 206),
  ]
}

test "a shared rail is counted once, and reaches under both rows" {
  rails = rails_of(example(rows_share_rails: true)).map(rail => (rail.y, rail.from, rail.to))
  expect rails == [(-1, 40, 164), (-1, 166, 226), (41, 166, 226), (61, 40, 206), (123, 124, 206)]
}

test "each rail goes past both ends of its run by the overhang, and the runs are as they were" {
  rails = rails_of(example(overhang: 3)).map(rail => (rail.y, rail.from, rail.to))
  expect rails == [
    (8, 163, 229), (12, 37, 167), (32, 163, 229), (48, 37, 167), (74, 121, 209), (110, 121, 209),
  ]
  expect runs_of(example(overhang: 3)) == runs_of(example())
}

// The two runs of the lower row are 2 inches apart.
test "rails whose ends overlap are one rail, and those that only meet are two" {
  (overhang, expected) = each<(Overhang, List<(Int, Int, Int)>)>(
    (1, [(-1, 39, 165), (-1, 165, 227), (41, 165, 227), (61, 39, 207), (123, 123, 207)]),
    (2, [(-1, 38, 228), (41, 164, 228), (61, 38, 208), (123, 122, 208)]),
  )
  rails = rails_of(example(rows_share_rails: true, overhang: overhang))
  expect rails.map(rail => (rail.y, rail.from, rail.to)) == expected
}

test "the cut list has each length once, longest first" {
  expect cuts_of([]) == []
  expect cuts_of(rails_of(example(rows_share_rails: true))).map(cut => (cut.count, cut.inches))
    == [(1, 166), (1, 124), (1, 82), (2, 60)]
}

test "a tally adds up every face" {
  expect tally_of([]) == Tally {}
  expect tally_of([example(), example()])
    == Tally { panels: 12, watts: 4800, rails: 12, rail_inches: 1064 }
  expect tally_of([example(overhang: 3), example(overhang: 3)]).rail_inches == 1064 + 12 * 6
}
