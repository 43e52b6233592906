import random
import ../job/job { FaceLimit }
import ../rules/geometry { Point }
import ../rules/layout { Layout }
import ./models { best_placement, random_rows }

fn random_sale(seed: u32) -> Sale {
  var dice = random.new(seed), faces = List<Candidate>()
  shortest_run = 1 + dice.below(4)
  for _ in 0..=dice.below(3) {
    (roof, panels) = random_rows(u32(dice.below(1_000_000)), shortest_run, 9)
    layout = Layout.checked(roof, panels, [Point(0, 0), Point(0, 164)]) else panic("it's sound")
    faces.push(Candidate {
      full: if dice.below(8) == 0 { :refused(:pins_block_walkway) } else { :offered(layout) },
      most: FaceLimit.of(dice.below(20) - 11),
    })
  }

  Sale { faces, sold: Sold.of(dice.below(20) - 4) }
}

test "what's placed is the best of all the ways to keep within the limits" (seed: u32) {
  set_time_limit(120s)
  sale = random_sale(seed)
  placed = sale.place()
  expect placed.map(it => it.layout()?.panels.sorted_by(panel => (panel.at.y, panel.at.x)))
    == best_placement(sale)
  for index, outcome in placed {
    full = sale.faces[index].full
    if full is :refused(_) { expect outcome == full }
    if outcome is :offered(layout) { expect layout.walkway == full.layout()?.walkway }
  }
}

test "with no limits, every face has its full layout" (seed: u32) {
  full = random_sale(seed).faces.map(face => face.full)
  expect Sale { faces: full.map(it => Candidate { full: it, most: none }), sold: none }.place()
    == full
}
