import ../rules/helpers { gable, plain_roof }
import ../rules/settings { Overhang }
import ./models { slow_most }
import ./random_roofs { random_roof }

fn heights(roof: Roof, style: Style) -> List<(Orientation, Int)> {
  Choices(roof).only(style).best_rows([]).map(row => (row.orientation, row.y))
}

test "mixing the two ways can fill a height that neither fills alone" {
  roof = plain_roof(gable(240, 100))
  expect heights(roof, :upright) == [(:upright, 0)]
  expect heights(roof, :sideways) == [(:sideways, 0), (:sideways, 40)]
  expect heights(roof, :mixed) == [(:upright, 0), (:sideways, 60)]
}

test "rows part to let a vent through" {
  roof = plain_roof(gable(240, 130), marks: [(:vent, Rect(110, 60, 10, 10))])
  expect heights(roof, :upright) == [(:upright, 0), (:upright, 70)]
}

// A run can only get past the shade if one of its gaps falls just there.
test "the best rows pack a cramped row, and the rough ones only space it" {
  var roof = plain_roof(gable(190, 60), marks: [(:shade, Rect(90, 0, 6, 60))])
  (roof.hardware.gap, roof.hardware.shortest_run) = (6, 4)
  choices = Choices(roof).only(:upright)
  expect choices.best_rows([]).map(row => row.stretches) == [[Stretch { from: 4, to: 182 }]]
  expect choices.count([]) == 4
  expect choices.rough_rows([]).is_empty() and choices.rough_score([]) == 0
}

test "no other rows hold more panels" (seed: u32, style: Style, x: u8, overhang: Overhang) {
  set_time_limit(120s)
  var roof = random_roof(seed)
  roof.hardware.overhang = overhang
  lane = Rect(Int(x) % 100, 30, 15, 200)
  expect Choices(roof).only(style).count([lane])
    == slow_most(roof, style, panel => not roof.hardware.rect(panel).overlaps(lane))
}
