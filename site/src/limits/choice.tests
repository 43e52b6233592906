import ../rules/helpers { gable, plain_roof, upright }
import ./models { best_choices, random_rows }

fn row(y: Int, columns: [Int]) -> List<Panel> { columns.map(column => upright(40 * column, y)) }

test "fewer runs come before earlier panels, and no run is left too short" {
  var roof = plain_roof(gable(400, 200))
  roof.hardware.shortest_run = 2
  panels = row(0, [0, 1, 2]) + row(60, [0, 1, 2, 3])
  expect choose(roof, panels, 0) == some([])
  expect choose(roof, panels, 1) is none
  expect choose(roof, panels, 3) == row(0, [0, 1, 2])
  expect choose(roof, panels, 4) == row(60, [0, 1, 2, 3])
  expect choose(roof, panels, 5) == row(0, [0, 1, 2]) + row(60, [0, 1])
}

test "a run reaches back from a pin, and joins two pins if it can" {
  var roof = plain_roof(gable(400, 200))
  roof.hardware.shortest_run = 3
  roof.pins = row(0, [3, 6])
  panels = row(0, [0, 1, 2, 3, 4, 5, 6, 7])
  expect choose(roof, panels, 1) is none
  expect choose(roof, panels, 3) == row(0, [2, 3, 6])
  expect choose(roof, panels, 5) == row(0, [2, 3, 4, 5, 6])
}

test "for any count, the choice is the best of all that there are" (seed: u32) {
  set_time_limit(120s)
  for shortest_run in 1..=4 {
    (roof, panels) = random_rows(seed, shortest_run, 11)
    best = best_choices(roof, panels)
    for count in 0..=panels.size + 1 { expect choose(roof, panels, count) == best.get(count) }
  }
}
