import ../rules/helpers { gable, plain_roof, sideways, upright }

test "a panel has to face the way that's chosen, unless it's pinned" {
  (roof, panels) = (plain_roof(gable(300, 200)), [upright(0, 0), sideways(0, 60)])
  expect is_tidy(roof, :mixed, panels)
  expect not is_tidy(roof, each(Style.upright, :sideways), panels)
  expect is_tidy(Roof { ..roof, pins: [sideways(0, 60)] }, :upright, panels)
}

test "a panel has to stand in a level row that faces one way, unless it's pinned" {
  roof = plain_roof(gable(300, 200))
  stray = each(upright(100, 59), upright(100, 1), sideways(100, 0))
  expect not is_tidy(roof, :mixed, [upright(0, 0), stray])
  expect is_tidy(Roof { ..roof, pins: [stray] }, :mixed, [upright(0, 0), stray])
}

test "a run has to be long enough, unless it has a pin in it" {
  var roof = plain_roof(gable(300, 200))
  roof.hardware.shortest_run = 4
  expect is_tidy(roof, :mixed, [0, 40, 80, 120].map(x => upright(x, 0)))

  parted = [0, 40, 80, 121].map(x => upright(x, 0))
  expect not is_tidy(Roof { ..roof, pins: [parted[3]] }, :mixed, parted)
  expect is_tidy(Roof { ..roof, pins: [parted[each(0, 1, 2)], parted[3]] }, :mixed, parted)
}
