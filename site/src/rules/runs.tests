import ./helpers { plain_hardware, sideways, upright }

test "a run is panels that face one way and follow each other" {
  hardware = Hardware { ..plain_hardware, gap: 2 }
  runs = runs_among(hardware, [
    upright(124, 62), upright(40, 0), sideways(166, 0), upright(124, 0), upright(82, 0),
    upright(166, 62),
  ])
  expect runs == [
    Run { first: upright(40, 0), count: 3 },
    Run { first: sideways(166, 0), count: 1 },
    Run { first: upright(124, 62), count: 2 },
  ]
  expect runs[0].panels(hardware) == [upright(40, 0), upright(82, 0), upright(124, 0)]
}
