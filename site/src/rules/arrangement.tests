test "a head start holds off the layout that it was given for, and no fuller one" {
  shown = Arrangement { panels: [Panel { at: Point(0, 0), orientation: :upright }], walkway: [] }
  expect shown.gives_way_to(1) and not shown.gives_way_to(0)
  expect shown.ahead_of(3).gives_way_to(4) and not shown.ahead_of(3).gives_way_to(3)
}
