import ../rules/helpers { gable, polygon, sideways, upright }
import ../job/sheds { shed }
import ./placing { eased_in, lined_up, turned }
import ./targets { target_at }

fn start(selected: Target) -> (Draft, Roof) {
  job = shed(marks: [(:shade, Rect(60, 30, 120, 60)), (:vent, Rect(100, 50, 10, 10))])
  (Draft { face: job.faces[0], shown: none, limits: none, selected }, job.roof(job.faces[0]))
}

test "the pointer finds the smallest thing that it's near" {
  (_, roof) = start(:edge(0))
  points = [
    Point(238, 3), Point(120, 123), Point(112, 55), Point(150, 55), Point(20, 20), Point(210, 60),
  ]
  expect points.map(point => target_at(roof, [upright(0, 0)], point, 4)) == [
    some(:corner(1)), some(:edge(2)), some(:mark("Vent 1")), some(:mark("Shade 1")),
    some(:panel(upright(0, 0))), none,
  ]
}

test "the last edge moves both of its corners" {
  var (draft, roof) = start(:edge(3))
  draft.move_selected(roof, Point(-12, 0))
  expect draft.face.outline == polygon([(-12, 0), (240, 0), (240, 120), (-12, 120)])
}

test "an outline can't be turned inside out" {
  var (draft, roof) = start(:edge(2))
  expect draft.move_selected(roof, Point(0, -130)) fails Refused.bad_outline
  expect draft.resize(-100, -100) fails Refused.bad_outline
  expect draft.face.outline == gable(240, 120)
}

test "a corner can be added, moved and removed" {
  var (draft, roof) = start(:edge(0))
  draft.split_edge(0)
  draft.move_selected(roof, Point(0, 30))
  expect draft.face.outline == polygon([(0, 0), (120, 30), (240, 0), (240, 120), (0, 120)])
  draft.remove_selected()
  expect draft.face.outline == gable(240, 120)
}

test "an edge keeps the kind that it was given, and so its setback, when it's split or stretched" {
  var (draft, _) = start(:edge(1))
  draft.set_edge_kind(1, :valley)
  draft.split_edge(1)
  draft.resize(300, 200)
  expect draft.face.outline.edges().map(edge => edge.kind)
    == [:eave, :valley, :valley, :ridge, :rake]
}

test "a face is stretched from its own bottom left, so marks and pins stay as they were measured" {
  var (draft, _) = start(:edge(0))
  draft.face.outline = polygon([(30, 10), (230, 10), (180, 110), (30, 110)])
  draft.resize(400, 150)
  expect draft.face.outline == polygon([(30, 10), (430, 10), (330, 160), (30, 160)])
}

test "moving a panel pins it once, and never onto a mark" {
  var (draft, roof) = start(:panel(upright(0, 0)))
  draft.move_selected(roof, Point(10, 0))
  draft.move_selected(roof, Point(10, 0))
  expect draft.move_selected(roof, Point(1, 0)) fails Refused.clash(_, :mark("Shade 1"))
  expect draft.face.pins == [upright(20, 0)]
}

test "a panel is helped into line, and out of the way" {
  (_, roof) = start(:edge(0))
  expect lined_up(roof, upright(44, 57), [upright(0, 60)]) == upright(40, 60)
  expect lined_up(roof, upright(46, 54), [upright(0, 60)]) == upright(46, 54)
  expect eased_in(roof, upright(28, -4)) == upright(20, 0)
  expect turned(roof, upright(0, 0)) == sideways(0, 10)
}
