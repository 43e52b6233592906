import ../fitter/fit { fit }
import ../job/job { Sold }
import ../job/sheds { shed }
import ../rules/helpers { gable, polygon, upright }

fn press_on(job: Job, tool: Tool, at: Point, panels: [Panel] = []) -> Press {
  face = job.faces[0]
  draft = Draft { face, shown: none, limits: none }
  Press { tool, job, draft, roof: job.roof(face), panels, spares: [], at, slack: 4 }
}

fn perform(face: Face, tool: Tool, path: [(Int, Int)], panels: [Panel] = []) -> Gesture {
  points = path.map(((x, y)) => Point(x, y))
  var gesture = Gesture(press_on(Job { ..shed(), faces: [face] }, tool, points[0], panels: panels))
  for point in points[1..] { gesture.move_to(point) }
  gesture
}

fn bare() -> Face { shed().faces[0] }
fn areas(gesture: Gesture) -> List<Rect> { gesture.draft.face.marks.map(mark => mark.bounds()) }

test "a click paints the usual size, even with a shaky hand, and a drag paints any size" {
  expect areas(perform(bare(), :paint(:vent), [(60, 60), (61, 59)])) == [Rect(54, 54, 12, 12)]
  expect areas(perform(bare(), :paint(:vent), [(90, 90), (10, 10), (61, 44)]))
    == [Rect(60, 45, 30, 45)]
}

test "a walkway is painted at the town's width" {
  expect areas(perform(bare(), :paint(:walkway), [(60, 60)])) == [Rect(42, 0, 36, 120)]
  expect areas(perform(bare(), :paint(:walkway), [(30, 60), (150, 60)])) == [Rect(30, 42, 120, 36)]
}

test "nothing is painted off the face" {
  gesture = perform(bare(), :paint(each(MarkKind.all)), [(-60, 60)])
  expect gesture.draft.face == bare() and gesture.refused == :off_the_face
}

test "a stroke of shade joins the patches that it touches" {
  one = perform(bare(), :paint(:shade), [(30, 60)])
  two = perform(one.draft.face, :paint(:shade), [(180, 60)])
  expect areas(two).size == 2
  expect areas(perform(two.draft.face, :paint(:shade), [(48, 60), (162, 60)]))
    == [Rect(12, 42, 186, 36)]
}

test "the eraser takes all of a vent that it crosses, but only some of the shade" {
  shaded = perform(bare(), :paint(:shade), [(30, 30), (120, 30)])
  vented = perform(shaded.draft.face, :paint(:vent), [(132, 60)])
  expect areas(perform(vented.draft.face, :erase, [(132, 120), (132, 0)]))
    == [Rect(12, 12, 102, 36)]
}

test "dragging an edge or a corner keeps the ridge level" {
  expect perform(bare(), :select, [(240, 60), (270, 80)]).draft.face.outline == gable(270, 120)
  expect perform(bare(), :select, [(100, 120), (130, 150)]).draft.face.outline == gable(240, 150)
  hipped = perform(bare(), :select, [(240, 120), (180, 124)]).draft.face.outline
  expect hipped == polygon([(0, 0), (240, 0), (180, 120), (0, 120)])
}

test "a panel is pinned where it's dropped, but not by a click or a bad drop" {
  panels = [upright(40, 0)]
  expect perform(bare(), :select, [(60, 30), (140, 50)], panels: panels).draft.face.pins
    == [upright(120, 20)]
  expect perform(bare(), :select, [(60, 30)], panels: panels).draft.face == bare()
  expect perform(bare(), :select, [(60, 30), (140, 50), (140, 130)], panels: panels).draft.face
    == bare()
}

test "a new panel that's dropped right on a pinned one is refused, and doesn't unpin it" {
  face = Face { ..bare(), pins: [upright(100, 30)] }
  gesture = perform(face, :pin, [(20, 60), (120, 60)], panels: face.pins)
  expect gesture.draft.face == face
  expect gesture.refused == :clash(upright(100, 30), :another_pin)
}

test "a press outlasts a change to another face, unless panels are sold, and no other change" {
  job = Job { ..shed(), sold: each<Sold?>(none, 5), faces: [bare(), bare()] }
  press = press_on(job, :pin, Point(60, 30))
  expect press.is_current(job, job.faces[0])

  var now = copy job
  change = each("other face", "own face", "clearance", "hardware", "sold")
  match change {
    "other face" => now.faces[1].pins = [upright(40, 0)]
    "own face" => now.faces[0].most = 3
    "clearance" => now.clearances.eave = 5
    "hardware" => now.hardware.gap = 2
    else => now.sold = if job.sold is none { 5 } else { none }
  }

  expect press.is_current(now, now.faces[0]) == (change == "other face" and job.sold is none)
}

type Swipe { tool: Tool, from: (u8, u8), to: (u8, u8) }

// `fit` panics if what it proposes breaks a rule.
test "whatever is done to a face, it's fitted or refused, and only two tools move pins" (
  swipes: [Swipe; 6],
) {
  set_time_limit(120s)
  var face = bare()
  for swipe in swipes {
    panels = if fit(shed().roof(face), face.style) is :offered(layout) {
      layout.panels
    } else {
      face.pins
    }

    path = [swipe.from, swipe.to].map(((x, y)) => (Int(x), Int(y) / 2))
    after = perform(face, swipe.tool, path, panels: panels).draft.face
    expect swipe.tool is :select | :pin or after.pins == face.pins
    face = after
  }
}
