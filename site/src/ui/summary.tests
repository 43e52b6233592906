// Reads back the count, the walkway and the reason for a refusal, with the starting settings.
import test_tabs { BrowserTab, css }
import ../job/job { Face, Job }
import ../job/starters { Shape }
import ../rules/geometry { Rect }
import ../rules/helpers { gable, polygon, upright }
import ../rules/outline { Outline }
import ./pages { drawn, enter, open_job, panel_count, refusal, saved_job, traced, use_tool }

with test_tabs

fn house(outline: Outline, skylights: [Rect] = []) -> Job {
  var face = Face { name: "South", outline }
  for skylight in skylights { face.add_mark(:skylight, [skylight]) }
  Job { faces: [face] }
}

fn notched() -> Outline {
  polygon([(0, 0), (144, 0), (144, 150), (240, 150), (240, 0), (384, 0), (384, 200), (0, 200)])
}

// From the eave up.
fn legs(tab: BrowserTab) -> List<Rect> { traced(tab, ".walkway") }

// The heights at which the walkway starts and ends.
fn climb(tab: BrowserTab) -> (Int, Int) {
  way = legs(tab)
  (way[0].bottom, way[way.size - 1].top)
}

test "a walkway doesn't start at the top of a dormer's notch, though that's still an eave" {
  tab = open_job(house(notched()))
  expect panel_count(tab) == 8 and climb(tab) == (0, 200)
  expect tab.texts(css(".edge-label")).has(`Eave 8'-0"`)
}

test "there's no layout if skylights bar the way up from the gutter, even with a painted walkway" {
  var job = house(notched(), skylights: [Rect(0, 60, 130, 24), Rect(254, 60, 130, 24)])
  if each(false, true) { job.faces[0].add_mark(:walkway, [Rect(170, 150, 36, 50)]) }
  expect refusal(open_job(job))
    == "The widest way found from the lowest eave to the highest ridge is 14 in, and the town requires 36 in."
}

test "a walkway doesn't end at a low step, unless that's the highest ridge" {
  tab = open_job(house(polygon([(0, 0), (384, 0), (384, 60), (300, 60), (300, 192), (0, 192)])))
  expect panel_count(tab) == 11 and climb(tab) == (0, 192)
  use_tool(tab, "Move", [(150, 192)])
  tab.type("Kind", "Hip")
  expect panel_count(tab) == 13 and climb(tab) == (0, 60)
}

test "on an L-shaped face, the walkway starts on the lower eave" {
  var job = house(Shape.ell.outline())
  job.faces[0].style = :upright
  tab = open_job(job)
  expect panel_count(tab) == 10 and climb(tab) == (0, 216)
}

test "either of two eaves at the same height will do" {
  (skylight_left, eave_left) = each((0, 324), (320, 0))
  tab = open_job(house(Shape.cross_gable.outline(), skylights: [Rect(skylight_left, 24, 160, 24)]))
  expect panel_count(tab) == 15 and climb(tab) == (0, 228)
  expect eave_left <= legs(tab)[0].left <= eave_left + 156 - 36
}

test "saved pins that bar the way from the lowest eave stay where they were" {
  var job = house(notched())
  job.faces[0].pins = [20, 70, 260, 310].map(x => upright(x, 20))
  tab = open_job(job)
  expect refusal(tab)
    == "The pinned panels leave no room for a 36 in walkway from the lowest eave to the highest ridge."
  expect drawn(tab, ".waiting") == [20, 70, 260, 310].map(x => Rect(x, 20, 45, 68))
}

test "a run passes a strip of shade that fits in the gap between two of its panels" {
  var job = house(gable(384, 100))
  (job.faces[0].style, job.hardware.gap, job.hardware.shortest_run) = (:upright, 6, 6)
  job.faces[0].add_mark(:shade, [Rect(132, 0, 6, 100)])
  tab = open_job(job)
  expect drawn(tab, ".panel") == List.filled_by(6, n => Rect(36 + 51 * n, 12, 45, 68))
  expect tab.is_visible("on 2 rails, 50 ft in all")
}

test "a stepped face gets one long run, and a pin and a limit move neither it nor the walkway" {
  set_time_limit(120s)
  var job = house(polygon([
    (0, 0), (144, 0), (144, 48), (660, 48), (660, 204), (516, 204), (516, 168), (0, 168),
  ]))
  job.faces[0].style = :upright
  run = List.filled_by(13, n => Rect(43 + 46 * n, 60, 45, 68))
  way = [Rect(7, 0, 36, 164), Rect(7, 128, 545, 36), Rect(516, 128, 36, 76)]
  tab = open_job(job)
  expect drawn(tab, ".panel") == run and legs(tab) == way

  use_tool(tab, "Pin", [(60, 90)])
  enter(tab, "Panels sold", "5")
  tab.reload()
  expect saved_job(tab).faces[0].pins == [upright(43, 60)]
  expect drawn(tab, ".panel") == run[..5] and legs(tab) == way
  tab.click("Permit sheets")
  expect tab.texts(css(".this-face li")) == [`2 at 19'-1"`]
}

// It has 12 panels, and one of them is upright at (142, 127).
fn hip_with_a_vent() -> Job {
  var job = house(polygon([(0, 0), (360, 0), (288, 264), (72, 264)]))
  job.faces[0].add_mark(:vent, [Rect(198, 180, 6, 6)])
  job
}

test "a panel that's pinned where it stands, by any means, loses no other, even after a reload" {
  set_time_limit(120s)
  tab = open_job(hip_with_a_vent())
  expect panel_count(tab) == 12
  match each("tool", "button", "field", "drag") {
    "tool" => use_tool(tab, "Pin", [(160, 150)])
    "button" => {
      use_tool(tab, "Move", [(160, 150)])
      tab.click("Pin here")
    }
    "field" => {
      use_tool(tab, "Move", [(160, 150)])
      enter(tab, "From the left", "142 in")
    }
    else => use_tool(tab, "Move", [(160, 150), (160, 100), (160, 150)])
  }

  expect saved_job(tab).faces[0].pins == [upright(142, 127)] and panel_count(tab) == 12
  tab.reload()
  expect panel_count(tab) == 12 and tab.is_visible("Whole roof: 12 panels, 5.04 kW")
}

test "the count never falls while one panel after another is pinned" {
  set_time_limit(120s)
  tab = open_job(hip_with_a_vent())
  var pinned = List<Rect>(), count = 12, next: Rect? = Rect(142, 127, 45, 68)
  while next is some(panel) {
    use_tool(tab, "Pin", [(panel.center().x, panel.center().y)])
    pinned.push(panel)
    expect panel_count(tab) >= count
    count = panel_count(tab)
    next = drawn(tab, ".panel").first_where(it => not pinned.has(it))
  }

  expect saved_job(tab).faces[0].pins.size == count
}

test "the layout that a pin stood in lasts while it keeps the rules, and goes with the last pin" {
  set_time_limit(120s)
  tab = open_job(hip_with_a_vent())
  use_tool(tab, "Pin", [(160, 150)])
  enter(tab, "From valleys in", "20")
  other = drawn(tab, ".panel")[0].center()
  for _ in ["pin", "unpin"] { use_tool(tab, "Pin", [(other.x, other.y)]) }
  expect panel_count(tab) == 12

  use_tool(tab, "Vent", [(other.x, other.y)])
  expect not drawn(tab, ".panel").any(panel => panel.holds(other))
  tab.click("Undo")
  expect panel_count(tab) == 12

  tab.click("Unpin all")
  expect saved_job(tab).faces == hip_with_a_vent().faces
}
