// What a pin may do under the limits, and what it does to the panels that are placed.
import json
import test_tabs { BrowserTab, css }
import ../job/job { Face, FaceLimit, Job, Sold }
import ../job/sheds { shed }
import ../job/starters { blank_job, sample_job }
import ../rules/geometry { Rect }
import ../rules/helpers { upright }
import ./pages {
  drawn, enter, expect_placed, hold, open_job, panel_count, refusal, saved_job, standing, use_tool,
}

with test_tabs

test "a pin on a later face lets it have a lone panel, which it keeps when fewer are sold" {
  set_time_limit(120s)
  tab = open_job(Job { ..sample_job(), sold: 22 })
  tab.click("Garage")
  use_tool(tab, "Pin", [(70, 60)])
  expect_placed(tab, "a b c d e", "f1")
  enter(tab, "Panels sold", "10")
  expect_placed(tab, "a b", "f1")
}

// The panels of a blank roof's lower run, counting from zero.
fn lower(columns: [Int]) -> List<Rect> { columns.map(n => Rect(43 + 46 * n, 12, 45, 68)) }

fn with_both_ends_pinned() -> BrowserTab {
  var job = blank_job()
  job.faces[0].style = :upright
  tab = open_job(job)
  for x in [60, 340] { use_tool(tab, "Pin", [(x, 40)]) }
  expect saved_job(tab).faces[0].pins == [upright(43, 12), upright(319, 12)]
  tab.click("Done")
  tab
}

test "pins are placed first, a pin past a limit is refused, and a lower limit removes none" {
  set_time_limit(120s)
  (field, too_many, passed) = each(
    (
      "Panels sold",
      "3 panels would be pinned on the whole roof, and only 2 were sold.",
      "2 panels are pinned on the whole roof, and only 1 was sold.",
    ),
    (
      "Most on this face",
      "3 panels would be pinned on this face, and its limit is 2.",
      "2 panels are pinned on this face, and its limit is 1.",
    ),
  )
  tab = with_both_ends_pinned()
  enter(tab, field, "7")
  expect drawn(tab, ".panel") == lower([0, 1, 2, 3, 4, 5, 6])
  enter(tab, field, "4")
  expect drawn(tab, ".panel") == lower([0, 1, 2, 6]) and tab.count(css("#plan .rail")) == 4

  enter(tab, field, "2")
  pinned = saved_job(tab)
  for spot in [(200, 40), (200, 165)] { use_tool(tab, "Pin", [spot]) }
  expect tab.has_text(css(".toasts"), "That can't be pinned. {too_many}")
  expect saved_job(tab) == pinned and drawn(tab, ".panel") == lower([0, 6])

  enter(tab, field, "1")
  expect refusal(tab) == passed and drawn(tab, ".waiting") == lower([0, 6])
  expect tab.count(css(".spare")) == 0
  use_tool(tab, "Pin", [(200, 40)])
  expect saved_job(tab).faces[0].pins == pinned.faces[0].pins
  use_tool(tab, "Pin", [(60, 40)])
  expect drawn(tab, ".panel") == lower([6]) and panel_count(tab) == 1
}

test "a pin can be moved though the pins are at a limit, or past it" {
  var job = Job { ..shed(), sold: each(1, 2) }
  job.faces[0].pins = [upright(40, 0), upright(120, 0)]
  tab = open_job(job)
  use_tool(tab, "Move", [(140, 30), (140, 90)])
  tab.press("right")
  expect saved_job(tab).faces[0].pins == [upright(40, 0), upright(121, 60)]
}

// The shed has two pins, and its twin has one.
fn twins(sold: Int, most: FaceLimit? = none) -> Job {
  face = shed().faces[0]
  Job {
    ..shed(),
    sold,
    faces: [
      Face { ..face, pins: [upright(40, 0), upright(80, 0)], most },
      Face { ..face, name: "Twin", pins: [upright(40, 0)] },
    ],
  }
}

test "if more are pinned than were sold, no face has a layout, and each sheet says why" {
  tab = open_job(twins(2))
  reason = "3 panels are pinned on the whole roof, and only 2 were sold."
  expect refusal(tab) == reason and standing(tab) == ["0 of 2 sold, 2 short"]
  tab.click("Permit sheets")
  expect tab.texts(css(".refusal")) == List.filled(2, "No layout is offered. {reason}")
  expect tab.count(css(".panel")) == 0
}

test "the pins of a face with no layout don't count, and the other faces make up for it" {
  var job = twins(2, most: 1)
  if each(false, true) {
    job = twins(2)
    job.faces[0].add_mark(:vent, [Rect(50, 20, 4, 4)])
  }

  tab = open_job(job)
  expect refusal(tab) != "" and standing(tab) == ["2 of 2 sold"]
  tab.click("Twin")
  use_tool(tab, "Pin", [(180, 90)])
  expect saved_job(tab).faces[1].pins.size == 2 and panel_count(tab) == 2
}

test "another face's pins count against a new pin, even if another tab has just added them" {
  var job = twins(4)
  tab = open_job(job)
  tab.click("Pin")
  hold(tab, [(180, 90)])
  job.faces[1].pins.push(upright(80, 0))
  tab.store(:local, "job", json.encode(job))
  tab.pointer_up()
  expect saved_job(tab) == job
  use_tool(tab, "Pin", [(180, 90)])
  expect saved_job(tab) == job
  expect tab.has_text(css(".toasts"), "5 panels would be pinned on the whole roof, and only 4 were")
}

// With a pin at (43, 12), a fresh search finds 16 panels in place of 15, but none beside the pin.
test "a pin doesn't bring in a fuller layout if the roof would then get fewer" {
  set_time_limit(120s)
  tab = open_job(Job { ..blank_job(), sold: 2 })
  before = drawn(tab, ".panel")
  if each(false, true) {
    use_tool(tab, "Move", [(60, 40)])
    tab.click("Pin here")
  } else {
    tab.click("Pin")
    hold(tab, [(60, 40)])
    expect drawn(tab, ".panel") == before
    tab.pointer_up()
  }

  tab.reload()
  expect saved_job(tab).faces[0].pins == [upright(43, 12)]
  expect drawn(tab, ".panel") == before and standing(tab) == ["2 of 2 sold"]

  // No limit moves a panel, but more room still brings a better layout.
  enter(tab, "Panels sold", "")
  expect panel_count(tab) == 15 and drawn(tab, ".panel")[..2] == before
  enter(tab, "Width", "40")
  expect panel_count(tab) > 16
}

test "a pin that costs the roof nothing brings in the fuller layout, as it does with no limit" {
  set_time_limit(120s)
  tab = open_job(Job { ..blank_job(), sold: each<Sold?>(none, 5) })
  use_tool(tab, "Pin", [(60, 40)])
  expect panel_count(tab) + tab.count(css(".spare")) == 16
}
