import test_tabs { css, wait }
import ../fitter/rows { Style }
import ../rules/geometry { Rect }
import ../job/job { Face, Job }
import ../rules/helpers { polygon }
import ../job/sheds { shed }
import ./pages { enter, open_job, panel_count, refusal }

with test_tabs

test "marks are ranked by their cost, and an old cost is never shown" {
  tab = open_job(shed(marks: [
    (:vent, Rect(0, 10, 2, 2)), (:vent, Rect(200, 10, 6, 6)), (:shade, Rect(0, 60, 160, 60)),
  ]))
  wait(1s)
  expect tab.texts(css(".cost"))
    == ["Shade 1 costs 3 panels", "Vent 2 costs 1 panel", "Vent 1 costs nothing"]
  expect tab.texts(css(".cost-tag")) == ["-3", "-1"]
  expect tab.texts(css(".costliest")) == ["-3", "Shade 1 costs 3 panels"]

  // Now only one row fits, and wherever it goes the shade leaves room for just two panels.
  enter(tab, "From eaves in", "20")
  expect tab.texts(css(".price")) == ["…", "…", "…"] and tab.count(css(".cost-tag")) == 0
  wait(1s)
  expect tab.texts(css(".price")) == ["costs 3 panels", "costs nothing", "costs nothing"]
}

test "the mark that blocks the walkway is named" {
  tab = open_job(shed(marks: [(:vent, Rect(0, 10, 2, 2)), (:skylight, Rect(5, 50, 230, 10))]))
  wait(1s)
  expect refusal(tab) == "No 36 in walkway was found from the lowest eave to the highest ridge."
  expect tab.texts(css(".cost")) == ["Skylight 1 blocks the layout", "Vent 1 no gain by itself"]
}

test "a cost is for the layout that's chosen" {
  var job = shed(marks: [(:shade, Rect(0, 80, 240, 40))])
  (style, price) = each((Style.upright, "costs 5 panels"), (:sideways, "costs 3 panels"))
  job.faces[0].style = style
  tab = open_job(job)
  wait(1s)
  expect tab.texts(css(".price")) == [price]
}

fn vented_ell() -> Job {
  outline = polygon([(0, 0), (330, 0), (330, 154), (624, 154), (624, 396), (0, 396)])
  var face = Face { name: "Ell", outline, style: :sideways }
  for (x, y) in [(273, 99), (246, 6), (300, 69)] { face.add_mark(:vent, [Rect(x, y, 12, 12)]) }
  for (x, y) in [(318, 210), (84, 123)] { face.add_mark(:skylight, [Rect(x, y, 24, 48)]) }
  face.add_mark(:chimney, [Rect(144, 135, 36, 24)])
  Job { faces: [face] }
}

test "a vent isn't charged for panels that fit, and each cost is what removing the mark gains" {
  set_time_limit(120s)
  tab = open_job(vented_ell())
  wait(1s)
  count = panel_count(tab)
  expect count >= 36 and tab.is_visible("Vent 1 costs nothing")
  for row in tab.texts(css(".cost")) {
    tab.click(css(".cost", text: row))
    tab.click("Remove")
    gain = panel_count(tab) - count
    expect row.ends_with(if gain == 0 { "nothing" } else { " {gain.with_noun("panel", "panels")}" })
    tab.click("Undo")
    wait(1s)
  }
}
