import json
import test_tabs { css }
import ../job/sheds { shed }
import ../rules/geometry { Rect }
import ../rules/helpers { sideways, upright }
import ./pages { enter, hold, open_job, outline_of, panel_count, point_at, saved_job, use_tool }

with test_tabs

test "a vent is added, nudged, removed and brought back with no pointer" {
  tab = open_job(shed())
  for key in ["v", "enter", "left", "shift+up"] { tab.press_in(css("#plan"), key) }
  expect outline_of(tab, "vent") == "M113 -66H125V-78H113Z"
  tab.press_in("Width", "backspace")
  expect tab.count(css(".mark-vent")) == 1
  tab.press_in(css("#plan"), "delete")
  expect tab.count(css(".mark-vent")) == 0
  tab.press("ctrl+z")
  expect tab.count(css(".mark-vent")) == 1
}

test "Enter steps through what can be selected" {
  tab = open_job(shed())
  for (key, title) in [("shift+enter", "Upright panel"), ("enter", "Corner"), ("enter", "Edge")] {
    tab.press_in(css("#plan"), key)
    expect tab.texts(css(".inspector h2")) == [title]
  }
}

test "Escape or Undo during a drag drops just the drag" {
  tab = open_job(shed())
  enter(tab, "From eaves in", "12")
  hold(tab, [(240, 60), (180, 60)])
  expect panel_count(tab) == 3
  tab.press(each("escape", "ctrl+z"))
  point_at(tab, 150, 60)
  tab.pointer_up()
  expect panel_count(tab) == 5
}

test "nudging, turning and deleting change the selected pin, and no other on any face" {
  var job = shed()
  job.faces[0].pins = [upright(40, 0), sideways(120, 10)]
  job.faces.push(job.faces[0])
  job.faces[1].name = "Twin"
  tab = open_job(job)
  tab.click("Twin")
  use_tool(tab, "Move", [(150, 30)])
  tab.press_in(css("#plan"), "shift+right")
  tab.click("Turn")
  expect saved_job(tab).faces.map(face => face.pins)
    == [job.faces[0].pins, [upright(40, 0), upright(142, 0)]]
  tab.press_in(css("#plan"), "delete")
  expect saved_job(tab).faces.map(face => face.pins) == [job.faces[0].pins, [upright(40, 0)]]
}

test "a panel is added with no pointer, though a chimney is in the middle of the face" {
  tab = open_job(shed(marks: [(:chimney, Rect(100, 40, 40, 40))]))
  enter(tab, "Fewest on a rail", "12")
  tab.press_in(css("#plan"), "p")
  for _ in 0..5 { tab.press("shift+right") }
  tab.press("enter")
  expect saved_job(tab).faces[0].pins == [upright(160, 30)]
}

test "each tool does from the keyboard just what a click does, anywhere on the face" {
  set_time_limit(120s)
  job = shed(marks: [(:shade, Rect(0, 0, 60, 48)), (:vent, Rect(204, 96, 12, 12))])
  button = each(ToolButton.all.filter(it => it.tool != :select))
  tab = open_job(job)

  // Both paths start in the middle, at (120, 60). The second runs into the ridge on its way.
  (x, y, path) = each(
    (45, 21, [("shift+left", 6), ("left", 1), ("shift+down", 3), ("down", 1)]),
    (207, 105, [("shift+right", 7), ("right", 1), ("shift+up", 7), ("down", 5)]),
  )
  tab.press_in(css("#plan"), button.keys)
  for (key, times) in path {
    for _ in 0..times { tab.press(key) }
  }

  tab.press("enter")
  by_keys = saved_job(tab)
  tab.store(:local, "job", json.encode(job))
  use_tool(tab, button.label, [(x, y)])
  expect saved_job(tab) == by_keys
}
