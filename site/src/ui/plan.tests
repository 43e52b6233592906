import json
import test_tabs { BrowserTab, css }
import ../job/job { Job }
import ../job/sheds { shed }
import ../job/starters { blank_job }
import ../rules/geometry { Rect }
import ../rules/helpers { gable, upright }
import ./pages {
  drawn, enter, hold, open_job, outline_of, panel_count, point_at, refusal, saved_job, use_tool,
}

with test_tabs

test "panels make way while a chimney is being drawn, and it's one step to undo" {
  tab = open_job(shed())
  tab.click("Chimney")
  hold(tab, [(120, 15), (150, 30), (240, 45)])
  expect panel_count(tab) == 7
  tab.pointer_up()
  expect outline_of(tab, "chimney") == "M120 -15H240V-45H120Z"
  tab.click("Undo")
  expect panel_count(tab) == 10 and tab.is_disabled("Undo")
}

test "shade is brushed on and rubbed out" {
  tab = open_job(shed())
  use_tool(tab, "Shade", [(0, 90), (240, 90)])
  expect panel_count(tab) == 5
  use_tool(tab, "Erase", [(0, 90), (108, 90)])
  expect panel_count(tab) == 8
}

test "the walkway goes where one is painted" {
  tab = open_job(shed())
  use_tool(tab, "Walkway", [(99, 60)])
  expect tab.attribute(css("#plan .walkway"), "d") == "M81 0H117V-120H81Z"
  expect panel_count(tab) == 10
}

test "a pinned panel stays put through other layouts, clearances and a reload" {
  tab = open_job(shed())
  use_tool(tab, "Move", [(138, 30), (150, 60)])
  tab.click(css(".offer-sideways"))
  enter(tab, "From eaves in", "30")
  tab.reload()
  expect drawn(tab, ".panel").has(Rect(130, 30, 40, 60)) and tab.count(css(".pin")) == 1

  enter(tab, "From eaves in", "31")
  expect refusal(tab) == "A pinned panel is too close to the eave."
  expect drawn(tab, ".clashing") == [Rect(130, 30, 40, 60)]
}

test "the pin tool pins and unpins, without disturbing the other panels" {
  tab = open_job(shed())
  before = drawn(tab, ".panel")
  use_tool(tab, "Pin", [(100, 90)])
  expect tab.count(css(".pin")) == 1 and drawn(tab, ".panel") == before
  use_tool(tab, "Pin", [(100, 90)])
  expect tab.count(css(".pin")) == 0
}

test "a panel that's dropped off the roof goes back, with a reason" {
  tab = open_job(shed())
  use_tool(tab, "Move", [(138, 30), (138, 125)])
  expect tab.is_visible("That panel would be too close to the ridge.") and tab.is_disabled("Undo")
}

test "a key can move a mark that reshaping left off the roof, but a drag has to bring it back" {
  set_time_limit(120s)
  var job = blank_job()
  job.faces[0].outline = gable(240, 192)
  job.faces[0].add_mark(:vent, [Rect(246, 60, 12, 12)])
  tab = open_job(job)
  use_tool(tab, "Move", [(252, 66), (252, 102)])
  expect saved_job(tab) == job and tab.is_visible("That would be off the roof.")
  tab.press("up")
  expect saved_job(tab).faces[0].marks[0].parts == [Rect(246, 61, 12, 12)]
  use_tool(tab, "Move", [(252, 67), (132, 67)])
  expect saved_job(tab).faces[0].marks[0].parts == [Rect(126, 61, 12, 12)]
}

test "the arrows move what was last clicked, since the plan keeps the focus" {
  tab = open_job(shed(marks: [(:vent, Rect(100, 50, 10, 10))]))
  use_tool(tab, "Move", [(138, 30)])
  hold(tab, [(105, 55)])
  tab.pointer_up()
  tab.press("left")
  expect outline_of(tab, "vent") == "M99 -50H109V-60H99Z"
}

test "dragging an edge changes its label and the count" {
  tab = open_job(shed())
  use_tool(tab, "Move", [(240, 60), (180, 60)])
  expect tab.texts(css(".edge-label"))[0] == `Eave 15'-0"` and panel_count(tab) == 6
}

test "a drag is dropped if another tab changes the face meanwhile" {
  tab = open_job(shed())
  hold(tab, [(240, 60), (180, 60)])
  tab.store(:local, "job", json.encode(shed(marks: [(:vent, Rect(0, 0, 4, 4))])))
  point_at(tab, 150, 60)
  tab.pointer_up()
  expect panel_count(tab) == 10 and tab.count(css(".mark-vent")) == 1
}

test "a drag is also dropped if another tab changes only a clearance, or only the layout" {
  var job = shed()
  tab = open_job(job)
  hold(tab, [(240, 60), (180, 60)])
  if each(false, true) { job.clearances.eave = 5 } else { job.faces[0].style = :sideways }
  tab.store(:local, "job", json.encode(job))
  tab.pointer_up()
  expect saved_job(tab) == job
}

test "a second finger is ignored, and an interrupted touch paints nothing" {
  tab = open_job(shed())
  tab.click("Vent")
  tab.finger_down(css("#plan"), 60.0, -60.0)
  tab.finger_down(css("#plan"), 180.0, -30.0, finger: 2)
  tab.finger_up(finger: 2)
  expect outline_of(tab, "vent") == "M54 -54H66V-66H54Z"
  tab.cancel_touch()
  expect tab.count(css(".mark-vent")) == 0 and tab.is_disabled("Undo")
}

test "the pin tool adds a panel on bare roof, sideways if only that fits" {
  tab = open_job(shed())
  enter(tab, "Fewest on a rail", "12")
  use_tool(tab, "Pin", [(100, 50)])

  // A run that has a pin in it may be of any length, so a row grows from this one.
  expect drawn(tab, ".panel") == [40, 80, 120, 160, 200].map(x => Rect(x, 20, 40, 60))
  for y in [32, 68] {
    expect tab.count(css(".rail[x1='40'][x2='240'][y1='-{y}'][y2='-{y}']")) == 1
  }

  tab.click("Undo")
  enter(tab, "From ridges in", "70")
  use_tool(tab, "Pin", [(100, 25)])
  expect drawn(tab, ".panel") == [Rect(70, 5, 60, 40)]
}

test "a winding walkway is drawn and described at its full width" {
  tab = open_job(shed(marks: [(:chimney, Rect(0, 35, 210, 10)), (:chimney, Rect(30, 75, 210, 10))]))
  enter(tab, "Walkway width in", "30")
  legs = ["M210 0H240V-75H210Z", "M0 -45H240V-75H0Z", "M0 -45H30V-120H0Z"]
  expect tab.attribute(css("#plan .walkway"), "d") == legs.join("")
  expect tab.texts(css(".walkway-width")) == [`30"`, `30"`]
  expect tab.is_visible("A 30 in walkway runs from eave to ridge, with 2 turns.")
}

test "a panel that's dropped against a pinned one keeps the gap, and joins its run" {
  var job = shed()
  job.hardware.gap = 1
  job.faces[0].pins = [upright(100, 0)]
  tab = open_job(job)
  use_tool(tab, "Move", [(160, 30), (150, 30)])
  expect saved_job(tab).faces[0].pins == [upright(100, 0), upright(141, 0)]
  expect tab.count(css("#plan .rail")) == 2
}

test "pins that are closer than a new gap stay put, and get no layout" {
  var job = shed()
  job.faces[0].pins = [upright(100, 0), upright(140, 0)]
  tab = open_job(job)
  expect panel_count(tab) == 9
  enter(tab, "Gap between in", "1")
  expect refusal(tab) == "A pinned panel is too close to another pinned panel."
  expect drawn(tab, ".waiting") == [Rect(100, 0, 40, 60), Rect(140, 0, 40, 60)]
}

test "a vent's width that was just typed is kept when a finger picks another vent" {
  tab = open_job(shed(marks: [(:vent, Rect(100, 50, 10, 10)), (:vent, Rect(180, 50, 10, 10))]))
  use_tool(tab, "Move", [(105, 55)])
  tab.type("Width", "30")
  tab.finger_down(css("#plan"), 185.0, -55.0)
  tab.finger_up()
  expect saved_job(tab).faces[0].marks.map(mark => mark.bounds().width()) == [30, 10]
}

// The field belongs to what's at `spot`.
data Typing { spot: (Int, Int), field: Text, text: Text }

const typings: List<Typing> = [
  Typing { spot: (-9, 60), field: "Up the slope", text: "9" },
  Typing { spot: (-9, 60), field: "Name", text: "Porch" },
  Typing { spot: (-9, 60), field: "From eaves in", text: "1" },
  Typing { spot: (105, 85), field: "Width", text: "9" },
  Typing { spot: (240, 120), field: "From the bottom", text: "9" },
  Typing { spot: (60, 30), field: "From the left", text: "9" },
]

// Starts from the same job each time, types, and then presses on the plan without leaving the
// field.
fn job_after(tab: BrowserTab, typing: Typing, tool: Str, press: fn()) -> Job {
  var job = shed(marks: [(:vent, Rect(100, 80, 10, 10))])
  job.faces[0].pins = [upright(40, 0), upright(160, 0)]
  tab.store(:local, "job", json.encode(job))
  use_tool(tab, "Move", [typing.spot])
  tab.click(tool)
  tab.type(typing.field, typing.text)
  press()
  expect saved_job(tab) != job
  saved_job(tab)
}

test "whatever was being typed, a finger on the plan does just what the mouse does" {
  set_time_limit(120s)
  (tool, drags) = each(("Move", false), ("Move", true), ("Vent", false))
  tab = open_job(shed())
  for typing in typings {
    by_finger = job_after(tab, typing, tool, () => {
      tab.finger_down(css("#plan"), 180.0, -30.0)
      if drags { tab.finger_move(css("#plan"), 180.0, -60.0) }
      tab.finger_up()
    })

    by_mouse = job_after(tab, typing, tool, () => {
      hold(tab, if drags { [(180, 30), (180, 60)] } else { [(180, 30)] })
      tab.pointer_up()
    })

    expect by_finger == by_mouse
  }
}
