import test_tabs { BrowserTab, css }
import ../job/job { Job }
import ../job/sheds { shed }
import ../job/starters { blank_job, sample_job }
import ../rules/helpers { polygon, upright }
import ../rules/settings { Clearances }
import ./pages { drawn, enter, open_job, outline_of, panel_count, refusal, saved_job, use_tool }

with test_tabs

test "a face is sized in feet, and a bad size is turned down" {
  tab = open_job(shed())
  enter(tab, "Width", "23")
  enter(tab, "Up the slope", "180 in")
  expect panel_count(tab) == 18 and tab.is_visible("This face, 345 sq ft")
  enter(tab, "Width", each("wide", "", "0", "101"))
  expect tab.value("Width") == `23'-0"` and tab.count(css(".toast")) == 1
}

test "a mark is picked from the list, measured in, and removed" {
  tab = open_job(shed(marks: [(:vent, Rect(10, 10, 4, 4))]))
  tab.click(css(".cost"))
  enter(tab, "From the left", `8' 5"`)
  enter(tab, "From the bottom", "2")
  enter(tab, "Width", "7")
  enter(tab, "Up the slope", "1 ft")
  enter(tab, "Width", "0")
  expect outline_of(tab, "vent") == "M101 -24H108V-36H101Z"
  tab.click("Remove")
  expect tab.count(css(".mark-vent, .cost")) == 0
}

test "an edge takes the setback of the kind that it's given" {
  tab = open_job(shed())
  enter(tab, "From valleys in", "50")
  use_tool(tab, "Move", [(240, 60)])
  tab.type("Kind", "Valley")
  expect panel_count(tab) == 8
  use_tool(tab, "Move", [(120, 120)])
  tab.type("Kind", "Hip")
  expect refusal(tab)
    == "This face has no level ridge for a walkway to reach. A walkway must run from the lowest eave to the highest ridge."
}

test "a panel is turned, which pins it, and unpinned" {
  tab = open_job(shed())
  use_tool(tab, "Move", [(138, 30)])
  tab.click("Turn")
  expect drawn(tab, ".panel").has(Rect(108, 10, 60, 40))
  tab.click("Unpin")
  expect panel_count(tab) == 10
}

test "pins that are in trouble can be let go, and the others stay" {
  var job = shed(marks: [(:vent, Rect(50, 10, 4, 4))])
  job.faces[0].pins = [upright(40, 0), upright(200, 60)]
  tab = open_job(job)
  expect refusal(tab) == "A pinned panel is too close to Vent 1."
  expect drawn(tab, ".waiting") == [Rect(40, 0, 40, 60), Rect(200, 60, 40, 60)]
  tab.click("Unpin the 1 panel in red")
  expect tab.count(css(".pin")) == 1 and drawn(tab, ".panel").has(Rect(200, 60, 40, 60))
  tab.click("Unpin all")
  expect tab.count(css(".pin")) == 0
}

test "a position is measured from where the face's edges are now" {
  tab = open_job(shed(marks: [(:vent, Rect(100, 60, 4, 4))]))
  use_tool(tab, "Move", [(0, 60), (24, 60)])
  use_tool(tab, "Move", [(150, 0), (150, 12)])
  tab.click(css(".cost"))
  expect tab.value("From the left") == `6'-4"` and tab.value("From the bottom") == `4'-0"`
}

// The face has no marks, so this corner is the fifth thing that Enter selects. Gives `edge_kinds`.
fn move_top_right(tab: BrowserTab, field: Str, typed: Str) -> List<Text> {
  tab.press_in(css("#plan"), "escape")
  for _ in 0..5 { tab.press("enter") }
  enter(tab, field, typed)
  edge_kinds(tab)
}

fn edge_kinds(tab: BrowserTab) -> List<Text> {
  tab.texts(css(".edge-label")).map(label => Text(label.cut(' ').0))
}

fn with_wide_rakes() -> Job { Job { ..blank_job(), clearances: Clearances { rake: 36 } } }

test "a rake that's a little out of square keeps a rake's clearance" {
  set_time_limit(120s)
  tab = open_job(with_wide_rakes())
  expect move_top_right(tab, "From the left", `31' 11"`) == ["Eave", "Rake", "Ridge", "Rake"]
  expect panel_count(tab) == 14 and drawn(tab, ".panel").all(panel => panel.right <= 383 - 36)
  for (typed, kind) in [(`32' 1"`, "Rake"), (`30' 8"`, "Rake"), (`30' 7"`, "Hip")] {
    expect move_top_right(tab, "From the left", typed)[1] == kind
  }
}

test "a kind that's chosen for such an edge wins, also after a reload" {
  set_time_limit(120s)
  tab = open_job(with_wide_rakes())
  _ = move_top_right(tab, "From the left", `31' 11"`)
  tab.press_in(css("#plan"), "shift+enter")
  tab.type("Kind", "Hip")
  expect edge_kinds(tab)[1] == "Hip" and panel_count(tab) == 15
  tab.reload()
  expect edge_kinds(tab)[1] == "Hip" and panel_count(tab) == 15
}

test "a top edge that's nearly level is a ridge, but a walkway can't end there" {
  set_time_limit(120s)
  tab = open_job(blank_job())
  for (typed, kind) in [(`16' 1"`, "Ridge"), (`18' 8"`, "Ridge"), (`18' 9"`, "Hip")] {
    expect move_top_right(tab, "From the bottom", typed)[2] == kind
    expect refusal(tab).starts_with("This face has no level ridge")
  }
}

test "a bottom edge that's nearly level is an eave, but a walkway can't start there" {
  set_time_limit(120s)
  tab = open_job(blank_job())
  use_tool(tab, "Move", [(384, 0)])
  (typed, label) = each((`2' 8"`, `Eave 32'-1"`), (`2' 9"`, `Valley 32'-1"`))
  enter(tab, "From the bottom", typed)
  expect tab.texts(css(".edge-label"))[0] == label
  expect refusal(tab).starts_with("This face has no level eave")
}

test "an old job's leaning rake is a rake too, and a pin beside it stays where it was" {
  var job = with_wide_rakes()
  job.faces[0].outline = polygon([(0, 0), (384, 0), (383, 192), (0, 192)])
  job.faces[0].pins = [upright(315, 12)]
  tab = open_job(job)
  expect refusal(tab) == "A pinned panel is too close to the rake."
  expect drawn(tab, ".clashing") == [Rect(315, 12, 45, 68)]
}

fn expect_refused_as_off(tab: BrowserTab, job: Job) {
  expect saved_job(tab) == job and tab.is_disabled("Undo")
  expect tab.has_text(css(".toast"), "That would be off the roof.")
  tab.click("Dismiss")
}

fn with_a_vent(area: Rect) -> Job {
  var job = blank_job()
  job.faces[0].add_mark(:vent, [area])
  job
}

test "a position that's typed in feet by mistake doesn't send a mark off the roof" {
  set_time_limit(120s)
  tab = open_job(sample_job())
  tab.click(css(".cost", showing: "Skylight 1"))
  for (field, typed) in [
    ("From the left", "150"), ("From the bottom", "93"), ("From the left", "201"),
  ] {
    was = tab.value(field)
    enter(tab, field, typed)
    expect_refused_as_off(tab, sample_job())
    expect panel_count(tab) == 21 and tab.value(field) == was
  }

  enter(tab, "From the left", `150"`)
  expect tab.value("From the left") == `12'-6"`
}

test "a key keeps a mark on the roof, but one that reshaping left off it can still be edited" {
  set_time_limit(120s)
  job = with_a_vent(Rect(383, 60, 12, 12))
  tab = open_job(job)
  tab.click(css(".cost"))
  tab.press("right")
  expect_refused_as_off(tab, job)

  tab.click("Done")
  enter(tab, "Width", "20")
  tab.click(css(".cost"))
  enter(tab, "From the left", "25")
  expect tab.value("From the left") == `25'-0"`
  enter(tab, "Width", "9")
  if each(true, false) {
    enter(tab, "From the left", "10")
    expect saved_job(tab).faces[0].marks[0].parts == [Rect(120, 60, 9, 12)]
  } else {
    tab.click("Remove")
    expect saved_job(tab).faces[0].marks.is_empty()
  }
}

test "a typed size keeps a mark on the roof" {
  job = with_a_vent(Rect(-6, -6, 12, 12))
  tab = open_job(job)
  tab.click(css(".cost"))
  field = each("Width", "Up the slope")
  enter(tab, field, "6")
  expect_refused_as_off(tab, job)
  enter(tab, field, "0")
  expect tab.has_text(css(".toast"), "A mark needs some width and height")
  enter(tab, field, "7")
  expect tab.value(field) == `7"`
}

test "a measurement is rounded to the inch, and one that can't be read changes nothing" {
  set_time_limit(120s)
  tab = open_job(with_a_vent(Rect(120, 60, 12, 12)))
  tab.click(css(".cost"))
  enter(tab, "Width", "1.4'")
  enter(tab, "From the left", `10' 6.6"`)
  expect tab.value("Width") == `17"` and tab.value("From the left") == `10'-7"`
  enter(tab, "From the left", "3'-")
  expect saved_job(tab) == with_a_vent(Rect(127, 60, 17, 12))
  expect tab.is_visible(`Type a length such as 12' 6" or 150 in.`)
}

test "shade moves in steps of 6 inches, even if its position is typed" {
  set_time_limit(120s)
  tab = open_job(sample_job())
  tab.click(css(".cost", showing: "Shade 1"))
  expect tab.value("From the left") == `33'-0"`
  for (typed, shown) in [(`30' 2"`, `30'-0"`), (`30' 4"`, `30'-6"`)] {
    enter(tab, "From the left", typed)
    expect tab.value("From the left") == shown
  }
}
