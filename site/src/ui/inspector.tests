import test_tabs { css }
import ../job/sheds { shed }
import ../rules/helpers { upright }
import ./pages { drawn, enter, open_job, outline_of, panel_count, refusal, use_tool }

with test_tabs

test "a face is sized in feet, and a bad size is turned down" {
  tab = open_job(shed())
  enter(tab, "Width", "23")
  enter(tab, "Up the slope", "180 in")
  expect panel_count(tab) == 18 and tab.is_visible("This face, 345 sq ft")
  enter(tab, "Width", each("wide", "", "0", "101"))
  expect tab.value("Width") == `23'-0"` and tab.count(css(".toast")) == 1
}

test "a mark is picked from the list, measured in, and removed" {
  tab = open_job(shed(marks: [(:vent, Rect(10, 10, 4, 4))]))
  tab.click(css(".cost"))
  enter(tab, "From the left", `8' 5"`)
  enter(tab, "From the bottom", "2")
  enter(tab, "Width", "7")
  enter(tab, "Up the slope", "1 ft")
  enter(tab, "Width", "0")
  expect outline_of(tab, "vent") == "M101 -24H108V-36H101Z"
  tab.click("Remove")
  expect tab.count(css(".mark-vent, .cost")) == 0
}

test "an edge takes the setback of the kind that it's given" {
  tab = open_job(shed())
  enter(tab, "From valleys in", "50")
  use_tool(tab, "Move", [(240, 60)])
  tab.type("Kind", "Valley")
  expect panel_count(tab) == 8
  use_tool(tab, "Move", [(120, 120)])
  tab.type("Kind", "Hip")
  expect refusal(tab)
    == "This face has no level ridge for a walkway to reach. A walkway must run from the lowest eave to the highest ridge."
}

test "a panel is turned, which pins it, and unpinned" {
  tab = open_job(shed())
  use_tool(tab, "Move", [(138, 30)])
  tab.click("Turn")
  expect drawn(tab, ".panel").has(Rect(108, 10, 60, 40))
  tab.click("Unpin")
  expect panel_count(tab) == 10
}

test "pins that are in trouble can be let go, and the others stay" {
  var job = shed(marks: [(:vent, Rect(50, 10, 4, 4))])
  job.faces[0].pins = [upright(40, 0), upright(200, 60)]
  tab = open_job(job)
  expect refusal(tab) == "A pinned panel is too close to Vent 1."
  expect drawn(tab, ".waiting") == [Rect(40, 0, 40, 60), Rect(200, 60, 40, 60)]
  tab.click("Unpin the 1 panel in red")
  expect tab.count(css(".pin")) == 1 and drawn(tab, ".panel").has(Rect(200, 60, 40, 60))
  tab.click("Unpin all")
  expect tab.count(css(".pin")) == 0
}

test "a position is measured from where the face's edges are now" {
  tab = open_job(shed(marks: [(:vent, Rect(100, 60, 4, 4))]))
  use_tool(tab, "Move", [(0, 60), (24, 60)])
  use_tool(tab, "Move", [(150, 0), (150, 12)])
  tab.click(css(".cost"))
  expect tab.value("From the left") == `6'-4"` and tab.value("From the bottom") == `4'-0"`
}
