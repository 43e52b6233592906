import test_tabs { BrowserTab, css }
import ../fitter/rows { Style }
import ../job/job { Face, Job, Sold }
import ../job/sheds { shed }
import ../job/starters { blank_job, sample_job }
import ../rules/geometry { Rect }
import ../rules/helpers { gable, polygon, upright }
import ../rules/settings { Clearances, Hardware, Overhang }
import ../ui/pages { drawn, enter, hold, open_job, open_sheets, rail_ends, sample_panels, standing }

with test_tabs

// The face doesn't start at the origin, so that a position that's measured from there shows.
fn barn() -> Job {
  var job = shed(marks: [(:vent, Rect(300, 60, 4, 6))])
  job.faces[0].outline = polygon([(100, 50), (336, 50), (336, 170), (100, 170)])
  job.clearances.vent = 4
  job
}

test "a sheet's tables, rulers and counts are as worked out by hand" {
  tab = open_sheets(barn())
  expect tab.count(css(".sheet .panel")) == 9 and tab.count(css(".sheet .rail")) == 4
  expect tab.texts(css(".this-face p, .this-face li"))
    == ["9 panels, 3.78 kW", "4 rails, 60 ft", `2 at 16'-8"`, `2 at 13'-4"`]
  expect tab.texts(css("thead tr"))
    == ["Run Panels Left Bottom Size", "Kept clear Margin Left Bottom Size"]
  expect tab.texts(css(".runs tbody tr:has(td + td)"))
    == [`R1 4 upright 3'-0" 0'-0" 13'-4" × 5'-0"`, `R2 5 upright 3'-0" 5'-0" 16'-8" × 5'-0"`]
  expect tab.texts(css(".kept-clear tbody tr:has(td + td)"))
    == [`Way to ridge 0'-0" 0'-0" 3'-0" × 10'-0"`, `Vent 1 4" 16'-8" 0'-10" 0'-4" × 0'-6"`]
  expect tab.texts(css(".run-name[transform^='translate(156 -80)']")) == ["R1"]
  expect tab.texts(css(".across text")) == [`0'-0"`, `3'-0"`, `16'-4"`, `19'-8"`]
  expect tab.texts(css(".up text")) == [`0'-0"`, `5'-0"`, `10'-0"`]
}

test "the title block says what was typed" {
  tab = open_sheets(barn())
  enter(tab, "Address", "3 Mill Road")
  enter(tab, "Town", "Ashby")
  expect tab.texts(css(".address")) == ["3 Mill Road, Ashby"]
  expect tab.texts(css(".hardware p")) == [`60" × 40", 420 W, 0" apart`, "Two rails under each run"]
  expect tab.texts(css(".required li")).filter(line => not line.ends_with(` 0"`))
    == [`Vent 4"`, `Walkway 36"`]
}

// No two numbers are alike, so one that's printed in another's place shows.
test "each clearance and each size of the hardware is printed under its own name" {
  var job = shed(marks: [
    (:skylight, Rect(200, 100, 5, 6)), (:walkway, Rect(0, 0, 31, 120)), (:vent, Rect(90, 9, 1, 2)),
    (:shade, Rect(60, 18, 12, 6)), (:chimney, Rect(150, 3, 3, 4)), (:vent, Rect(70, 5, 2, 1)),
  ])
  job.hardware = Hardware { length: 50, width: 33, gap: 2, watts: 375, rows_share_rails: true }
  job.clearances = Clearances {
    eave: 11,
    ridge: 12,
    rake: 13,
    hip: 14,
    valley: 15,
    vent: 16,
    chimney: 17,
    skylight: 18,
    walkway: 31,
  }

  tab = open_sheets(job)
  expect tab.texts(css(".required li")) == [
    `Eave 11"`, `Ridge 12"`, `Rake 13"`, `Hip 14"`, `Valley 15"`, `Vent 16"`, `Chimney 17"`,
    `Skylight 18"`, `Walkway 31"`,
  ]
  expect tab.texts(css(".hardware p"))
    == [`50" × 33", 375 W, 2" apart`, "Rows that meet share a rail"]
  expect tab.texts(css(".kept-clear tbody tr:has(td + td)")) == [
    `Way to ridge 0'-0" 0'-0" 2'-7" × 10'-0"`,
    `Vent 1 16" 7'-6" 0'-9" 0'-1" × 0'-2"`,
    `Vent 2 16" 5'-10" 0'-5" 0'-2" × 0'-1"`,
    `Chimney 1 17" 12'-6" 0'-3" 0'-3" × 0'-4"`,
    `Skylight 1 18" 16'-8" 8'-4" 0'-5" × 0'-6"`,
    `Shade 1 5'-0" 1'-6" 1'-0" × 0'-6"`,
    `Walkway 1 0'-0" 0'-0" 2'-7" × 10'-0"`,
  ]
}

test "each leg of a winding walkway has its own position and size" {
  var job = shed(marks: [(:chimney, Rect(0, 30, 210, 10)), (:chimney, Rect(30, 70, 210, 10))])
  job.clearances.walkway = 30
  tab = open_sheets(job)
  expect tab.texts(css(".kept-clear tbody tr", showing: "Way to ridge")) == [
    `Way to ridge, leg 1 17'-6" 0'-0" 2'-6" × 5'-10"`,
    `Way to ridge, leg 2 0'-0" 3'-4" 20'-0" × 2'-6"`,
    `Way to ridge, leg 3 0'-0" 3'-4" 2'-6" × 6'-8"`,
  ]
  expect tab.texts(css(".across text")) == [`0'-0"`, `2'-6"`, `17'-6"`, `20'-0"`]
  expect tab.texts(css(".up text")) == [`0'-0"`, `3'-4"`, `5'-10"`, `10'-0"`]
  expect tab.texts(css(".note"))[0]
    .starts_with("A 30 in walkway runs from eave to ridge, with 2 turns.")
}

test "a face with no layout has a sheet that says why, and adds nothing to the total" {
  var job = barn()
  job.faces.push(Face { name: "End", outline: polygon([(0, 0), (300, 0), (150, 200)]) })
  job.faces.push(shed().faces[0])
  tab = open_sheets(job)
  expect [1, 2, 3].map(n => tab.count(css(".sheet:nth-of-type({n}) .panel"))) == [9, 0, 10]
  expect tab.texts(css(".sheet:last-child .whole-roof p"))
    == ["19 panels, 7.98 kW", "8 rails, 127 ft"]
  expect tab.texts(css(".refusal")) == [
    "No layout is offered. This face has no level ridge for a walkway to reach. A walkway must run from the lowest eave to the highest ridge.",
  ]
}

test "a sheet that has no walkway gives the width that the town requires" {
  var job = shed(marks: [(:chimney, Rect(40, 70, 200, 10))])
  job.clearances.walkway = 41
  expect open_sheets(job).texts(css(".refusal")) == [
    "No layout is offered. The widest way found from the lowest eave to the highest ridge is 40 in, and the town requires 41 in.",
  ]
}

test "each sheet has its own face's layout, whichever face was being edited" {
  var job = shed()
  job.clearances.ridge = 20
  job.faces = Style.all.map(style => Face { ..job.faces[0], name: "By {style.name}", style })
  tab = open_job(job)
  tab.click(each("By upright", "By sideways", "By mixed"))
  tab.click("Permit sheets")
  expect [1, 2, 3].map(n => tab.count(css(".sheet:nth-of-type({n}) .panel"))) == [5, 6, 8]
}

test "a short edge is labeled with just its length, and shade is drawn as it was brushed" {
  var job = shed()
  job.faces[0].outline = polygon([(0, 0), (200, 0), (200, 25), (240, 25), (240, 120), (0, 120)])
  job.faces[0].add_mark(:shade, [Rect(60, 6, 12, 6), Rect(66, 12, 24, 6)])
  tab = open_sheets(job)
  expect tab.texts(css(".edge-label"))[..3] == [`Eave 16'-8"`, `2'-1"`, `Eave 3'-4"`]
  expect tab.attribute(css(".mark-shade path"), "d") == "M60 -6H72V-12H60ZM66 -12H90V-18H66Z"
  expect tab.is_visible(css("tbody tr", text: `Shade 1 5'-0" 0'-6" 2'-6" × 1'-0"`))
}

test "a printout has every row of a long table, and none of the controls" {
  var job = shed()
  job.faces[0] = Face { name: "Tall", outline: gable(100, 600), style: :sideways }
  job.hardware.width = 20
  tab = open_sheets(job)
  expect tab.is_visible("Print") and tab.is_visible("Undo")
  tab.set_printing(true)
  expect tab.count(css(".runs tbody tr"), showing: "1 sideways") == 30
  expect not tab.is_visible("Print") and not tab.is_visible("Undo")
}

test "a drag that's still under way doesn't reach the sheet" {
  tab = open_job(shed(marks: [(:chimney, Rect(100, 10, 30, 30))]))
  saved = drawn(tab, ".panel")
  hold(tab, [(115, 25), (200, 90)])
  expect drawn(tab, ".panel") != saved
  tab.press_in("Permit sheets", "enter")
  expect tab.attribute(css(".sheet .mark-chimney path"), "d") == "M100 -10H130V-40H100Z"
  expect drawn(tab, ".panel", within: ".sheet") == saved
}

fn titles(tab: BrowserTab) -> List<Text> { tab.texts(css(".sheet header :is(h3, h2)")) }

test "with 18 sold there's one sheet, which has only the panels that are placed" {
  tab = open_sheets(Job { ..sample_job(), sold: 18 })
  expect titles(tab) == ["Solar layout, sheet 1 of 1", "South"]
  expect standing(tab) == ["18 of 18 sold"] and tab.count(css(".short")) == 0
  expect drawn(tab, ".panel", within: ".sheet") == sample_panels("a b c d")
  expect tab.count(css(".sheet .rail")) == 8 and tab.count(css(".spare")) == 0
  expect tab.texts(css(".this-face p, .this-face li")) == [
    "18 panels, 7.56 kW",
    "8 rails, 138 ft",
    `2 at 26'-9"`,
    `2 at 19'-1"`,
    `2 at 15'-3"`,
    `2 at 7'-7"`,
  ]
  expect tab.texts(css(".whole-roof p")) == ["18 panels, 7.56 kW", "8 rails, 138 ft"]
  expect tab.texts(css(".run-name")) == ["R1", "R2", "R3", "R4"]
  expect tab.texts(css(".up text")) == [`0'-0"`, `1'-0"`, `6'-9"`, `12'-6"`, `18'-2"`, `24'-0"`]
}

test "every sheet warns that the roof is short, on paper too, and still fits its page" {
  tab = open_sheets(Job { ..sample_job(), sold: 32 })
  tab.resize(979, 717)
  tab.set_printing(true)
  expect tab.texts(css(".sheet .standing.short")) == ["29 of 32 sold, 3 short"; 2]
  expect tab.bounding_boxes(css(".sheet")).all(sheet => sheet.height <= 717.0)
}

test "the sheets are numbered without a face that the limits leave empty, but with any other" {
  var job = Job { ..sample_job(), sold: 18 }
  job.faces[0].most = 0
  tab = open_sheets(job)
  expect titles(tab) == ["Solar layout, sheet 1 of 1", "Garage"]
  expect drawn(tab, ".panel", within: ".sheet") == sample_panels("f g")
  expect standing(tab) == ["8 of 18 sold, 10 short"]

  job.faces.push(Face { name: "No ridge", outline: polygon([(0, 0), (300, 0), (150, 200)]) })
  job.faces.push(Face { name: "No room", outline: gable(60, 60) })
  expect titles(open_sheets(job)) == [
    "Solar layout, sheet 1 of 3", "Garage", "Solar layout, sheet 2 of 3", "No ridge",
    "Solar layout, sheet 3 of 3", "No room",
  ]
}

test "if no sheets are left, the page says why" {
  tab = open_sheets(Job { ..sample_job(), sold: 1 })
  expect tab.count(css(".sheet")) == 0 and tab.is_disabled("Print")
  expect standing(tab) == ["0 of 1 sold, 1 short"]
  expect tab.has_text(
    css(".no-sheets"),
    "There are no sheets, because the limits leave no panels on any face. A run needs at least 2 panels",
  )
}

// It has two runs of seven.
fn upright_blank(overhang: Overhang) -> Job {
  var job = blank_job()
  (job.faces[0].style, job.hardware.overhang) = (:upright, overhang)
  job
}

fn rail_order(tab: BrowserTab) -> List<Text> { tab.texts(css(".this-face p, .this-face li"))[1..] }

// The panels and the size of each run.
fn run_sizes(tab: BrowserTab) -> List<Text> {
  tab.texts(css(".runs tbody tr:has(td + td) > :is(:nth-child(2), :last-child)"))
}

test "the overhang lengthens the rails and not the runs, and the sheet gives it unless it's 0" {
  (overhang, feet, cut, note) = each<(Overhang, Int, Text, Text)>(
    (0, 107, `4 at 26'-9"`, ""),
    (2, 109, `4 at 27'-1"`, `Rails overhang 2" at each end; `),
    (6, 111, `4 at 27'-9"`, `Rails overhang 6" at each end; `),
  )
  tab = open_job(upright_blank(overhang))
  expect tab.texts(css(".summary p"))[..2] == ["14 panels 5.88 kW", "on 4 rails, {feet} ft in all"]
  tab.click("Permit sheets")
  expect rail_order(tab) == ["4 rails, {feet} ft", cut]
  expect tab.count(css(".sheet .bare-rails")) == min(overhang, 1)
  expect run_sizes(tab) == ["7 upright", `26'-9" × 5'-8"`, "7 upright", `26'-9" × 5'-8"`]
  expect tab.texts(css(".hardware p")).join("; ")
    == "68\" × 45\", 420 W, 1\" apart; {note}Two rails under each run"
}

test "a shared rail overhangs too, and so does a run that's cut short" {
  (sold, is_shared, second_run, order) = each<(Sold?, Bool, Text, List<Text>)>(
    (none, true, "7 upright", ["3 rails, 82 ft", `3 at 27'-1"`]),
    (10, false, "3 upright", ["4 rails, 78 ft", `2 at 27'-1"`, `2 at 11'-9"`]),
    (10, true, "3 upright", ["3 rails, 66 ft", `2 at 27'-1"`, `1 at 11'-9"`]),
  )
  var job = upright_blank(2)
  (job.sold, job.hardware.rows_share_rails) = (sold, is_shared)
  tab = open_sheets(job)
  expect rail_order(tab) == order
  expect tab.texts(css(".runs tbody tr > :nth-child(2)")) == ["7 upright", second_run]
}

test "the plan and the sheet draw a rail's whole length, and the dimensions are the panel's" {
  var job = upright_blank(3)
  (job.sold, job.faces[0].pins) = (1, [upright(120, 12)])
  tab = open_job(job)
  expect rail_ends(tab) == [(117, 168); 2]
  expect tab.attribute(css("#plan .bare-rails"), "d") == "M117 -25H168M117 -67H168"
  tab.click("Permit sheets")
  expect rail_ends(tab, within: ".sheet") == [(117, 168); 2]
  expect rail_order(tab) == ["2 rails, 9 ft", `2 at 4'-3"`]
  expect tab.texts(css(".runs tbody tr:has(td + td)"))
    == [`R1 1 upright 10'-0" 1'-0" 3'-9" × 5'-8"`]
  expect [`10'-0"`, `13'-9"`].all(side => tab.texts(css(".across text")).has(side))
}

test "two runs whose rails overlap are on the same rails, and are still listed apart" {
  (overhang, order, ends) = each<(Overhang, List<Text>, List<(Int, Int)>)>(
    (1, ["4 rails, 16 ft", `4 at 3'-11"`], [(119, 166), (167, 214)]),
    (2, ["2 rails, 17 ft", `2 at 8'-1"`], [(118, 215)]),
  )
  var job = upright_blank(overhang)
  (job.sold, job.faces[0].pins) = (2, [upright(120, 12), upright(168, 12)])
  tab = open_sheets(job)
  expect rail_order(tab) == order and rail_ends(tab, within: ".sheet") == ends + ends
  expect run_sizes(tab) == ["1 upright", `3'-9" × 5'-8"`, "1 upright", `3'-9" × 5'-8"`]
}

test "every sheet gives the overhang, and still fits its page" {
  var job = Job { ..sample_job(), sold: 32 }
  job.hardware.overhang = 2
  tab = open_sheets(job)
  tab.resize(979, 717)
  tab.set_printing(true)
  expect tab.texts(css(".hardware p", showing: "overhang")) == [`Rails overhang 2" at each end`; 2]
  expect tab.bounding_boxes(css(".sheet")).all(sheet => sheet.height <= 717.0)
}
