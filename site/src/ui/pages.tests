// What the page tests share.
import json
import test_tabs { BrowserTab, css, open_blank_tab }
import ../job/job { Job }
import ../rules/geometry { Rect }

pub fn open_job(job: Job) -> BrowserTab {
  tab = open_blank_tab()
  tab.store(:local, "job", json.encode(job))
  tab.visit("/")
  tab
}

pub fn open_sheets(job: Job) -> BrowserTab {
  tab = open_job(job)
  tab.click("Permit sheets")
  tab
}

pub fn saved_job(tab: BrowserTab) -> Job {
  json.try_decode<Job>(tab.stored(:local, "job") else "") else panic("no job is saved")
}

pub fn enter(tab: BrowserTab, field: Str, text: Str) {
  tab.type(field, text)
  tab.press("enter")
}

// Where each matching <rect> is on the roof.
pub fn drawn(tab: BrowserTab, selector: Str, within: Str = "#plan") -> List<Rect> {
  each_match(tab, selector, within).map(target => {
    [x, y, width, height] = ["x", "y", "width", "height"].map(name => number(tab, target, name))
      else panic("there are four")
    Rect(x, -y - height, width, height)
  })
}

// The rectangles of the one matching <path>, each of which is drawn as in "M0 -45H30V-120H0Z".
pub fn traced(tab: BrowserTab, selector: Str, within: Str = "#plan") -> List<Rect> {
  path = tab.attribute(css("{within} {selector}"), "d") else panic("no such path is drawn")
  numbers_in(path)
    .chunks(5)
    .list()
    .map(n => Rect { left: n[0], bottom: -n[1], right: n[2], top: -n[3] })
}

pub fn numbers_in(text: Str) -> List<Int> {
  spaced = text.bytes.map(byte => if byte.is_digit() or byte == '-' { byte } else { ' ' })
  spaced.utf8_lossy().words().list().map(word => word.to_int() else panic("it isn't a number"))
}

// Where each rail that's drawn starts and ends.
pub fn rail_ends(tab: BrowserTab, within: Str = "#plan") -> List<(Int, Int)> {
  each_match(tab, ".rail", within).map(it => (number(tab, it, "x1"), number(tab, it, "x2")))
}

// A target for each of some siblings.
pub fn each_match(tab: BrowserTab, selector: Str, within: Str) -> List<Text> {
  List.filled_by(
    tab.count(css("{within} {selector}")),
    index => css("{within} :nth-child({index + 1} of {selector})"),
  )
}

pub fn number(tab: BrowserTab, target: Str, name: Str) -> Int {
  (tab.attribute(target, name) else "").to_int() else panic("it isn't a whole number")
}

// The count that's listed, which has to be the count that's drawn.
pub fn panel_count(tab: BrowserTab) -> Int {
  count = tab.count(css("#plan .panel"))
  expect tab.texts(css(".headline strong")) == [count.with_noun("panel", "panels")]
  count
}

// The reason that's given for offering nothing, when no panel or walkway may be drawn.
pub fn refusal(tab: BrowserTab) -> Text {
  expect tab.texts(css(".headline strong")) == ["No layout"]
  expect tab.count(css("#plan .panel, #plan .walkway")) == 0
  tab.texts(css(".verdict.failed")).join("")
}

// These take places on the roof, in inches.
pub fn point_at(tab: BrowserTab, x: Int, y: Int) { tab.point_at(css("#plan"), F64(x), F64(-y)) }

pub fn hold(tab: BrowserTab, path: [(Int, Int)]) {
  for index, (x, y) in path {
    point_at(tab, x, y)
    if index == 0 { tab.pointer_down() }
  }
}

pub fn use_tool(tab: BrowserTab, tool: Str, path: [(Int, Int)]) {
  tab.click(tool)
  hold(tab, path)
  tab.pointer_up()
}

pub fn outline_of(tab: BrowserTab, kind: Str) -> Text? {
  tab.attribute(css("#plan .mark-{kind} path"), "d")
}

// The sample's full layouts have runs A to E on South, and F and G on Garage.
table SampleRun | x: Int | y: Int | count: Int {
  a             | 74     | 12     | 7
  b             | 74     | 81     | 2
  c             | 237    | 81     | 4
  d             | 74     | 150    | 5
  e             | 95     | 219    | 3
  f             | 51     | 27     | 3
  g             | 51     | 96     | 5
}

// The panels that are named, as in "a c3" for all of A and the leftmost three of C.
pub fn sample_panels(names: Str) -> List<Rect> {
  names.words().list().flat_map(name => {
    run = SampleRun.from_name(name[..1]) else panic("there's no such run")
    (width, height) = if run == :e { (68, 45) } else { (45, 68) }
    List.filled_by(
      name[1..].to_int() else run.count,
      index => Rect(run.x + index * (width + 1), run.y, width, height),
    )
  })
}

// Looks at each of the sample's faces, and ends on South.
pub fn expect_placed(tab: BrowserTab, south: Str, garage: Str) {
  for (face, names) in [("Garage", garage), ("South", south)] {
    tab.click(face)
    expect drawn(tab, ".panel") == sample_panels(names)
    expect panel_count(tab) == sample_panels(names).size
  }

  total = sample_panels("{south} {garage}").size
  expect tab.texts(css(".job-total"))[0].starts_with("Whole roof: {total} panel")
}

pub fn standing(tab: BrowserTab) -> List<Text> { tab.texts(css(".standing")) }
