// Reads sheets back as a plan checker would, and compares the tables, the drawing and the job.
import test_tabs { BrowserTab, css, wait }
import ../job/job { Face, FaceLimit }
import ../job/starters { Shape }
import ../rules/helpers { gable }
import ../rules/marks { MarkKind }
import ../rules/outline { Corner, Outline }
import ../rules/settings { Clearances, Hardware, Overhang, Panel }
import ../ui/pages { drawn, each_match, number, numbers_in, open_sheets, traced }

with test_tabs

// Each shape is a face, off the origin, with a mark of each kind and a pin.
fn manor(rows_share_rails: Bool) -> Job {
  faces = Shape.all.map(shape => {
    corners = shape.outline().corners.map(it => Corner { at: it.at.plus(Point(-31, 17)) })
    var face = Face { name: shape.label, outline: Outline { corners } }
    for index, kind in MarkKind.all {
      face.add_mark(kind, [Rect(20 + 50 * index + Int(shape), 30 + 9 * index, 7 + index, 9)])
    }

    face.pins = [Panel { at: Point(110, 125), orientation: :sideways }]
    face
  })

  Job {
    clearances: Clearances { eave: 5, ridge: 7, rake: 9, hip: 11, valley: 13, chimney: 8 },
    hardware: Hardware { length: 77, width: 51, gap: 3, watts: 500, rows_share_rails },
    faces,
  }
}

// Reads each length such as 12'-6" in some text.
fn inches_in(text: Str) -> List<Int> {
  numbers_in(text.replace("'-", "'")).chunks(2).list().map(pair => 12 * pair[0] + pair[1])
}

data Sheet { tab: BrowserTab, selector: Text, origin: Point }
data Line { name: Text, detail: Text, area: Rect }

fn Sheet.texts(self, selector: Str) -> List<Text> { @tab.texts(css("{@selector} {selector}")) }

fn Sheet.attribute(self, selector: Str, name: Str) -> Text {
  @tab.attribute(css("{@selector} {selector}"), name) else panic("it has no such attribute")
}

// Where on the roof a label or a tick has been put, to the nearest inch.
fn Sheet.place_of(self, target: Str) -> Point {
  transform = @tab.attribute(target, "transform") else ""
  [x, y] = transform.cut(')').0
      .replace("translate(", "")
      .words()
      .list()
      .map(
        word => (word.to_float() else panic("it isn't a number")).round()
          .to_int_clamped(-9999, 9999)
      )
    else panic("there are two")
  Point(x, -y)
}

fn Sheet.lines(self, table: Str) -> List<Line> {
  @texts("{table} tbody tr:has(td + td) > *").chunks(5).list().map(cells => {
    [left, bottom, width, height] = inches_in(cells[2..].join(" ")) else panic("there are four")
    Line {
      name: cells[0],
      detail: cells[1],
      area: Rect(left, bottom, width, height).moved(@origin),
    }
  })
}

fn Sheet.shapes(self, selector: Str) -> List<Rect> { traced(@tab, selector, within: @selector) }

// The runs' table alone is enough to put every panel where it's drawn.
fn check_panels(sheet: Sheet, hardware: Hardware) -> Int {
  var listed = List<Rect>()
  for index, line in sheet.lines(".runs") {
    (width, height) = if line.detail.ends_with("upright") {
      (hardware.width, hardware.length)
    } else {
      (hardware.length, hardware.width)
    }

    panels = List.filled_by(
      numbers_in(line.detail)[0],
      n => Rect(line.area.left + n * (width + hardware.gap), line.area.bottom, width, height),
    )
    expect line.name == "R{index + 1}" and line.area == panels[0].joined(panels[panels.size - 1])
    middle = panels[0].center()
    expect sheet.texts(".run-name[transform^='translate({middle.x} {-middle.y})']") == [line.name]
    listed.extend(panels)
  }

  expect listed == drawn(sheet.tab, ".panel", within: sheet.selector)
  expect numbers_in(sheet.texts(".this-face p")[0])[0] == listed.size
  listed.size
}

// Gives the length of each rail that's drawn.
fn check_rails(sheet: Sheet, overhang: Int) -> List<Int> {
  rails = each_match(sheet.tab, ".rail", sheet.selector).map(target => {
    n = ["x1", "y1", "x2", "y2"].map(name => number(sheet.tab, target, name))
    Rect { left: n[0], bottom: -n[1], right: n[2], top: -n[3] }
  })

  for panel in drawn(sheet.tab, ".panel", within: sheet.selector) {
    reach = Rect { ..panel.widened(overhang), bottom: panel.bottom - 3, top: panel.top + 3 }
    under = rails.filter(rail => rail.left <= reach.left and reach.right <= rail.right)
    expect under.count(rail => reach.bottom <= rail.top <= reach.top) >= 2
  }

  lengths = rails.map(rail => rail.width())
  cut = sheet.texts(".this-face li").flat_map(line => {
    (count, some(length)) = line.cut_text(" at ") else panic("it isn't a cut")
    List.filled(numbers_in(count)[0], inches_in(length)[0])
  })

  expect rails.all(rail => rail.height() == 0) and cut == lengths.sorted().reversed()
  expect numbers_in(sheet.texts(".this-face p")[1]) == [lengths.size, (lengths.sum() + 11) / 12]
  lengths
}

fn check_kept_clear(sheet: Sheet, face: Face) {
  lines = sheet.lines(".kept-clear")
  legs = lines.filter(line => line.name.starts_with("Way to ridge")).map(line => line.area)
  expect legs == sheet.shapes("path.walkway") and lines.size == legs.size + face.marks.size
  for mark in face.marks {
    expect lines.any(line => line.name == mark.name() and line.area == mark.parts[0])
    expect sheet.shapes(".mark-{mark.kind.name} path") == mark.parts
  }

  for mark in face.marks.filter(it => it.kind != :walkway) {
    label = css("{sheet.selector} svg > text", text: mark.name())
    expect mark.parts[0].holds(sheet.place_of(label))
  }
}

// The margins are cut off at the outline, by a shape that only this sheet may use.
fn check_outline(sheet: Sheet, face: Face) {
  corners = face.outline.corners.flat_map(corner => [corner.at.x, -corner.at.y])
  for polygon in [".deck", ".border", "clipPath polygon"] {
    expect numbers_in(sheet.attribute(polygon, "points")) == corners
  }

  id = sheet.attribute("clipPath", "id")
  expect sheet.tab.count(css("#{id}")) == 1
  expect sheet.attribute("g:has(> .setback)", "clip-path") == "url(#{id})"
}

// Each tick stands at the distance that's written on it, and the last one is the face's size.
fn check_rulers(sheet: Sheet, size: Point) {
  for (ruler, length) in [(".across", size.x), (".up", size.y)] {
    written = inches_in(sheet.texts("{ruler} text").join(" "))
    places = each_match(sheet.tab, "g", "{sheet.selector} {ruler}").map(target => {
      place = sheet.place_of(target).minus(sheet.origin)
      if ruler == ".across" { place.x } else { place.y }
    })

    expect written == places and written.size > 2 and written.last() == length
  }
}

test "on every sheet, the tables, the counts and the drawing agree with each other and the job" {
  set_time_limit(120s)
  (rows_share_rails, most, overhang) = each<(Bool, FaceLimit?, Overhang)>(
    (false, none, 0),
    (true, none, 0),
    (true, 5, 0),
    (false, 5, 2),
    (true, none, 4),
  )
  var job = manor(rows_share_rails)
  job.hardware.overhang = overhang
  for edit face in job.faces { face.most = most }
  tab = open_sheets(job)
  var panels = 0, rails = List<Int>()
  for index, face in job.faces {
    sheet = Sheet { tab, selector: ".sheet:nth-of-type({index + 1})", origin: Point(-31, 17) }
    expect sheet.texts("header h3, {sheet.selector} h2")
      == ["Solar layout, sheet {index + 1} of 5", face.name]
    check_outline(sheet, face)
    panels += check_panels(sheet, job.hardware)
    rails.extend(check_rails(sheet, overhang))
    check_kept_clear(sheet, face)
    check_rulers(sheet, Point(face.outline.bounds().width(), face.outline.bounds().height()))
  }

  // The third face has room for only four.
  if most is not none { expect panels == 5 + 5 + 4 + 5 + 5 }
  expect tab.texts(css(".whole-roof p")) == job.faces.flat_map(_ => [
    "{panels} panels, {(F64(panels) / 2.0).to_fixed(2)} kW",
    "{rails.size} rails, {(rails.sum() + 11) / 12} ft",
  ])
}

test "each edge is labeled with its kind and length, and hatched to its own setback" {
  tab = open_sheets(manor(false))
  sheet = Sheet { tab, selector: ".sheet:nth-of-type(3)", origin: Point(-31, 17) }

  // The slanted edges rise 180 inches in 120, so they're 216 long.
  expect sheet.texts(".edge-label")
    == [`Eave 24'-0"`, `Valley 18'-0"`, `Ridge 24'-0"`, `Hip 18'-0"`]
  expect each_match(tab, ".edge-label", sheet.selector).map(it => sheet.place_of(it))
    == [Point(144, 0), Point(348, 90), Point(264, 180), Point(60, 90)].map(
      it => it.plus(sheet.origin)
    )
  expect each_match(tab, ".setback", sheet.selector).map(it => number(tab, it, "stroke-width"))
    == [2 * 5, 2 * 13, 2 * 7, 2 * 11]
  expect [1, 2, 3].flat_map(n => sheet.shapes(":nth-child({n} of .margin)"))
    == [Rect(22, 30, 7, 9).grown(6), Rect(72, 39, 8, 9).grown(8), Rect(122, 48, 9, 9).grown(12)]
}

test "nothing is cut off a printed drawing, even if it had been zoomed" {
  set_time_limit(120s)
  sizes = [(400, 200), (1200, 600), (1200, 60), (60, 600), (60, 60)]
  faces = sizes.map(((width, height)) => Face { name: "Barn", outline: gable(width, height) })
  tab = open_sheets(Job { faces })
  tab.click(css(".sheet:first-of-type [aria-label='Zoom in']"))
  tab.press_in(css(".sheet:first-of-type .figure [tabindex]"), "left")
  wait(1s)
  tab.resize(979, 717)
  tab.set_printing(true)
  for number in 1..=faces.size {
    sheet = ".sheet:nth-of-type({number})"
    for frame in [".figure", ".drawing"].map(it => tab.bounding_box(css("{sheet} {it}"))) {
      for box in tab.bounding_boxes(css("{sheet} :is(.border, .ruler, .edge-label)")) {
        expect frame.x <= box.x and box.x + box.width <= frame.x + frame.width
        expect frame.y <= box.y and box.y + box.height <= frame.y + frame.height
      }
    }
  }
}
