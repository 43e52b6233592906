// The rows of the sheet's tables. Positions are from the face's leftmost and lowest points.
import fields
import ../rules/geometry { Rect }
import ../rules/layout { Layout }
import ../rules/rails { cuts_of, rails_of }
import ../rules/roof { Roof }
import ../rules/runs { runs_of }
import ../words/lengths { feet_and_inches, written }

pub data Entry { name: Text, detail: Text, left: Text, bottom: Text, size: Text }
pub Entry is fields.Fields

// Whether the entry gives this area's position and size.
spec fn places(entry: Entry, roof: Roof, area: Rect) -> Bool {
  entry.left == written(area.left - roof.bounds.left)
    and entry.bottom == written(area.bottom - roof.bounds.bottom)
    and entry.size == written(area.right - area.left) + " × " + written(area.top - area.bottom)
}

fn entry(roof: Roof, name: Str, detail: Str, area: Rect) -> Entry {
  claim result.name == name and result.detail == detail and places(result, roof, area)

  Entry {
    name,
    detail,
    left: feet_and_inches(area.left - roof.bounds.left),
    bottom: feet_and_inches(area.bottom - roof.bounds.bottom),
    size: "{feet_and_inches(area.width())} × {feet_and_inches(area.height())}",
  }
}

pub fn run_name(index: Int) -> Text { "R{index + 1}" }

pub fn run_entries(layout: Layout) -> List<Entry> {
  claim result.size == runs_of(layout).size
  claim every i, run in runs_of(layout) {
    result[i].detail == "{run.count} {run.first.orientation.name}"
      and places(result[i], layout.roof, run.rect(layout.roof.hardware))
  }

  runs = runs_of(layout)
  List.filled_by(runs.size, index => {
    run = runs[index]
    entry(
      layout.roof,
      run_name(index),
      "{run.count} {run.first.orientation.name}",
      run.rect(layout.roof.hardware),
    )
  })
}

pub fn keep_clear_entries(layout: Layout) -> List<Entry> {
  spec stops = layout.walkway

  claim result.size == stops.size - 1 + layout.roof.marks.size
  claim every i in 1..stops.size {
    places(result[i - 1], layout.roof, layout.roof.leg(stops[i - 1], stops[i]))
  }

  claim every mark in layout.roof.marks {
    any row in result {
      row.name == mark.name() and places(row, layout.roof, mark.bounds())
    }
  }

  roof = layout.roof
  legs = roof.legs(layout.walkway)
  var entries = List<Entry>()
  for index, leg in legs {
    name = if legs.size == 1 { "Way to ridge" } else { "Way to ridge, leg {index + 1}" }
    entries.push(entry(roof, name, "", leg))
  }

  for mark in roof.marks.sorted_by(it => (Int(it.kind), it.number)) {
    margin = if mark.kind.is_solid { "{roof.clearances.around(mark.kind)}\"" } else { "" }
    entries.push(entry(roof, mark.name(), margin, mark.bounds()))
  }

  entries
}

pub fn cut_list(layout: Layout) -> List<Text> {
  cuts_of(rails_of(layout)).map(cut => "{cut.count} at {feet_and_inches(cut.inches)}")
}
