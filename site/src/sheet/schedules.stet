// The rows of the sheet's tables. Positions are from the face's leftmost and lowest points.
import fields
import ../rules/geometry { Rect }
import ../rules/layout { Layout }
import ../rules/rails { rails_of, runs_of }
import ../rules/roof { Roof }
import ../words/lengths { feet_and_inches }

pub data Entry { name: Text, detail: Text, left: Text, bottom: Text, size: Text }
pub Entry is fields.Fields

fn entry(roof: Roof, name: Str, detail: Str, area: Rect) -> Entry {
  Entry {
    name,
    detail,
    left: feet_and_inches(area.left - roof.bounds.left),
    bottom: feet_and_inches(area.bottom - roof.bounds.bottom),
    size: "{feet_and_inches(area.width())} × {feet_and_inches(area.height())}",
  }
}

pub fn run_name(index: Int) -> Text { "R{index + 1}" }

pub fn run_entries(layout: Layout) -> List<Entry> {
  runs = runs_of(layout)
  List.filled_by(runs.size, index => {
    run = runs[index]
    entry(
      layout.roof,
      run_name(index),
      "{run.count} {run.first.orientation.name}",
      run.rect(layout.roof.hardware),
    )
  })
}

pub fn keep_clear_entries(layout: Layout) -> List<Entry> {
  roof = layout.roof
  legs = roof.legs(layout.walkway)
  var entries = List<Entry>()
  for index, leg in legs {
    name = if legs.size == 1 { "Way to ridge" } else { "Way to ridge, leg {index + 1}" }
    entries.push(entry(roof, name, "", leg))
  }

  for mark in roof.marks.sorted_by(it => (Int(it.kind), it.number)) {
    margin = if mark.kind.is_solid { "{roof.clearances.around(mark.kind)}\"" } else { "" }
    entries.push(entry(roof, mark.name(), margin, mark.bounds()))
  }

  entries
}

// How many rails there are of each length, longest first.
pub fn cut_list(layout: Layout) -> List<Text> {
  lengths = rails_of(layout).map(rail => rail.to - rail.from).sorted().reversed()
  lengths.chunks_by(length => length).map(alike => "{alike.size} at {feet_and_inches(alike[0])}")
}
