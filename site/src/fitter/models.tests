// The most panels that level rows can hold, as a slow model that asks only the rules.
import ../rules/geometry { Point }
import ../rules/roof { Roof }
import ../rules/settings { Orientation, Panel }
import ./rows { Style }

// `is_clear` says whether a panel keeps off the walkway. This works up from the eave, where the
// real code works down from the ridge.
pub fn slow_most(roof: Roof, style: Style, is_clear: fn(Panel) -> Bool) -> Int {
  var below = List.filled(roof.bounds.height() + 200, 0)
  for height in 0..roof.bounds.height() {
    for orientation in Orientation.all {
      if style != :mixed and style.name != orientation.name { continue }
      count = below[height] + slow_row(roof, orientation, roof.bounds.bottom + height, is_clear)
      for above in height + roof.hardware.up(orientation) + roof.hardware.gap..below.size {
        below[above] = max(below[above], count)
      }
    }
  }

  below[below.size - 1]
}

// Tries a run of every length from every inch.
fn slow_row(roof: Roof, orientation: Orientation, y: Int, is_clear: fn(Panel) -> Bool) -> Int {
  pitch = roof.hardware.pitch(orientation)
  is_free = List.filled_by(roof.bounds.width() + pitch, x => {
    panel = Panel { at: Point(roof.bounds.left + x, y), orientation }
    is_clear(panel) and roof.allows(panel)
  })

  var before = List.filled(is_free.size + 1, 0)
  for x in 0..is_free.size {
    before[x + 1] = max(before[x + 1], before[x])
    var run = 0
    while is_free[x + run * pitch] {
      run += 1
      if run < roof.hardware.shortest_run { continue }
      before[x + run * pitch] = max(before[x + run * pitch], before[x] + run)
    }
  }

  before[is_free.size]
}
