// Where the rails of a fitted layout go, and the room that they take.
import ../rules/geometry { Point, Rect }
import ../rules/helpers { gable, plain_roof, polygon, upright }
import ../rules/layout { Layout }
import ../rules/marks { MarkKind }
import ../rules/rails { rails_of }
import ../rules/roof { Roof }
import ../rules/settings { Hardware, Overhang, PanelGap }
import ./fit { fit }
import ./random_roofs { random_roof }
import ./rows { Style }

test "each row leaves room for its rails' ends, at the walkway and at the edge" {
  (width, count) = each((242, 10), (241, 8))
  var roof = plain_roof(gable(width, 120))
  roof.hardware.overhang = 3
  expect fit(roof, :upright).panel_count() == count
}

test "the ends of pinned panels' rails don't narrow the walkway" {
  var roof = plain_roof(gable(124, 60))
  (roof.pins, roof.hardware.overhang) = ([upright(2, 0), upright(82, 0)], 2)
  expect fit(roof, :upright).layout()?.walkway == [Point(44, 0), Point(44, 24)]
  roof.pins[1] = upright(81, 0)
  expect fit(roof, :upright) == :refused(:pins_block_walkway)
}

fn has_rail_in_walkway(layout: Layout) -> Bool {
  legs = layout.roof.legs(layout.walkway)
  rails_of(layout)
    .any(rail => legs.any(leg => leg.overlaps(Rect(rail.from, rail.y, rail.to - rail.from, 0))))
}

// The only way up crosses the roof between two pinned rows, whose rails are just 36 inches apart.
test "a shared rail, which lies outside its panels, doesn't narrow the walkway" {
  walls = [(MarkKind.vent, Rect(0, -2, 240, 1)), (MarkKind.vent, Rect(36, 163, 240, 1))]
  var roof = plain_roof(polygon([(0, -2), (276, -2), (276, 164), (0, 164)]), marks: walls)
  roof.hardware = Hardware { ..roof.hardware, length: 59, gap: 5, rows_share_rails: true }

  // The middle panel of each row is left for the fitter.
  roof.pins = [0, 1, 3, 4].flat_map(n => [upright(20 + 45 * n, 1), upright(36 + 45 * n, 101)])
  :offered(layout) = fit(roof, :upright) else panic("it was refused")
  expect layout.walkway == [Point(240, -2), Point(240, 63), Point(0, 63), Point(0, 128)]
  expect layout.panels.size == 10 and not has_rail_in_walkway(layout)

  roof.pins = layout.panels.map(panel => upright(panel.at.x, min(panel.at.y, 100)))
  expect fit(roof, :upright) == :refused(:pins_block_walkway)
}

test "no rail lies in the walkway of any roof" (seed: u32, gap: PanelGap, style: Style) {
  var roof = random_roof(seed)
  roof.hardware = Hardware { ..roof.hardware, gap, rows_share_rails: true }
  expect not has_rail_in_walkway(fit(roof, style).layout() else return)
}

test "no overhang reaches into the walkway, a margin or a setback" (
  seed: u32,
  gap: PanelGap,
  overhang: Overhang,
  rows_share_rails: Bool,
) {
  set_time_limit(120s)
  var roof = random_roof(seed)
  roof.hardware = Hardware { ..roof.hardware, gap, overhang, rows_share_rails }
  layout = fit(roof, :mixed).layout() else return
  expect not has_rail_in_walkway(layout)
  for rail in rails_of(layout) {
    for end in [rail.from, rail.to - overhang].map(x => Rect(x, rail.y, overhang, 0)) {
      expect roof.bounds.joined(end) == roof.bounds
      expect roof.edges.all(it => end.is_clear_of(it.segment, roof.clearances.from_edge(it.kind)))
      for mark in roof.marks.filter(it => it.kind != :shade) {
        expect not end.overlaps(mark.parts[0].grown(roof.clearances.around(mark.kind)))
      }
    }
  }
}

fn with_shared_rails(roof: Roof) -> Roof {
  Roof { ..roof, hardware: Hardware { ..roof.hardware, gap: 6, rows_share_rails: true } }
}

fn rail_heights(roof: Roof) -> List<Int> {
  :offered(layout) = fit(roof, :upright) else panic("it was refused")
  rails_of(layout).map(rail => rail.y)
}

test "a shared rail is on the roof, and out of the setbacks" {
  var roof = with_shared_rails(plain_roof(gable(200, 100)))
  roof.clearances.eave = each(0, 12)
  expect rail_heights(roof) == [roof.clearances.eave, roof.clearances.eave + 66]

  roof.pins = [upright(80, roof.clearances.eave + 2)]
  expect fit(roof, :upright) == :refused(:pin_clashes(:setback(:eave)))
}

test "a shared rail may lie in shade, but not on any other mark" {
  kind = each(MarkKind.all)
  roof = with_shared_rails(plain_roof(gable(200, 100), marks: [(kind, Rect(36, 0, 164, 10))]))
  expect rail_heights(roof) == if kind == :shade { [7, 73] } else { [10, 76] }
}

// The rails are 12 inches above the eave, which is where the pipe is.
test "a rail doesn't run through a pipe that fits between two panels" {
  var roof = plain_roof(gable(122, 60), marks: [(:vent, Rect(76, 10, 4, 4))])
  roof.hardware.gap = 6
  :offered(layout) = fit(roof, :upright) else panic("it was refused")
  expect rails_of(layout).all(rail => rail.to <= 76 or 80 <= rail.from)

  roof.pins = [upright(36, 0), upright(82, 0)]
  expect fit(roof, :upright) == :refused(:pin_clashes(:mark("Vent 1")))
}
