import random
import ../rules/geometry { Rect }
import ../rules/helpers { corners_at, crooked, gable, plain_roof, polygon, sideways, upright }
import ../rules/layout { is_blocked }
import ../rules/marks { MarkKind }
import ../rules/outline { Outline }
import ../rules/rails { rails_of, runs_of }
import ../rules/settings {
  Orientation, Clearances, Hardware, Overhang, PanelGap, RunLength, WalkwayWidth,
}
import ./random_roofs { dogleg, ordinary_roof, random_roof }

test "the walkway takes its width out of each row" {
  (width, count) = each((236, 10), (235, 8))
  expect fit(plain_roof(gable(width, 120)), :upright).panel_count() == count
}

test "each row leaves room for its rails' ends, at the walkway and at the edge" {
  (width, count) = each((242, 10), (241, 8))
  var roof = plain_roof(gable(width, 120))
  roof.hardware.overhang = 3
  expect fit(roof, :upright).panel_count() == count
}

test "the ends of pinned panels' rails don't narrow the walkway" {
  var roof = plain_roof(gable(124, 60))
  (roof.pins, roof.hardware.overhang) = ([upright(2, 0), upright(82, 0)], 2)
  expect fit(roof, :upright).layout()?.walkway == [Point(44, 0), Point(44, 24)]
  roof.pins[1] = upright(81, 0)
  expect fit(roof, :upright) == :refused(:pins_block_walkway)
}

test "the walkway goes where it costs nothing, such as through shade" {
  roof = plain_roof(gable(236, 120), marks: [(:shade, Rect(85, 0, 20, 120))])
  :offered(layout) = fit(roof, :upright) else panic("it was refused")
  expect layout.panels.size == 10
  expect layout.walkway == [Point(80, 0), Point(80, 84)]
}

test "a face that leans gets a walkway in steps" {
  roof = plain_roof(polygon([(0, 0), (200, 0), (400, 200), (200, 200)]))
  :offered(layout) = fit(roof, :sideways) else panic("it was refused")
  expect layout.walkway.size > 2 and layout.panels.size >= 5
}

test "any roof with a walkway gets a layout, and keeps it when panels are pinned" (
  seed: u32,
  style: Style,
  later: Style,
  picks: List<u8>,
  overhang: Overhang,
) {
  var roof = random_roof(seed)
  roof.hardware.overhang = overhang
  :offered(layout) = fit(roof, style) else {
    expect find_walkway(roof, []) is none and straight_walkways(roof).is_empty()
    return
  }

  roof.pins =
    layout.panels.filter(panel => picks.any(pick => layout.panels.get(Int(pick) % 12) == panel))
  expect fit(roof, later) is :offered(_)
}

test "the best mix is never worse than one way alone" (seed: u32) {
  roof = random_roof(seed)
  expect fit(roof, :mixed).panel_count() >= fit(roof, each(Style.upright, :sideways)).panel_count()
}

test "a mix can use the winding walkway that suits upright panels" {
  expect fit(random_roof(24), each(Style.upright, :mixed)).panel_count() == 7
}

// `fit` panics if what it proposes breaks a rule.
test "odd outlines, hardware and pins are fitted, and the runs list just the panels" (
  dents: [(u8, u8); 3],
  hardware: Hardware,
  walkway: WalkwayWidth,
  pins: [(u8, u8); 2],
  seed: u32,
) {
  set_time_limit(120s)
  [a, b, c] = dents.map(((x, y)) => (Int(x) / 2, Int(y) / 2 + 1)) else panic("there are three")
  corners = [
    (0, 0),
    (150, 0),
    (160 + a.0, a.1),
    (300, 0),
    (420, 0),
    (420 - b.0 * 9 / 10, b.1),
    (420, 190),
    (0, 190),
    c,
  ]
  outline = Outline.through(corners_at(corners)) else panic("the dents never meet")
  var roof = Roof {
    ..random_roof(seed),
    edges: outline.edges(),
    bounds: outline.bounds(),
    hardware,
  }

  roof.clearances.walkway = walkway
  roof.pins =
    pins.map(((x, y)) => upright(Int(x) + 60, 160 - Int(y))).filter(pin => roof.allows(pin))

  layout = fit(roof, :mixed).layout() else return
  listed =
    runs_of(layout).flat_map(run => List.filled_by(run.count, index => run.panel(hardware, index)))
  expect listed == layout.panels
}

// `fit` panics if what it proposes breaks a rule.
test "a face with any number of notches and spikes is fitted, unless it has no walkway" (
  seed: u32,
  style: Style,
  overhang: Overhang,
) {
  set_time_limit(120s)
  outline = crooked(seed)
  var roof = Roof { ..random_roof(seed), edges: outline.edges(), bounds: outline.bounds() }
  roof.hardware.overhang = overhang
  expect fit(roof, style) is :offered(_) or find_walkway(roof, []) is none
}

fn has_rail_in_walkway(layout: Layout) -> Bool {
  legs = layout.roof.legs(layout.walkway)
  rails_of(layout)
    .any(rail => legs.any(leg => leg.overlaps(Rect(rail.from, rail.y, rail.to - rail.from, 0))))
}

// The only way up crosses the roof between two pinned rows, whose rails are just 36 inches apart.
test "a shared rail, which lies outside its panels, doesn't narrow the walkway" {
  walls = [(MarkKind.vent, Rect(0, -2, 240, 1)), (MarkKind.vent, Rect(36, 163, 240, 1))]
  var roof = plain_roof(polygon([(0, -2), (276, -2), (276, 164), (0, 164)]), marks: walls)
  roof.hardware = Hardware { ..roof.hardware, length: 59, gap: 5, rows_share_rails: true }

  // The middle panel of each row is left for the fitter.
  roof.pins = [0, 1, 3, 4].flat_map(n => [upright(20 + 45 * n, 1), upright(36 + 45 * n, 101)])
  :offered(layout) = fit(roof, :upright) else panic("it was refused")
  expect layout.walkway == [Point(240, -2), Point(240, 63), Point(0, 63), Point(0, 128)]
  expect layout.panels.size == 10 and not has_rail_in_walkway(layout)

  roof.pins = layout.panels.map(panel => upright(panel.at.x, min(panel.at.y, 100)))
  expect fit(roof, :upright) == :refused(:pins_block_walkway)
}

test "no rail lies in the walkway of any roof" (seed: u32, gap: PanelGap, style: Style) {
  var roof = random_roof(seed)
  roof.hardware = Hardware { ..roof.hardware, gap, rows_share_rails: true }
  expect not has_rail_in_walkway(fit(roof, style).layout() else return)
}

test "no overhang reaches into the walkway, a margin or a setback" (
  seed: u32,
  gap: PanelGap,
  overhang: Overhang,
  rows_share_rails: Bool,
) {
  set_time_limit(120s)
  var roof = random_roof(seed)
  roof.hardware = Hardware { ..roof.hardware, gap, overhang, rows_share_rails }
  layout = fit(roof, :mixed).layout() else return
  expect not has_rail_in_walkway(layout)
  for rail in rails_of(layout) {
    for end in [rail.from, rail.to - overhang].map(x => Rect(x, rail.y, overhang, 0)) {
      expect roof.bounds.joined(end) == roof.bounds
      expect roof.edges.all(it => end.is_clear_of(it.segment, roof.clearances.from_edge(it.kind)))
      for mark in roof.marks.filter(it => it.kind != :shade) {
        expect not end.overlaps(mark.parts[0].grown(roof.clearances.around(mark.kind)))
      }
    }
  }
}

fn with_shared_rails(roof: Roof) -> Roof {
  Roof { ..roof, hardware: Hardware { ..roof.hardware, gap: 6, rows_share_rails: true } }
}

fn rail_heights(roof: Roof) -> List<Int> {
  :offered(layout) = fit(roof, :upright) else panic("it was refused")
  rails_of(layout).map(rail => rail.y)
}

test "a shared rail is on the roof, and out of the setbacks" {
  var roof = with_shared_rails(plain_roof(gable(200, 100)))
  roof.clearances.eave = each(0, 12)
  expect rail_heights(roof) == [roof.clearances.eave, roof.clearances.eave + 66]

  roof.pins = [upright(80, roof.clearances.eave + 2)]
  expect fit(roof, :upright) == :refused(:pin_clashes(:setback(:eave)))
}

// A winding walkway looks as good on this roof, until the rails beside it are allowed for.
test "walkways are compared by the panels that fit beside them, shared rails and all" {
  expect fit(with_shared_rails(random_roof(1206)), :upright).panel_count() == 4
}

test "a shared rail may lie in shade, but not on any other mark" {
  kind = each(MarkKind.all)
  roof = with_shared_rails(plain_roof(gable(200, 100), marks: [(kind, Rect(36, 0, 164, 10))]))
  expect rail_heights(roof) == if kind == :shade { [7, 73] } else { [10, 76] }
}

// The rails are 12 inches above the eave, which is where the pipe is.
test "a rail doesn't run through a pipe that fits between two panels" {
  var roof = plain_roof(gable(122, 60), marks: [(:vent, Rect(76, 10, 4, 4))])
  roof.hardware.gap = 6
  :offered(layout) = fit(roof, :upright) else panic("it was refused")
  expect rails_of(layout).all(rail => rail.to <= 76 or 80 <= rail.from)

  roof.pins = [upright(36, 0), upright(82, 0)]
  expect fit(roof, :upright) == :refused(:pin_clashes(:mark("Vent 1")))
}

test "a fitted panel keeps the gap from every other, pinned or not" (
  seed: u32,
  gap: PanelGap,
  spot: (u8, u8),
) {
  var roof = random_roof(seed)
  roof.hardware.gap = gap
  roof.pins =
    [sideways(Int(spot.0) % 60 + 40, Int(spot.1) % 30 + 30)].filter(pin => roof.allows(pin))
  layout = fit(roof, :mixed).layout() else return
  rects = layout.panels.map(panel => roof.hardware.rect(panel))
  for rect in rects {
    expect rects.count(other => other.overlaps(rect.grown(gap))) == 1
  }
}

test "a remembered layout is offered only if it has more panels, and breaks no rule" (
  seed: u32,
  style: Style,
  earlier_style: Style,
  shortest_run: RunLength,
  has_new_marks: Bool,
) {
  set_time_limit(120s)
  var roof = random_roof(seed)
  earlier = fit(roof, earlier_style).layout() else return
  roof.hardware.shortest_run = shortest_run
  if has_new_marks { roof.marks = random_roof(seed +% 1).marks }
  afresh = fit(roof, style).layout()

  roof.remembered = earlier.arrangement()
  layout = fit(roof, style).layout() else {
    expect afresh is none
    return
  }

  expect layout.arrangement() == afresh?.arrangement()
    or layout.panels.size > (afresh?.panels.size else -1)
  expect runs_of(layout).all(run => run.count >= shortest_run)
  expect style == :mixed or layout.panels.all(panel => panel.orientation.name == style.name)
}

// With the starting settings.
fn usual_roof(corners: [(Int, Int)], marks: [(MarkKind, Rect)] = []) -> Roof {
  roof = plain_roof(polygon(corners), marks: marks)
  Roof { ..roof, clearances: Clearances {}, hardware: Hardware {} }
}

test "a bare face whose ridge isn't above its eave has room for sideways panels" {
  roof = usual_roof([
    (0, 0), (180, 0), (180, 72), (624, 72), (624, 204), (444, 204), (444, 168), (0, 168),
  ])
  expect fit(roof, :sideways).panel_count() >= 8
  expect fit(roof, :mixed).panel_count() >= 10
}

test "a bare face whose ridge isn't above its eave has room for a long upright run" {
  roof = usual_roof([
    (0, 0), (144, 0), (144, 48), (660, 48), (660, 204), (516, 204), (516, 168), (0, 168),
  ])
  expect fit(roof, each(Style.upright, :mixed)).panel_count() >= 12
}

// Tries a run of every length from every inch, asking only the rules.
fn slow_row(layout: Layout, orientation: Orientation, y: Int) -> Int {
  (roof, pitch) = (layout.roof, layout.roof.hardware.pitch(orientation))
  legs = roof.legs(layout.walkway)
  is_free = List.filled_by(roof.bounds.width() + pitch, x => {
    panel = Panel { at: Point(roof.bounds.left + x, y), orientation }
    legs.all(leg => not is_blocked(roof, [panel], leg)) and roof.allows(panel)
  })

  var before = List.filled(is_free.size + 1, 0)
  for x in 0..is_free.size {
    before[x + 1] = max(before[x + 1], before[x])
    var run = 0
    while is_free[x + run * pitch] {
      run += 1
      if run < roof.hardware.shortest_run { continue }
      before[x + run * pitch] = max(before[x + run * pitch], before[x] + run)
    }
  }

  before[is_free.size]
}

fn slow_most_beside_walkway(layout: Layout, style: Style) -> Int {
  roof = layout.roof
  var below = List.filled(roof.bounds.height() + 200, 0)
  for height in 0..roof.bounds.height() {
    for orientation in Orientation.all {
      if style != :mixed and style.name != orientation.name { continue }
      count = below[height] + slow_row(layout, orientation, roof.bounds.bottom + height)
      for above in height + roof.hardware.up(orientation) + roof.hardware.gap..below.size {
        below[above] = max(below[above], count)
      }
    }
  }

  below[below.size - 1]
}

test "no other rows hold more panels beside the walkway that's drawn" (
  seed: u32,
  style: Style,
  gap: PanelGap,
  overhang: Overhang,
  rows_share_rails: Bool,
) {
  set_time_limit(120s)
  var roof = random_roof(seed)
  if each(false, true) {
    (roof.edges, roof.bounds) = (dogleg(seed).edges(), dogleg(seed).bounds())
  }

  roof.hardware = Hardware { ..roof.hardware, gap, overhang, rows_share_rails }
  layout = fit(roof, style).layout() else return
  expect layout.panels.size == slow_most_beside_walkway(layout, style)
}

test "no other rows hold more panels where something thinner than the gap stands in them" (
  seed: u32,
  style: Style,
) {
  set_time_limit(120s)
  var dice = random.new(seed)
  slivers = List.filled_by(
    3,
    _ => (MarkKind.shade, Rect(dice.below(170), 0, 1 + dice.below(6), dice.below(70) + 1)),
  )
  tip = 20 + dice.below(130)
  outline = polygon([(0, 0), (tip - 2, 0), (tip, 30), (tip + 2, 0), (170, 0), (170, 70), (0, 70)])
  var roof = plain_roof(outline, marks: slivers)
  roof.clearances.walkway = 12
  roof.hardware = Hardware {
    length: 30,
    width: 20,
    gap: 2 + dice.below(5),
    shortest_run: 1 + dice.below(4),
  }

  layout = fit(roof, style).layout() else panic("it was refused")
  expect layout.panels.size == slow_most_beside_walkway(layout, style)
}

// A mark's cost comes from the layout without it, and that layout's walkway may do as well with the
// mark there. The best layout isn't promised, so a very few roofs break this, and these are fixed.
test "on ordinary roofs, no mark is charged for panels that fit with it in place" {
  set_time_limit(120s)
  seed = each(0..150)
  (roof, style) = (ordinary_roof(u32(seed)), Style.all[seed % 3])
  (count, choices) = (fit(roof, style).panel_count(), Choices(roof).only(style))
  for mark in roof.marks {
    without = Roof { ..roof, marks: roof.marks.filter(it => it != mark) }
    walkway = fit(without, style).layout()?.walkway else continue
    if Layout.checked(roof, [], walkway) is not none {
      expect choices.count(berths(roof, walkway)) <= count
    }
  }
}

test "passing over straight walkways never loses the first of the best" (seed: u32, style: Style) {
  var roof = random_roof(seed)
  roof.pins = [upright(Int(seed % 90), Int(seed % 50))].filter(pin => roof.allows(pin))
  (choices, walkways) = (Choices(roof).only(style), straight_walkways(roof))
  expect best_straight(roof, choices, walkways)
    == walkways.min_by(way => -choices.score(berths(roof, way)))
}
