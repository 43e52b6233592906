import ../rules/helpers { corners_at, crooked, sideways, upright }
import ../rules/outline { Outline }
import ../rules/runs { runs_of }
import ../rules/settings { Hardware, Overhang, PanelGap, RunLength, WalkwayWidth }
import ./random_roofs { pin_if_allowed, random_roof, random_roof_on }
import ./routes { find_walkway, straight_walkways }

test "any roof with a walkway gets a layout, and keeps it when panels are pinned" (
  seed: u32,
  style: Style,
  later: Style,
  picks: List<u8>,
  overhang: Overhang,
) {
  var roof = random_roof(seed)
  roof.hardware.overhang = overhang
  :offered(layout) = fit(roof, style) else {
    expect find_walkway(roof, []) is none and straight_walkways(roof).is_empty()
    return
  }

  roof.pins =
    layout.panels.filter(panel => picks.any(pick => layout.panels.get(Int(pick) % 12) == panel))
  expect fit(roof, later) is :offered(_)
}

// `fit` panics if what it proposes breaks a rule.
test "odd outlines, hardware and pins are fitted, and the runs list just the panels" (
  dents: [(u8, u8); 3],
  hardware: Hardware,
  walkway: WalkwayWidth,
  pins: [(u8, u8); 2],
  seed: u32,
) {
  set_time_limit(120s)
  [a, b, c] = dents.map(((x, y)) => (Int(x) / 2, Int(y) / 2 + 1)) else panic("there are three")
  corners = [
    (0, 0),
    (150, 0),
    (160 + a.0, a.1),
    (300, 0),
    (420, 0),
    (420 - b.0 * 9 / 10, b.1),
    (420, 190),
    (0, 190),
    c,
  ]
  outline = Outline.through(corners_at(corners)) else panic("the dents never meet")
  var roof = Roof { ..random_roof_on(outline, seed), hardware }
  roof.clearances.walkway = walkway
  pin_if_allowed(edit roof, pins.map(((x, y)) => upright(Int(x) + 60, 160 - Int(y))))

  layout = fit(roof, :mixed).layout() else return
  expect runs_of(layout).flat_map(run => run.panels(hardware)) == layout.panels
}

// `fit` panics if what it proposes breaks a rule.
test "a face with any number of notches and spikes is fitted, unless it has no walkway" (
  seed: u32,
  style: Style,
  overhang: Overhang,
) {
  set_time_limit(120s)
  var roof = random_roof_on(crooked(seed), seed)
  roof.hardware.overhang = overhang
  expect fit(roof, style) is :offered(_) or find_walkway(roof, []) is none
}

test "a fitted panel keeps the gap from every other, pinned or not" (
  seed: u32,
  gap: PanelGap,
  spot: (u8, u8),
) {
  var roof = random_roof(seed)
  roof.hardware.gap = gap
  pin_if_allowed(edit roof, [sideways(Int(spot.0) % 60 + 40, Int(spot.1) % 30 + 30)])
  layout = fit(roof, :mixed).layout() else return
  rects = layout.panels.map(panel => roof.hardware.rect(panel))
  for rect in rects {
    expect rects.count(other => other.overlaps(rect.grown(gap))) == 1
  }
}

test "a remembered layout is offered only if it has more panels, and breaks no rule" (
  seed: u32,
  style: Style,
  earlier_style: Style,
  shortest_run: RunLength,
  has_new_marks: Bool,
) {
  set_time_limit(120s)
  var roof = random_roof(seed)
  earlier = fit(roof, earlier_style).layout() else return
  roof.hardware.shortest_run = shortest_run
  if has_new_marks { roof.marks = random_roof(seed +% 1).marks }
  afresh = fit(roof, style).layout()

  roof.remembered = earlier.arrangement()
  layout = fit(roof, style).layout() else {
    expect afresh is none
    return
  }

  expect layout.arrangement() == afresh?.arrangement()
    or layout.panels.size > (afresh?.panels.size else -1)
  expect runs_of(layout).all(run => run.count >= shortest_run)
  expect style == :mixed or layout.panels.all(panel => panel.orientation.name == style.name)
}
