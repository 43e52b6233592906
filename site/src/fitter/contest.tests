// Which walkway wins, and how many panels fit beside it.
import random
import ../rules/helpers { gable, plain_roof, polygon }
import ../rules/layout { Layout, is_blocked }
import ../rules/marks { MarkKind }
import ../rules/settings { Clearances, Hardware, Overhang, PanelGap }
import ./fit { fit }
import ./models { slow_most }
import ./random_roofs { dogleg, ordinary_roof, pin_at_random, random_roof, random_roof_on }

test "the walkway takes its width out of each row" {
  (width, count) = each((236, 10), (235, 8))
  expect fit(plain_roof(gable(width, 120)), :upright).panel_count() == count
}

test "the walkway goes where it costs nothing, such as through shade" {
  roof = plain_roof(gable(236, 120), marks: [(:shade, Rect(85, 0, 20, 120))])
  :offered(layout) = fit(roof, :upright) else panic("it was refused")
  expect layout.panels.size == 10
  expect layout.walkway == [Point(80, 0), Point(80, 84)]
}

test "a face that leans gets a walkway in steps" {
  roof = plain_roof(polygon([(0, 0), (200, 0), (400, 200), (200, 200)]))
  :offered(layout) = fit(roof, :sideways) else panic("it was refused")
  expect layout.walkway.size > 2 and layout.panels.size >= 5
}

test "the best mix is never worse than one way alone" (seed: u32) {
  roof = random_roof(seed)
  expect fit(roof, :mixed).panel_count() >= fit(roof, each(Style.upright, :sideways)).panel_count()
}

test "a mix can use the winding walkway that suits upright panels" {
  expect fit(random_roof(24), each(Style.upright, :mixed)).panel_count() == 7
}

// A winding walkway looks as good on this roof, until the rails beside it are allowed for.
test "walkways are compared by the panels that fit beside them, shared rails and all" {
  var roof = random_roof(1206)
  (roof.hardware.gap, roof.hardware.rows_share_rails) = (6, true)
  expect fit(roof, :upright).panel_count() == 4
}

// With the starting settings.
fn usual_roof(corners: [(Int, Int)], marks: [(MarkKind, Rect)] = []) -> Roof {
  roof = plain_roof(polygon(corners), marks: marks)
  Roof { ..roof, clearances: Clearances {}, hardware: Hardware {} }
}

test "a bare face whose ridge isn't above its eave has room for sideways panels" {
  roof = usual_roof([
    (0, 0), (180, 0), (180, 72), (624, 72), (624, 204), (444, 204), (444, 168), (0, 168),
  ])
  expect fit(roof, :sideways).panel_count() >= 8
  expect fit(roof, :mixed).panel_count() >= 10
}

test "a bare face whose ridge isn't above its eave has room for a long upright run" {
  roof = usual_roof([
    (0, 0), (144, 0), (144, 48), (660, 48), (660, 204), (516, 204), (516, 168), (0, 168),
  ])
  expect fit(roof, each(Style.upright, :mixed)).panel_count() >= 12
}

fn slow_most_beside_walkway(layout: Layout, style: Style) -> Int {
  (roof, legs) = (layout.roof, layout.roof.legs(layout.walkway))
  slow_most(roof, style, panel => legs.all(leg => not is_blocked(roof, [panel], leg)))
}

test "no other rows hold more panels beside the walkway that's drawn" (
  seed: u32,
  style: Style,
  gap: PanelGap,
  overhang: Overhang,
  rows_share_rails: Bool,
) {
  set_time_limit(120s)
  var roof = if each(false, true) { random_roof_on(dogleg(seed), seed) } else { random_roof(seed) }
  roof.hardware = Hardware { ..roof.hardware, gap, overhang, rows_share_rails }
  layout = fit(roof, style).layout() else return
  expect layout.panels.size == slow_most_beside_walkway(layout, style)
}

test "no other rows hold more panels where something thinner than the gap stands in them" (
  seed: u32,
  style: Style,
) {
  set_time_limit(120s)
  var dice = random.new(seed)
  slivers = List.filled_by(
    3,
    _ => (MarkKind.shade, Rect(dice.below(170), 0, 1 + dice.below(6), dice.below(70) + 1)),
  )
  tip = 20 + dice.below(130)
  outline = polygon([(0, 0), (tip - 2, 0), (tip, 30), (tip + 2, 0), (170, 0), (170, 70), (0, 70)])
  var roof = plain_roof(outline, marks: slivers)
  roof.clearances.walkway = 12
  roof.hardware = Hardware {
    length: 30,
    width: 20,
    gap: 2 + dice.below(5),
    shortest_run: 1 + dice.below(4),
  }

  layout = fit(roof, style).layout() else panic("it was refused")
  expect layout.panels.size == slow_most_beside_walkway(layout, style)
}

// A mark's cost comes from the layout without it, and that layout's walkway may do as well with the
// mark there. The best layout isn't promised, so a very few roofs break this, and these are fixed.
test "on ordinary roofs, no mark is charged for panels that fit with it in place" {
  set_time_limit(120s)
  seed = each(0..150)
  (roof, style) = (ordinary_roof(u32(seed)), Style.all[seed % 3])
  (count, choices) = (fit(roof, style).panel_count(), Choices(roof).only(style))
  for mark in roof.marks {
    without = Roof { ..roof, marks: roof.marks.filter(it => it != mark) }
    walkway = fit(without, style).layout()?.walkway else continue
    if Layout.checked(roof, [], walkway) is not none {
      expect choices.count(berths(roof, walkway)) <= count
    }
  }
}

test "passing over straight walkways never loses the first of the best" (seed: u32, style: Style) {
  var roof = random_roof(seed)
  pin_at_random(edit roof, seed)
  (choices, walkways) = (Choices(roof).only(style), straight_walkways(roof))
  expect best_straight(roof, choices, walkways)
    == walkways.min_by(way => -choices.rough_score(berths(roof, way)))
}
