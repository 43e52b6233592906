import ../rules/geometry { Rect }
import ../rules/helpers { crooked, gable, plain_roof, polygon }
import ../rules/layout { Layout }
import ../rules/outline { Outline }
import ../rules/settings { Hardware, Overhang, PanelGap }
import ./fit { fit }
import ./random_roofs { dogleg, pin_at_random, random_roof, random_roof_on }
import ./routes { straight_walkways }
import ./rows { Style }

fn planned(roof: Roof, style: Style) -> List<Point>? {
  sidestepping_walkway(roof, try footing_on(roof), Choices(roof).only(style))
}

test "it steps from one patch of shade to the next along a row that's shaded anyway" {
  roof = plain_roof(gable(236, 180), marks: [
    (:shade, Rect(0, 0, 36, 60)), (:shade, Rect(0, 60, 236, 60)), (:shade, Rect(200, 120, 36, 60)),
  ])
  stops = planned(roof, :upright) else panic("none was found")
  [start, turn, _, end] = stops else panic("it turns twice")
  expect start == Point(0, 0) and 60 <= turn.y <= 120 - 36 and end == Point(200, 144)
}

test "it can step aside beside a row that's lower than it's wide" {
  var roof = plain_roof(gable(288, 128), marks: [
    (:shade, Rect(0, 0, 48, 40)), (:shade, Rect(0, 40, 168, 48)), (:shade, Rect(120, 88, 48, 40)),
  ])
  roof.clearances.walkway = 48
  expect planned(roof, :sideways) == [Point(0, 0), Point(0, 40), Point(120, 40), Point(120, 80)]
  expect fit(roof, :sideways).panel_count() == 4 + 2 + 4
}

test "it doesn't step aside for nothing" {
  expect planned(plain_roof(gable(236, 120)), each(Style.all)) == [Point(0, 0), Point(0, 84)]
}

test "a walkway that has to go down is left to the other search" {
  var corners = polygon([
    (0, 60), (40, 60), (41, -50), (200, -40), (200, 40), (120, 40), (120, 120), (0, 120),
  ]).corners
  (corners[2].kind, corners[6].kind) = (EdgeKind.valley, EdgeKind.hip)
  roof = plain_roof(Outline { corners })
  expect planned(roof, :mixed) is none and fit(roof, :mixed) is :offered(_)
}

test "what it plans keeps the rules, pins and all" (
  seed: u32,
  style: Style,
  gap: PanelGap,
  overhang: Overhang,
  rows_share_rails: Bool,
) {
  set_time_limit(120s)
  var roof = match seed % 3 {
    0 => random_roof(seed)
    1 => random_roof_on(dogleg(seed), seed)
    else => random_roof_on(crooked(seed), seed)
  }

  roof.hardware = Hardware { ..roof.hardware, gap, overhang, rows_share_rails }
  pin_at_random(edit roof, seed)
  if planned(roof, style) is some(stops) {
    expect Layout.checked(roof, roof.pins, stops) is not none
  } else {
    expect straight_walkways(roof).is_empty()
  }
}

test "no straight walkway leaves room for more" (seed: u32, style: Style, overhang: Overhang) {
  set_time_limit(120s)
  var roof = random_roof(seed)
  roof.hardware.overhang = overhang
  choices = Choices(roof).only(style)
  counts = ([planned(roof, style) else return] + straight_walkways(roof)).map(
    stops => choices.count(roof.legs(stops).map(leg => leg.widened(overhang)))
  )
  expect counts.max() == counts[0]
}
