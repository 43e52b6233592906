// What must never happen to an inspector or a firefighter, said without the rules' own helpers.
import ./geometry { Point }
import ./layout { Layout }
import ./roof { Roof }
import ./settings { Panel }

// Whether the panel covers the square inch whose bottom left corner is (x, y).
spec fn covers(roof: Roof, panel: Panel, x: Int, y: Int) -> Bool {
  (right, up) = (x - panel.at.x, y - panel.at.y)
  match panel.orientation {
    :upright => 0 <= right < roof.hardware.width and 0 <= up < roof.hardware.length
    :sideways => 0 <= right < roof.hardware.length and 0 <= up < roof.hardware.width
  }
}

pub proof fn no_inch_is_under_two_panels(layout: Layout, i: Size, j: Size, x: Int, y: Int) {
  require i < j < layout.panels.size
  claim not (covers(layout.roof, layout.panels[i], x, y)
    and covers(layout.roof, layout.panels[j], x, y))
}

pub proof fn no_panel_is_too_near_a_chimney(layout: Layout, panel: Panel, x: Int, y: Int) {
  require layout.panels.has(panel) and covers(layout.roof, panel, x, y)

  spec margin = layout.roof.clearances.chimney
  claim every mark in layout.roof.marks {
    every part in mark.parts {
      mark.kind != :chimney
        or not (part.left - margin <= x < part.right + margin
          and part.bottom - margin <= y < part.top + margin)
    }
  }
}

// Someone who's as wide and as deep as the town's walkway can stand anywhere between two stops.
pub proof fn a_walker_never_steps_on_a_panel(
  layout: Layout,
  i: Size,
  walker: Point,
  x: Int,
  y: Int,
) {
  require 1 <= i < layout.walkway.size
  require is_between(walker.x, layout.walkway[i - 1].x, layout.walkway[i].x)
  require is_between(walker.y, layout.walkway[i - 1].y, layout.walkway[i].y)
  require 0 <= x - walker.x < layout.roof.clearances.walkway
  require 0 <= y - walker.y < layout.roof.clearances.walkway
  claim every panel in layout.panels { not covers(layout.roof, panel, x, y) }
}

spec fn is_between(n: Int, a: Int, b: Int) -> Bool { a <= n <= b or b <= n <= a }
