// The numbers that the clerk types: what the town requires, and what's being installed.
import json { Json }
import ./geometry { Point, Rect }
import ./marks { MarkKind }
import ./outline { EdgeKind }

// What each kind of setting may be. The types below and the form both go by these. They're
// constants and not a table, so that the compiler sees the bounds and drops guards from the
// fitter's loops.
pub data Range { least: Int, most: Int }

pub const clearance_range = Range { least: 0, most: 120 }
pub const walkway_range = Range { least: 12, most: 120 }
pub const side_range = Range { least: 20, most: 120 }
pub const gap_range = Range { least: 0, most: 6 }
pub const overhang_range = Range { least: 0, most: 6 }
pub const watts_range = Range { least: 1, most: 2000 }
pub const run_range = Range { least: 1, most: 12 }

pub type Clearance = Int where clearance_range.least <= it <= clearance_range.most
pub type WalkwayWidth = Int where walkway_range.least <= it <= walkway_range.most
pub type PanelSide = Int where side_range.least <= it <= side_range.most
pub type PanelGap = Int where gap_range.least <= it <= gap_range.most
pub type Overhang = Int where overhang_range.least <= it <= overhang_range.most
pub type Watts = Int where watts_range.least <= it <= watts_range.most
pub type RunLength = Int where run_range.least <= it <= run_range.most

pub data Clearances is Json {
  eave: Clearance = 12,
  ridge: Clearance = 18,
  rake: Clearance = 12,
  hip: Clearance = 18,
  valley: Clearance = 18,
  vent: Clearance = 6,
  chimney: Clearance = 24,
  skylight: Clearance = 12,
  walkway: WalkwayWidth = 36,
}

pub fn Clearances.from_edge(self, kind: EdgeKind) -> Clearance {
  match kind {
    :eave => @eave
    :ridge => @ridge
    :rake => @rake
    :hip => @hip
    :valley => @valley
  }
}

pub fn Clearances.around(self, kind: MarkKind) -> Clearance {
  match kind {
    :vent => @vent
    :chimney => @chimney
    :skylight => @skylight
    :shade | :walkway => 0
  }
}

pub table Orientation | label: Str {
  upright             | "Upright"
  sideways            | "Sideways"
}

pub Orientation is Json

// `at` is the panel's bottom left corner.
pub data Panel is Json { at: Point, orientation: Orientation }

pub data Hardware is Json {
  length: PanelSide = 68,
  width: PanelSide = 45,
  gap: PanelGap = 1,
  watts: Watts = 420,
  shortest_run: RunLength = 2,
  rows_share_rails: Bool = false,
  overhang: Overhang = 0,
}

pub fn Hardware.across(self, orientation: Orientation) -> PanelSide {
  if orientation == :upright { @width } else { @length }
}

pub fn Hardware.up(self, orientation: Orientation) -> PanelSide {
  if orientation == :upright { @length } else { @width }
}

// How far it is from one panel in a row to the next.
pub fn Hardware.pitch(self, orientation: Orientation) -> Int { @across(orientation) + @gap }

pub fn Hardware.rect(self, panel: Panel) -> Rect {
  Rect(panel.at.x, panel.at.y, @across(panel.orientation), @up(panel.orientation))
}

// A panel with the gap all round it, which is what any other panel has to keep off.
pub fn Hardware.surround(self, panel: Panel) -> Rect { @rect(panel).grown(@gap) }

// How far a panel's rails lie below and above it. A shared rail is in the gap between two rows, so
// that one's upper rail is the other's lower. Any other is under its panel.
fn Hardware.rail_reach(self) -> (PanelGap, PanelGap) {
  if @rows_share_rails { (@gap / 2, @gap - @gap / 2) } else { (0, 0) }
}

// A panel together with its rails, for the panel's width.
pub fn Hardware.footprint(self, panel: Panel) -> Rect {
  (rect, (below, above)) = (@rect(panel), @rail_reach())
  Rect { ..rect, bottom: rect.bottom - below, top: rect.top + above }
}

// All of a panel and its rails, ends included, which is what has to keep off the walkway.
pub fn Hardware.envelope(self, panel: Panel) -> Rect { @footprint(panel).widened(@overhang) }

// From a panel's lower rail to its upper one, and out to where they'd end if it stood alone. The
// rules hold every panel to this, since a limit may leave any of them at the end of its run.
pub fn Hardware.rack(self, panel: Panel) -> Rect {
  area = @envelope(panel)
  inset = if @rows_share_rails { 0 } else { area.height() / 5 }
  Rect { ..area, bottom: area.bottom + inset, top: area.top - inset }
}

// What panels have to keep off, for their rails to keep off this area too. Rails bridge the gap
// between two panels, so an area that would fit in that gap is widened until it doesn't. The
// overhang is left to the caller, since marks and the walkway have different rules for it.
pub fn Hardware.berth(self, area: Rect) -> Rect {
  (below, above) = @rail_reach()
  beside = max(@gap + 2 - area.width(), 0) / 2
  Rect {
    left: area.left - beside,
    bottom: area.bottom - above,
    right: area.right + beside,
    top: area.top + below,
  }
}
