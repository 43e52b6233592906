// What comes of fitting a face: a layout, or the reason that it has none.
import ../rules/layout { Layout }
import ./refusals { Refusal }

pub type Outcome = offered(Layout) | refused(Refusal)

pub fn Outcome.layout(self) -> Layout? {
  if self is :offered(layout) { layout } else { none }
}

pub fn Outcome.panel_count(self) -> Size { @layout()?.panels.size else 0 }
