// Fits a face. It offers what a fresh search finds, or the layout that the face remembers, and only
// once that has been checked against the rules. The search is in contest.stet, and
// rules/arrangement.stet says which of the two wins.
import ../rules/geometry { Point }
import ../rules/layout { Layout, keeps_the_rules }
import ../rules/roof { Roof }
import ../rules/settings { Panel }
import ./contest { hold_contest }
import ./outcome { Outcome }
import ./refusals { clashing_pins, why_no_walkway }
import ./rows { Style }
import ./tidiness { is_tidy }

pub fn fit(roof: Roof, style: Style) -> Outcome {
  // A layout keeps the rules of this very roof, with all of its marks and pins.
  claim if result is :offered(layout) { layout.roof == roof }
  claim if result is :offered(layout) { is_tidy(roof, style, layout.panels) }
  claim if roof.remembered is some(it)
      and keeps_the_rules(roof, it.panels, it.walkway)
      and is_tidy(roof, style, it.panels) {
    result is :offered(layout) and layout.panels.size >= it.panels.size
  }

  // It has at least what a fresh search finds, unless the remembered layout's head start holds.
  spec afresh = fresh_count(Roof { ..roof, remembered: none }, style)
  claim if (roof.remembered?.head_start else 0) == 0 { result.panel_count() >= afresh }
  claim if roof.remembered is some(it)
      and keeps_the_rules(roof, it.panels, it.walkway)
      and is_tidy(roof, style, it.panels)
      and afresh < it.panels.size + it.head_start {
    result is :offered(layout) and layout.panels == it.panels
  }

  found = fit_afresh(roof, style)
  remembered = roof.remembered else return found
  if found is :offered(layout) and remembered.gives_way_to(layout.panels.size) { return found }
  :offered(checked(roof, style, remembered.panels, remembered.walkway) else return found)
}

pub spec fn fresh_count(roof: Roof, style: Style) -> Int {
  opaque

  if clashing_pins(roof).is_empty() and hold_contest(roof, style) is some(winner) {
    winner.panels.size
  } else {
    0
  }
}

fn fit_afresh(roof: Roof, style: Style) -> Outcome {
  claim result.panel_count() == fresh_count(Roof { ..roof, remembered: none }, style)
  claim if result is :offered(layout) {
    layout.roof == roof and is_tidy(roof, style, layout.panels)
  }

  afresh = Roof { ..roof, remembered: none }
  if clashing_pins(afresh).first() is some((_, clash)) { return :refused(:pin_clashes(clash)) }
  winner = hold_contest(afresh, style) else return :refused(why_no_walkway(afresh))
  layout = checked(roof, style, winner.panels, winner.walkway)
  :offered(layout else panic("the fitter broke a rule"))
}

fn checked(roof: Roof, style: Style, panels: [Panel], walkway: [Point]) -> Layout? {
  if is_tidy(roof, style, panels) { Layout.checked(roof, panels, walkway) } else { none }
}
