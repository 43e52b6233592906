// What each mark costs, which is found by fitting the face again without it.
import ../rules/roof { Roof }
import ./fit { fit }
import ./outcome { Outcome }
import ./rows { Style }

// What would be gained by taking one mark away.
pub data Cost { key name: Text, panels: Int, opens_the_face: Bool }

// `now` is the outcome with the mark. Its layout would still do without it, so no cost is negative.
pub fn cost_of(roof: Roof, style: Style, now: Outcome, name: Str) -> Cost {
  without = fit(Roof { ..roof, marks: roof.marks.filter(mark => mark.name() != name) }, style)
  Cost {
    name,
    panels: max(without.panel_count() - now.panel_count(), 0),
    opens_the_face: now is :refused(_) and without is :offered(_),
  }
}
