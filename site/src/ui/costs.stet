// Ranks the marks by how many panels each one costs.
import ../fitter/costs { Cost, cost_of }
import ../fitter/rows { Style }
import ../rules/marks { Mark }
import ../rules/roof { Roof }
import ./editor

var latest: List<Cost> = []
var priced_for: (Roof, Style)? = none

// Old costs keep the list in order while the new ones are worked out, but aren't shown as numbers.
live is_fresh = @priced_for == some((editor.roof, editor.face.style))
live most = @latest.map(cost => cost.panels).max() else 0
live ranked = editor.roof.marks.sorted_by(mark => -panels_lost(mark))

// Each mark takes a whole fit, so this waits for a pause, and lets the page respond between them.
task price_marks {
  restart on editor.roof, editor.face.style

  await sleep(100ms)
  var costs = List<Cost>()
  for name in editor.roof.marks.map(mark => mark.name()) {
    await sleep(1ms)
    costs.push(cost_of(editor.roof, editor.face.style, editor.full, name))
  }

  @latest = costs
  @priced_for = (editor.roof, editor.face.style)
}

fn cost_for(mark: Mark) -> Cost? { @latest.first_where(cost => cost.name == mark.name()) }
fn panels_lost(mark: Mark) -> Int { cost_for(mark)?.panels else 0 }
fn is_costliest(mark: Mark) -> Bool { @is_fresh and @most > 0 and panels_lost(mark) == @most }

fn price_text(mark: Mark) -> Text {
  if not @is_fresh { return "…" }
  if cost_for(mark) is some(cost) and cost.opens_the_face { return "blocks the layout" }
  if editor.full is :refused(_) { return "no gain by itself" }
  lost = panels_lost(mark)
  if lost == 0 { "costs nothing" } else { "costs {lost.with_noun("panel", "panels")}" }
}

pub view Costs() {
  <section class="ranking">
    <h2>"What costs the most"</h2>
    if @ranked.is_empty() {
      <p class="muted">
        "Nothing is in the way yet. Paint a vent, a chimney or some shade to see what it costs."
      </p>
    } else {
      <ol class="costs">
        for mark in @ranked key mark.name() { <li><CostRow mark={mark}/></li> }
      </ol>
      <small class="muted">
        if editor.is_held_back {
          "Each cost is what the full layout would gain if that one thing were gone. "
          "It has more panels than are placed."
        } else {
          "Each cost is what you'd gain if that one thing were gone."
        }
      </small>
    }
  </section>
}

view CostRow(mark: Mark) {
  // The plan takes the focus, so that the arrow keys move the mark.
  fn pick() {
    editor.select(:mark(mark.name()))
    Window.focus("plan")
  }

  <button
    class="plain cost"
    class.costliest={is_costliest(mark)}
    aria-pressed={editor.selected == some(:mark(mark.name()))}
    on.click={pick()}
  >
    <span>"{mark.name()} "</span>
    <span class="price">{price_text(mark)}</span>
    <span class="track">
      <span style.width="{100 * panels_lost(mark) / max(@most, 1)}%"></span>
    </span>
  </button>
}

// The same costs on the plan, each on a corner of its mark.
pub view CostTags(unit: F64) {
  for mark in @ranked if @is_fresh and panels_lost(mark) > 0 key mark.name() {
    area = mark.bounds()
    (x, y) = if mark.kind.is_solid {
      (area.right, area.top)
    } else {
      (area.center().x, area.center().y)
    }
    <g
      class="cost-tag"
      class.costliest={is_costliest(mark)}
      transform="translate({x} {-y}) scale({unit}) translate(9 -9)"
    >
      <rect x="-19" y="-13" width="38" height="26" rx="13"/>
      <text>"-{panels_lost(mark)}"</text>
    </g>
  }
}
