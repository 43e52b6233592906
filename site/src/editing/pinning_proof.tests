import json
import random
import ../fitter/random_roofs { random_roof }
import ../rules/helpers { crooked, sideways }
import ../rules/outline { Corner, Outline }
import ../rules/settings { PanelGap }

// Half of them are crooked, and may have a panel that was placed by hand.
fn random_job(seed: u32) -> Job {
  roof = random_roof(seed)
  var face = Face {
    name: "Roof",
    outline: Outline { corners: roof.edges.map(edge => Corner { at: edge.segment.from }) },
    marks: roof.marks,
  }

  if seed % 2 == 1 {
    face.outline = crooked(seed)
    face.pins = [sideways(Int(seed % 250), Int(seed % 140))]
  }

  Job { clearances: roof.clearances, hardware: roof.hardware, faces: [face] }
}

test "on any roof, no panel that's shown is refused a pin, and the saved job never has fewer" (
  seed: u32,
  style: Style,
  gap: PanelGap,
  rows_share_rails: Bool,
) {
  set_time_limit(120s)
  var job = random_job(seed), dice = random.new(seed), count = 0
  job.hardware.gap = gap
  job.hardware.rows_share_rails = rows_share_rails
  job.faces[0].style = style
  for _ in 0..6 {
    job = json.try_decode<Job>(json.encode(job)) else panic("it can't be read back")
    roof = job.roof(job.faces[0])
    outcome = fit(roof, style)
    expect outcome.panel_count() >= count
    count = outcome.panel_count()

    layout = outcome.layout() else return
    free = layout.panels.filter(panel => not roof.pins.has(panel))
    if free.is_empty() { return }
    var draft = Draft { face: job.faces[0], shown: layout.arrangement(), limits: none }
    draft.toggle_pin(roof, free[dice.below(free.size)])
    job.faces[0] = draft.face
  }
}
