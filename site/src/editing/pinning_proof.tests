import json
import random
import ../fitter/random_roofs { random_roof }
import ../job/job { FaceLimit, Sold }
import ../job/starters { Shape }
import ../rules/helpers { crooked, sideways }
import ../rules/outline { Corner, Outline }
import ../rules/settings { Overhang, PanelGap }

// Half of them are crooked, and may have a panel that was placed by hand.
fn random_job(seed: u32) -> Job {
  roof = random_roof(seed)
  var face = Face {
    name: "Roof",
    outline: Outline { corners: roof.edges.map(edge => Corner { at: edge.segment.from }) },
    marks: roof.marks,
  }

  if seed % 2 == 1 {
    face.outline = crooked(seed)
    face.pins = [sideways(Int(seed % 250), Int(seed % 140))]
  }

  Job { clearances: roof.clearances, hardware: roof.hardware, faces: [face] }
}

test "on any roof, no panel that's shown is refused a pin, and the saved job never has fewer" (
  seed: u32,
  style: Style,
  gap: PanelGap,
  rows_share_rails: Bool,
  overhang: Overhang,
) {
  set_time_limit(120s)
  var job = random_job(seed), dice = random.new(seed), count = 0
  job.hardware.gap = gap
  job.hardware.rows_share_rails = rows_share_rails
  job.hardware.overhang = overhang
  job.faces[0].style = style
  for _ in 0..6 {
    job = json.try_decode<Job>(json.encode(job)) else panic("it can't be read back")
    roof = job.roof(job.faces[0])
    outcome = fit(roof, style)
    expect outcome.panel_count() >= count
    count = outcome.panel_count()

    layout = outcome.layout() else return
    free = layout.panels.filter(panel => not roof.pins.has(panel))
    if free.is_empty() { return }
    var draft = Draft { face: job.faces[0], shown: layout.arrangement(), limits: none }
    draft.toggle_pin(roof, free[dice.below(free.size)])
    job.faces[0] = draft.face
  }
}

fn sale_of(job: Job) -> Sale {
  Sale(job, job.faces.map(face => fit(job.roof(face), face.style)))
}

// Pins a panel on the face at `index`, and gives the job as it's read back.
fn with_a_pin(take job: Job, sale: Sale, index: Size, panel: Panel) -> Job {
  (face, shown) = (copy job.faces[index], sale.faces[index].full.layout()?.arrangement())
  var draft = Draft { face, shown, limits: sale.limits_on(index) }
  draft.toggle_pin(job.roof(face), panel)
  job.faces[index] = draft.face
  json.try_decode<Job>(json.encode(job)) else panic("it can't be read back")
}

test "under any limits, no placed panel is refused a pin, and the whole roof never has fewer" (
  seed: u32,
  style: Style,
  overhang: Overhang,
) {
  set_time_limit(120s)
  var job = random_job(seed), dice = random.new(seed)
  job.faces.push(random_job(u32(dice.below(1_000_000))).faces[0])
  job.hardware.shortest_run = 2 + dice.below(3)
  job.hardware.overhang = overhang
  job.sold = Sold.of(dice.below(12) - 2)
  for edit face in job.faces {
    (face.style, face.most) = (style, FaceLimit.of(dice.below(12) - 5))
  }

  var sale = sale_of(job)
  for _ in 0..4 {
    (index, count) = (dice.below(2), sale.panel_count())
    placed = sale.place()[index].layout() else continue
    free = placed.panels.filter(panel => not placed.roof.pins.has(panel))
    if free.is_empty() { continue }
    job = with_a_pin(job, sale, index, free[dice.below(free.size)])
    sale = sale_of(job)
    expect sale.panel_count() >= count
  }
}

// A random roof seldom has a pin that would lose a panel, and each of these has some.
test "if just one short run was sold, pinning any of its panels keeps them all" {
  set_time_limit(120s)
  (shape, style, sold) =
    each((Shape.gable, Style.mixed, 2), (:cross_gable, :sideways, 3), (:cross_gable, :mixed, 4))
  var job = Job { sold, faces: [Face { name: "Roof", outline: shape.outline(), style }] }
  job.hardware.shortest_run = sold
  sale = sale_of(job)
  placed = sale.place()[0].layout() else panic("it has a layout")
  expect placed.panels.size == sold
  for panel in placed.panels {
    expect pinning_costs_the_roof_no_panel(job, job.faces[0], sale, 0, panel, true)
    expect sale_of(with_a_pin(job, sale, 0, panel)).panel_count() == sold
  }
}
