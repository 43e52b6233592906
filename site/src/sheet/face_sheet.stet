// One face's sheet: its dimensioned drawing and its tables, beside a title block.
import extra/data_table { Column }
import extra/zoomable { Zoomable }
import ../drawing/dimensions { EdgeLabel, Rulers }
import ../drawing/frame { Frame, view_box }
import ../drawing/roof_art { Deck, LayoutArt }
import ../fitter/outcome { Outcome }
import ../job/job { Job }
import ../rules/geometry { Point, Rect }
import ../rules/layout { Layout }
import ../rules/rails { Tally }
import ../rules/roof { Roof }
import ../rules/runs { runs_of }
import ../words/sentences { about_refusal, about_walkway }
import ./schedules { Entry, keep_clear_entries, run_entries, run_name }
import ./title_block { TitleBlock }

// `index` is the face's. `page` is the sheet's number, and how many sheets there are.
pub view FaceSheet(job: Job, index: Size, page: (Int, Int), outcome: Outcome, whole_roof: Tally) {
  face = job.faces.get(index) else return

  <article class="sheet light" aria-label="Sheet for {face.name}">
    <div class="figure">
      <Zoomable label="Dimensioned drawing of {face.name}">
        <Drawing roof={job.roof(face)} layout={outcome.layout()} number={index + 1}/>
      </Zoomable>
    </div>
    <TitleBlock
      job={job}
      index={index}
      page={page}
      layout={outcome.layout()}
      whole_roof={whole_roof}
    />
    <div class="tables">
      match outcome {
        :offered(layout) => {
          <Schedule class="runs" title="Run" detail="Panels" entries={run_entries(layout)}/>
          <Schedule
            class="kept-clear"
            title="Kept clear"
            detail="Margin"
            entries={keep_clear_entries(layout)}
          />
          <p class="note">
            "{about_walkway(layout)} Lengths are along the slope. Positions are of bottom left corners, "
            "from the face's leftmost and lowest points."
          </p>
        }
        :refused(refusal) => <p class="note refusal">
          "No layout is offered. {about_refusal(refusal, job.clearances.walkway)}"
        </p>
      }
    </div>
  </article>
}

view Drawing(roof: Roof, layout: Layout?, number: Int) {
  frame = Frame.around(roof.bounds, margin: 105.0)

  // The wide margin is for the rulers, and there isn't one above.
  area = Rect { ..frame.area, top: (2 * roof.bounds.top + frame.area.top) / 3 }

  <svg class="drawing" viewBox={view_box(area)} role="img" aria-label="Roof plan">
    <Deck roof={roof} number={number}/>
    for index, edge in roof.edges key index { <EdgeLabel edge={edge} unit={frame.unit}/> }
    if layout is some(offered) { <MeasuredLayout layout={offered} unit={frame.unit}/> }
    for mark in roof.marks if mark.kind != :walkway key mark.name() {
      (middle, is_solid) = (mark.bounds().center(), mark.kind.is_solid)
      <Label
        at={if is_solid { Point(middle.x, mark.bounds().bottom) } else { middle }}
        unit={frame.unit}
        y="11"
      >
        {mark.name()}
      </Label>
    }
  </svg>
}

view MeasuredLayout(layout: Layout, unit: F64) {
  (roof, runs) = (layout.roof, runs_of(layout))

  <LayoutArt layout={layout} unit={unit}/>
  for index, run in runs key index {
    <Label class="run-name" at={roof.hardware.rect(run.first).center()} unit={unit}>
      {run_name(index)}
    </Label>
  }
  <Rulers
    bounds={roof.bounds}
    areas={roof.legs(layout.walkway) + runs.map(run => run.rect(roof.hardware))}
    unit={unit}
  />
}

view Label(at: Point, unit: F64, children: view(), ...text) {
  <text transform="translate({at.x} {-at.y}) scale({unit})" ...>children()</text>
}

view Schedule(title: Str, detail: Str, entries: List<Entry>, ...div) {
  live columns = [
    column("name", title),
    column("detail", detail),
    column("left", "Left"),
    column("bottom", "Bottom"),
    column("size", "Size"),
  ]
  live table = data_table.table(entries, entry => entry.name, @columns, is_paged: false)

  <div ...>
    <data_table.Table table={@table} label={title} empty="No panels fit." cards={false}/>
  </div>
}

// The rows stay in the drawing's order.
fn column(field: Str, label: Str) -> Column { data_table.column(field, label, sortable: false) }
