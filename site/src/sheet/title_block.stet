// The column of a sheet that says whose roof it is, what it holds and which rules it keeps.
import ../job/job { Job }
import ../rules/layout { Layout }
import ../rules/marks { MarkKind }
import ../rules/outline { EdgeKind }
import ../rules/rails { Tally, tally_of }
import ../rules/settings { Clearances }
import ../ui/standing { Standing }
import ../words/sentences { kilowatts, rail_feet }
import ./schedules { cut_list }

pub view TitleBlock(job: Job, index: Size, page: (Int, Int), layout: Layout?, whole_roof: Tally) {
  face = job.faces.get(index) else return
  hardware = job.hardware

  <div class="title-block">
    <header>
      <h3>"Solar layout, sheet {page.0} of {page.1}"</h3>
      <h2>{face.name}</h2>
      <p class="address">
        {[job.address, job.town].filter(part => not part.is_blank()).join(", ")}
      </p>
    </header>
    <Standing placed={whole_roof.panels} sold={job.sold}/>
    if layout is some(offered) {
      <section class="this-face">
        <h3>"This face"</h3>
        <Counts tally={tally_of([offered])}/>
        <ul>
          for cut in cut_list(offered) { <li>{cut}</li> }
        </ul>
      </section>
    }
    if job.faces.size > 1 {
      <section class="whole-roof"><h3>"Whole roof"</h3><Counts tally={whole_roof}/></section>
    }
    <section class="hardware">
      <h3>"Panels"</h3>
      <p>"{hardware.length}\" × {hardware.width}\", {hardware.watts} W, {hardware.gap}\" apart"</p>
      if hardware.overhang > 0 { <p>"Rails overhang {hardware.overhang}\" at each end"</p> }
      <p>
        if hardware.rows_share_rails {
          "Rows that meet share a rail"
        } else {
          "Two rails under each run"
        }
      </p>
    </section>
    <section class="required">
      <h3>"Required clearances"</h3><Required clearances={job.clearances}/>
    </section>
    <ul class="legend">
      <li><i class="key-panel"></i>"Panel"</li>
      <li><i class="key-rail"></i>"Rail"</li>
      <li><i class="key-clear"></i>"Clearance"</li>
      <li><i class="key-walkway"></i>"Walkway"</li>
    </ul>
  </div>
}

view Counts(tally: Tally) {
  <p class="counts">"{tally.panels.with_noun("panel", "panels")}, {kilowatts(tally.watts)}"</p>
  <p class="counts">"{tally.rails.with_noun("rail", "rails")}, {rail_feet(tally.rail_inches)}"</p>
}

view Required(clearances: Clearances) {
  <ul>
    for kind in EdgeKind.all { <li>"{kind.label} {clearances.from_edge(kind)}\""</li> }
    for kind in MarkKind.all if kind.is_solid {
      <li>"{kind.label} {clearances.around(kind)}\""</li>
    }
    <li>"Walkway {clearances.walkway}\""</li>
  </ul>
}
