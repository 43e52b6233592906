// The job's sheets, ready to print.
import icons { Icon }
import ../ui/standing { Standing }
import ../ui/totals
import ../ui/workspace { change }
import ./face_sheet { FaceSheet }

pub view Sheets() {
  <main>
    <div class="details">
      <label>
        "Address"
        <input value={workspace.job.address} on.change={change(job => job.address = value)}/>
      </label>
      <label>
        "Town" <input value={workspace.job.town} on.change={change(job => job.town = value)}/>
      </label>
      <button class="primary" disabled={totals.printed.is_empty()} on.click={Window.print()}>
        <Icon name={icons.printer}/>"Print"
      </button>
    </div>
    if totals.printed.is_empty() { <NoSheets/> }
    for earlier, index in totals.printed key index {
      outcome = totals.outcomes.get(index) else continue
      <FaceSheet
        job={workspace.job}
        index={index}
        page={(earlier + 1, totals.printed.size)}
        outcome={outcome}
        whole_roof={totals.tally}
      />
    }
  </main>
}

view NoSheets() {
  <section class="stack no-sheets">
    <Standing placed={totals.tally.panels} sold={workspace.job.sold}/>
    <p>
      "There are no sheets, because the limits leave no panels on any face. A run needs at least "
      "{workspace.job.hardware.shortest_run.with_noun("panel", "panels")}, or a pin. Raise "
      "“Panels sold” or “Most on this face”."
    </p>
  </section>
}
