// The job's sheets, ready to print.
import icons { Icon }
import ../ui/totals
import ../ui/workspace { change }
import ./face_sheet { FaceSheet }

pub view Sheets() {
  <main>
    <div class="details">
      <label>
        "Address"
        <input value={workspace.job.address} on.change={change(job => job.address = value)}/>
      </label>
      <label>
        "Town" <input value={workspace.job.town} on.change={change(job => job.town = value)}/>
      </label>
      <button class="primary" on.click={Window.print()}><Icon name={icons.printer}/>"Print"</button>
    </div>
    for index, outcome in totals.outcomes key index {
      <FaceSheet job={workspace.job} index={index} outcome={outcome} whole_roof={totals.tally}/>
    }
  </main>
}
