import widgets/tabs
import widgets/toasts { ToastList }
import widgets/tooltips { Tooltips }
import ./drawing/roof_art { Patterns }
import ./editing/draft { spares_pins, strands_no_mark }
import ./job/job { keeps_marks, keeps_pins, only_reorders }
import ./sheet/sheets { Sheets }
import ./ui/costs { Costs }
import ./ui/editor
import ./ui/face_bar { FaceBar }
import ./ui/inspector { Inspector }
import ./ui/job_files
import ./ui/keys
import ./ui/offers { Offers }
import ./ui/plan { Plan }
import ./ui/settings_form { ClearancesForm, HardwareForm, SaleForm }
import ./ui/standing { Standing }
import ./ui/summary { Summary }
import ./ui/toolbar { Toolbar }
import ./ui/top_bar { TopBar }
import ./ui/totals
import ./ui/workspace

// Pinned panels stay put, whatever any handler does. A setting, a name or a change of layout leaves
// them all alone, and a key, a button or a field of the editor changes only the selected one.
claim before workspace.amend(was, now) { keeps_pins(was, now) }

claim before workspace.reorder(was, now) { only_reorders(was, now) }

claim before editor.keep_edit(was, now) { spares_pins(was.face.pins, now.face.pins, was.selected) }

// Nor does any of those take a mark off the roof.
claim before workspace.amend(was, now) { keeps_marks(was, now) }

claim before editor.keep_edit(was, now) { strands_no_mark(was.face, now.face) }

// The only other changes are a Gesture, which has its own claims, unpinning, and putting away a
// whole face or job.
claim never uses workspace.save except [
  workspace.amend,
  workspace.reorder,
  editor.keep_edit,
  editor.release,
  editor.unpin,
  workspace.remove_face,
  workspace.open,
]

// Nothing else reaches the saved job, apart from Undo and Redo.
claim never uses workspace.write except [workspace.save, workspace.restore]
claim never uses Storage.set except [workspace.write]

// No handler replaces the job unless it has found no unsaved work, or the question was being asked.
claim before workspace.open(_) {
  job_files.has_unsaved_work() returned false or job_files.end_question() returned some(_)
}

view Page() {
  var shows_sheets = false

  <div class="app" on.keydown={keys.press_anywhere(event)}>
    <TopBar shows_sheets={edit @shows_sheets}/>
    if @shows_sheets { <Sheets/> } else { <Bench/> }
    <Patterns/>
    <Tooltips/>
    <ToastList/>
  </div>
}

view Bench() {
  <main class="bench">
    <div class="board">
      if workspace.is_unreadable {
        <p class="alert warning">"Your saved job couldn't be read, so this is the sample house."</p>
      }
      <FaceBar/>
      <tabs.Panel id="faces" class="face">
        <Toolbar/>
        <div class="easel"><Plan/></div>
        <Offers/>
      </tabs.Panel>
    </div>
    <aside class="sidebar findings" aria-label="Findings">
      <Standing placed={totals.tally.panels} sold={workspace.job.sold}/>
      <Summary/><Costs/><Inspector/>
    </aside>
    <aside class="sidebar settings" aria-label="Settings">
      <SaleForm/><ClearancesForm/><HardwareForm/>
    </aside>
  </main>
}
