import json
import random
import test_tabs { BrowserTab, css, open_tab, role }
import ../job/sheds { shed }
import ../job/starters { blank_job, sample_job }
import ../rules/helpers { upright }
import ./pages { enter, open_job, panel_count, saved_job, use_tool }

with test_tabs

fn choose_new(tab: BrowserTab, choice: Str) {
  tab.click("New")
  tab.click(choice)
}

fn choose_file(tab: BrowserTab, text: Str) {
  tab.add_file("other.json", "application/json", text.bytes)
  tab.type(css("input[type=file]"), "other.json")
}

fn is_asking(tab: BrowserTab) -> Bool { tab.is_visible("Save this job first?") }

fn downloaded(tab: BrowserTab) -> List<Job> {
  tab.downloads().map(file => json.try_decode<Job>(file.text()) else panic("it isn't a job"))
}

test "a job is saved, replaced by a blank one, and opened again" {
  tab = open_job(Job { ..shed(), address: "3 Mill Road" })
  tab.click("Save")
  saved = tab.downloads()[0]
  expect saved.name == "3 Mill Road.json"

  choose_new(tab, "Blank roof, same settings")
  expect tab.texts(role(:tab)) == ["Face 1"] and tab.value("Panel width in") == "40"

  tab.add_file(saved.name, "application/json", saved.body)
  tab.type(css("input[type=file]"), saved.name)
  expect tab.texts(role(:tab)) == ["Shed"] and panel_count(tab) == 10
  tab.click("Undo")
  expect tab.texts(role(:tab)) == ["Face 1"]
}

test "a saved file has all of the job, with every face's marks and pins" {
  var job = sample_job()
  job.faces[1].pins = [upright(100, 20)]
  tab = open_job(job)
  tab.click("Save")
  expect json.try_decode<Job>(tab.downloads()[0].text()) == job
}

test "limits are saved and opened with the job, and a new job starts with none" {
  set_time_limit(120s)
  var job = Job { ..sample_job(), sold: 18 }
  job.faces[1].most = 5
  tab = open_job(job)
  tab.click("Save")
  choose_new(tab, each("Blank roof, same settings", "Sample house"))
  expect tab.value("Panels sold") == "" and tab.value("Most on this face") == ""
  choose_file(tab, tab.downloads()[0].text())
  expect saved_job(tab) == job and panel_count(tab) == 18
}

test "the overhang is saved and opened with the job, and an older file has none" {
  set_time_limit(120s)
  var job = blank_job()
  job.hardware.overhang = 2
  tab = open_job(job)
  tab.click("Save")
  choose_new(tab, "Sample house")
  expect tab.value("Rail overhang in") == "0"
  choose_file(tab, tab.downloads()[0].text())
  expect saved_job(tab) == job and tab.value("Rail overhang in") == "2"

  older = json.encode(sample_job()).replace(`,"overhang":0`, "")
  expect not older.contains("overhang")
  choose_file(tab, older)
  expect saved_job(tab) == sample_job() and tab.value("Rail overhang in") == "0"
  expect panel_count(tab) == 21 and tab.is_visible("on 10 rails, 172 ft in all")
}

test "a file that isn't a job changes nothing" {
  tab = open_job(shed())
  text = each("", "hello", json.encode(shed()).replace(`"width":40`, `"width":0`))
  choose_file(tab, text)
  expect tab.is_visible("That file isn't a job that was saved from this page.")
  expect tab.is_disabled("Undo")
}

test "New asks about a job that isn't saved, and can be canceled or save it" {
  tab = open_tab("/")
  choose_new(tab, "Blank roof, same settings")
  expect not is_asking(tab) and tab.texts(role(:tab)) == ["Face 1"]

  use_tool(tab, "Vent", [(120, 60)])
  painted = saved_job(tab)
  choose_new(tab, "Sample house")
  expect is_asking(tab)
  if each(false, true) { tab.press("escape") } else { tab.click("Cancel") }
  expect not is_asking(tab) and saved_job(tab) == painted and tab.downloads().is_empty()
  tab.click("Undo")
  expect tab.texts(role(:tab)) == ["Face 1"] and tab.count(css(".mark-vent")) == 0
  tab.click("Redo")

  choose_new(tab, "Sample house")
  tab.click("Save to a file and go on")
  expect downloaded(tab) == [painted] and painted.faces[0].marks.size == 1
  expect not is_asking(tab) and tab.texts(role(:tab)) == ["South", "Garage"]
}

test "Open asks about a job that isn't saved, but only for a good file" {
  tab = open_job(shed())
  good = json.encode(Job { ..shed(), address: "3 Mill Road" })
  use_tool(tab, "Vent", [(120, 60)])
  tab.click("Save")
  choose_file(tab, good)
  expect not is_asking(tab) and saved_job(tab).address == "3 Mill Road"

  use_tool(tab, "Vent", [(180, 30)])
  painted = saved_job(tab)
  choose_file(tab, "hello")
  expect not is_asking(tab)
    and tab.is_visible("That file isn't a job that was saved from this page.")

  choose_file(tab, good)
  expect is_asking(tab) and saved_job(tab) == painted
  tab.click("Go on without saving")
  expect tab.count(css(".mark-vent")) == 0 and tab.downloads().size == 1
  tab.click("Undo")
  expect saved_job(tab) == painted and tab.count(css(".mark-vent")) == 1
}

type Move = change | save | undo | reload | blank | sample | open

const answers: List<Text> = ["Save to a file and go on", "Go on without saving", "Cancel"]

// Gives the job that the move should lead to, if it's one that replaces the job.
fn make(tab: BrowserTab, move: Move, step: Int) -> Job? {
  before = saved_job(tab)
  match move {
    :change => enter(tab, "Panel power W", "{step + 1}")
    :save => tab.click("Save")
    :undo => if tab.is_enabled("Undo") { tab.click("Undo") }
    :reload => tab.reload()
    :blank => {
      choose_new(tab, "Blank roof, same settings")
      return Job { ..before, address: "", sold: none, faces: blank_job().faces }
    }
    :sample => {
      choose_new(tab, "Sample house")
      return sample_job()
    }
    :open => {
      choose_file(tab, json.encode(shed()))
      return shed()
    }
  }

  none
}

test "in any order of changes, saves, Undo and reloads, it asks just when there's work to lose" {
  set_time_limit(120s)
  tab = open_job(Job { ..shed(), address: "3 Mill Road" })
  var dice = random.new(each(0..6))

  // These go back to the last reload.
  var as_left = List<Job>(), earlier_downloads = 0
  for step in 0..30 {
    before = saved_job(tab)
    move = Move.all.get(dice.below(10)) else :change
    if move == :reload { (as_left, earlier_downloads) = ([], tab.downloads().size) }
    next = make(tab, move, step) else continue

    files = downloaded(tab)
    is_safe =
      before == sample_job() or as_left.has(before) or files[earlier_downloads..].last() == before
    expect is_asking(tab) == not is_safe
    answer = if is_safe { "" } else { answers[dice.below(3)] }
    if not is_safe { tab.click(answer) }

    expect downloaded(tab)[files.size..] == if answer == answers[0] { [before] } else { [] }
    expect saved_job(tab) == if answer == "Cancel" { before } else { next }
    if answer != "Cancel" { as_left.push(next) }
  }
}

test "no key changes the job, the tool or the selection behind the question" {
  tab = open_job(shed())
  use_tool(tab, "Vent", [(120, 60)])
  painted = saved_job(tab)
  choose_new(tab, "Sample house")
  for keys in ["delete", "ctrl+z", "p", "escape"] { tab.press(keys) }
  expect not is_asking(tab) and saved_job(tab) == painted
  expect tab.texts(css(".inspector h2")) == ["Vent 1"]
  expect tab.attribute("Vent", "aria-pressed") == "true"
}

test "a change that another tab makes during the question is saved too" {
  first = open_job(shed())
  choose_new(first, "Blank roof, same settings")
  enter(open_tab("/"), "From eaves in", "7")
  first.click("Save to a file and go on")
  expect downloaded(first).map(job => job.clearances.eave) == [7]
  expect first.texts(role(:tab)) == ["Face 1"] and first.value("From eaves in") == "7"
}
