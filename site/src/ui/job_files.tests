import json
import test_tabs { BrowserTab, css, open_tab, role }
import ../job/sheds { shed }
import ../job/starters { sample_job }
import ../rules/helpers { upright }
import ./pages { enter, open_job, panel_count, saved_job, use_tool }

with test_tabs

fn choose_new(tab: BrowserTab, choice: Str) {
  tab.click("New")
  tab.click(choice)
}

fn choose_file(tab: BrowserTab, text: Str) {
  tab.add_file("other.json", "application/json", text.bytes)
  tab.type(css("input[type=file]"), "other.json")
}

fn is_asking(tab: BrowserTab) -> Bool { tab.is_visible("Save this job first?") }

fn downloaded(tab: BrowserTab) -> List<Job> {
  tab.downloads().map(file => json.try_decode<Job>(file.text()) else panic("it isn't a job"))
}

test "a job is saved, replaced by a blank one, and opened again" {
  tab = open_job(Job { ..shed(), address: "3 Mill Road" })
  tab.click("Save")
  saved = tab.downloads()[0]
  expect saved.name == "3 Mill Road.json"

  choose_new(tab, "Blank roof, same settings")
  expect tab.texts(role(:tab)) == ["Face 1"] and tab.value("Panel width in") == "40"

  tab.add_file(saved.name, "application/json", saved.body)
  tab.type(css("input[type=file]"), saved.name)
  expect tab.texts(role(:tab)) == ["Shed"] and panel_count(tab) == 10
  tab.click("Undo")
  expect tab.texts(role(:tab)) == ["Face 1"]
}

test "a saved file has all of the job, with every face's marks and pins" {
  var job = sample_job()
  job.faces[1].pins = [upright(100, 20)]
  tab = open_job(job)
  tab.click("Save")
  expect json.try_decode<Job>(tab.downloads()[0].text()) == job
}

test "a file that isn't a job changes nothing" {
  tab = open_job(shed())
  text = each("", "hello", json.encode(shed()).replace(`"width":40`, `"width":0`))
  choose_file(tab, text)
  expect tab.is_visible("That file isn't a job that was saved from this page.")
  expect tab.is_disabled("Undo")
}

test "New asks about a job that isn't saved, and can be canceled or save it" {
  tab = open_tab("/")
  choose_new(tab, "Blank roof, same settings")
  expect not is_asking(tab) and tab.texts(role(:tab)) == ["Face 1"]

  use_tool(tab, "Vent", [(120, 60)])
  painted = saved_job(tab)
  choose_new(tab, "Sample house")
  expect is_asking(tab)
  if each(false, true) { tab.press("escape") } else { tab.click("Cancel") }
  expect not is_asking(tab) and saved_job(tab) == painted and tab.downloads().is_empty()
  tab.click("Undo")
  expect tab.texts(role(:tab)) == ["Face 1"] and tab.count(css(".mark-vent")) == 0
  tab.click("Redo")

  choose_new(tab, "Sample house")
  tab.click("Save to a file and go on")
  expect downloaded(tab) == [painted] and painted.faces[0].marks.size == 1
  expect not is_asking(tab) and tab.texts(role(:tab)) == ["South", "Garage"]
}

test "Open asks about a job that isn't saved, but only for a good file" {
  tab = open_job(shed())
  good = json.encode(Job { ..shed(), address: "3 Mill Road" })
  use_tool(tab, "Vent", [(120, 60)])
  tab.click("Save")
  choose_file(tab, good)
  expect not is_asking(tab) and saved_job(tab).address == "3 Mill Road"

  use_tool(tab, "Vent", [(180, 30)])
  painted = saved_job(tab)
  choose_file(tab, "hello")
  expect not is_asking(tab)
    and tab.is_visible("That file isn't a job that was saved from this page.")

  choose_file(tab, good)
  expect is_asking(tab) and saved_job(tab) == painted
  tab.click("Go on without saving")
  expect tab.count(css(".mark-vent")) == 0 and tab.downloads().size == 1
  tab.click("Undo")
  expect saved_job(tab) == painted and tab.count(css(".mark-vent")) == 1
}
