import json
import test_tabs { css, role }
import ../job/sheds { shed }
import ../job/starters { sample_job }
import ../rules/helpers { upright }
import ./pages { enter, open_job, panel_count }

with test_tabs

test "a job is saved, replaced by a blank one, and opened again" {
  tab = open_job(Job { ..shed(), address: "3 Mill Road" })
  tab.click("Save")
  saved = tab.downloads()[0]
  expect saved.name == "3 Mill Road.json"

  tab.click("New")
  tab.click("Blank roof, same settings")
  expect tab.texts(role(:tab)) == ["Face 1"] and tab.value("Panel width in") == "40"

  tab.add_file(saved.name, "application/json", saved.body)
  tab.type(css("input[type=file]"), saved.name)
  expect tab.texts(role(:tab)) == ["Shed"] and panel_count(tab) == 10
  tab.click("Undo")
  expect tab.texts(role(:tab)) == ["Face 1"]
}

test "a saved file has all of the job, with every face's marks and pins" {
  var job = sample_job()
  job.faces[1].pins = [upright(100, 20)]
  tab = open_job(job)
  tab.click("Save")
  expect json.try_decode<Job>(tab.downloads()[0].text()) == job
}

test "a file that isn't a job changes nothing" {
  tab = open_job(shed())
  text = each("", "hello", json.encode(shed()).replace(`"width":40`, `"width":0`))
  tab.add_file("other.json", "application/json", text.bytes)
  tab.type(css("input[type=file]"), "other.json")
  expect tab.is_visible("That file isn't a job that was saved from this page.")
  expect tab.is_disabled("Undo")
}
