import test_tabs { css, role }
import ../job/sheds { shed }
import ../rules/geometry { Rect }
import ./pages { enter, open_job, panel_count }

with test_tabs

test "faces are added, named, totaled and removed" {
  tab = open_job(shed())
  expect tab.is_disabled("Remove face")
  tab.click("Add a face")
  tab.click("Gable")
  enter(tab, "Name", "Porch")
  enter(tab, "Name", " ")
  enter(tab, "Up the slope", "5")
  expect tab.texts(role(:tab)) == ["Shed", "Porch"] and panel_count(tab) == 8
  expect tab.texts(css(".job-total")) == ["Whole roof: 18 panels, 7.56 kW"]

  tab.click("Remove face")
  expect tab.texts(css(".job-total")) == ["Whole roof: 10 panels, 4.20 kW"]
  tab.click("Undo")
  expect tab.value("Name") == "Porch"
}

test "a selection doesn't follow to another face" {
  var job = shed(marks: [(:vent, Rect(0, 0, 4, 4))])
  job.faces.push(job.faces[0])
  job.faces[1].name = "Twin"
  tab = open_job(job)
  tab.click(css(".cost"))
  tab.click("Twin")
  tab.press("delete")
  expect tab.is_disabled("Undo")
}
