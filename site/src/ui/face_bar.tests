import test_tabs { css, role }
import ../job/job { Face, Job }
import ../job/sheds { shed }
import ../job/starters { sample_job }
import ../rules/geometry { Rect }
import ../rules/helpers { upright }
import ./pages { enter, expect_placed, open_job, panel_count, saved_job }

with test_tabs

test "faces are added, named, totaled and removed" {
  tab = open_job(shed())
  expect tab.is_disabled("Remove face")
  tab.click("Add a face")
  tab.click("Gable")
  enter(tab, "Name", "Porch")
  enter(tab, "Name", " ")
  enter(tab, "Up the slope", "5")
  expect tab.texts(role(:tab)) == ["Shed", "Porch"] and panel_count(tab) == 8
  expect tab.texts(css(".job-total")) == ["Whole roof: 18 panels, 7.56 kW"]

  tab.click("Remove face")
  expect tab.texts(css(".job-total")) == ["Whole roof: 10 panels, 4.20 kW"]
  tab.click("Undo")
  expect tab.value("Name") == "Porch"
}

test "a selection doesn't follow to another face" {
  var job = shed(marks: [(:vent, Rect(0, 0, 4, 4))])
  job.faces.push(job.faces[0])
  job.faces[1].name = "Twin"
  tab = open_job(job)
  tab.click(css(".cost"))
  tab.click("Twin")
  tab.press("delete")
  expect tab.is_disabled("Undo")
}

test "a face that's moved first is filled first and printed first, until that's undone" {
  set_time_limit(120s)
  tab = open_job(Job { ..sample_job(), sold: 22 })
  if each(false, true) {
    tab.click("Move this face later")
  } else {
    tab.click("Garage")
    tab.click("Move this face earlier")
  }

  expect tab.texts(role(:tab)) == ["Garage", "South"]
  expect_placed(tab, "a b d", "f g")
  tab.click("Permit sheets")
  expect tab.texts(css(".sheet header :is(h3, h2)"))
    == ["Solar layout, sheet 1 of 2", "Garage", "Solar layout, sheet 2 of 2", "South"]

  tab.click("Paint and fit")
  tab.click("Undo")
  expect_placed(tab, "a b c d e2", "f2")
  tab.click("Redo")
  tab.reload()
  expect tab.texts(role(:tab)) == ["Garage", "South"]
}

test "a face takes its pins and its limit along, and stays in sight, as far as either end" {
  var job = shed()
  job.faces = ["A", "B", "C"].map(name => Face { ..job.faces[0], name })
  job.faces[0].pins = [upright(40, 0)]
  job.faces[0].most = 3
  tab = open_job(job)
  expect tab.is_disabled("Move this face earlier")
  for _ in 0..2 { tab.click("Move this face later") }
  expect saved_job(tab).faces == [1, 2, 0].map(index => job.faces[index])
  expect tab.value("Name") == "A" and tab.is_disabled("Move this face later")
  for button in ["Undo", "Undo", "Redo"] {
    tab.click(button)
    expect tab.value("Name") == "A"
  }
}

test "a selection doesn't pass to the face that takes its face's place" {
  var job = shed(marks: [(:vent, Rect(0, 0, 4, 4))])
  job.faces.push(Face { ..job.faces[0], name: "Twin" })
  tab = open_job(job)
  tab.click(css(".cost"))
  tab.click("Move this face later")
  tab.click("Twin")
  tab.press("delete")
  expect saved_job(tab).faces.all(face => face.marks.size == 1)
}
