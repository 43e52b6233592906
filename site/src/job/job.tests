import json
import ./starters { Shape, blank_job, sample_job }

test "a new mark takes the lowest number that's free for its kind" {
  var face = copy sample_job().faces[0]
  face.marks.retain(mark => mark.name() != "Vent 1")
  expect face.add_mark(:vent, [Rect(0, 0, 9, 9)]) == "Vent 1"
  expect face.add_mark(:vent, [Rect(0, 0, 9, 9)]) == "Vent 3"
  expect face.add_mark(:chimney, [Rect(0, 0, 9, 9)]) == "Chimney 2"
  expect face.add_mark(:vent, [each(Rect(0, 0, 0, 9), Rect(9000, 0, 9, 9))]) is none
}

test "a new face gets a name of its own" {
  var job = blank_job()
  job.faces[0].name = "Face 2"
  job.add_face(each(Shape.all).outline())
  expect job.faces.map(face => face.name) == ["Face 2", "Face 3"]
}

test "a job reads back from its file, and a damaged one doesn't" {
  text = json.encode(sample_job())
  expect json.try_decode<Job>(text) == sample_job()

  (good, bad) = each(
    (`"walkway":36`, `"walkway":0`),
    (`"overhang":0`, `"overhang":7`),
    (`"number":2`, `"number":1`),
    (`"x":528`, `"x":-528`),
    (`"right":372`, `"right":0`),
  )
  expect json.try_decode<Job>(text.replace(good, bad)) is none
  expect json.try_decode<Job>(`{"faces":[]}`) is none
}

test "a face needn't have a remembered layout in its file, and can't have one that's out of reach" {
  corners = `[{"at":{"x":0,"y":0}},{"at":{"x":90,"y":0}},{"at":{"x":0,"y":90}}]`
  (more, is_read) = each(
    ("", true),
    (`,"remembered":{"panels":[],"walkway":[{"x":0,"y":0}]}`, true),
    (`,"remembered":{"panels":[],"walkway":[{"x":9000,"y":0}]}`, false),
    (
      `,"remembered":{"panels":[{"at":{"x":0,"y":9000},"orientation":"upright"}],"walkway":[]}`,
      false,
    ),
  )
  text = `{"faces":[{"name":"A","outline":{"corners":` + corners + "}" + more + "}]}"
  expect (json.try_decode<Job>(text) is not none) == is_read
}

test "a job's file needn't have limits, and can't have any that are out of range" {
  corners = `[{"at":{"x":0,"y":0}},{"at":{"x":90,"y":0}},{"at":{"x":0,"y":90}}]`
  (sold, most, limits) = each(
    ("", "", some((none, none))),
    (`"sold":999,`, `"most":0,`, some((Sold.of(999), FaceLimit.of(0)))),
    (`"sold":0,`, "", none),
    ("", `"most":1000,`, none),
  )
  text = `{` + sold + `"faces":[{` + most + `"name":"A","outline":{"corners":` + corners + "}}]}"
  expect json.try_decode<Job>(text).map(job => (job.sold, job.faces[0].most)) == limits
}
