import test_tabs { css }
import ../rules/geometry { Rect }
import ../rules/helpers { gable }
import ../job/job { Face }
import ../job/sheds { shed }
import ./pages { drawn, enter, open_job, panel_count }

with test_tabs

test "each offer gives its own counts, and choosing one draws it" {
  tab = open_job(shed())
  enter(tab, "From ridges in", "20")
  expect tab.texts(css(".offer"))
    == ["Upright 5 panels, 2 rails", "Sideways 6 panels, 4 rails", "Best mix 8 panels, 4 rails"]
  expect (tab.attribute(css(".offer-mixed .glass"), "d") else "").bytes.count(byte => byte == 'Z')
    == 8
  tab.click(css(".offer-sideways"))
  expect drawn(tab, ".panel").map(panel => panel.width()) == [60; 6]
  tab.click(css(".offer-mixed"))
  expect panel_count(tab) == 8
}

test "the offers are for the face that's shown" {
  var job = shed()
  job.faces.push(Face { name: "Porch", outline: gable(160, 100), style: :upright })
  tab = open_job(job)
  tab.click("Porch")
  expect tab.texts(css(".offer"))
    == ["Upright 3 panels, 2 rails", "Sideways 4 panels, 4 rails", "Best mix 5 panels, 4 rails"]
}

test "nothing is offered without a walkway" {
  tab = open_job(shed(marks: [(:chimney, Rect(35, 50, 170, 10))]))
  expect tab.texts(css(".offer:disabled span")) == ["not offered", "not offered", "not offered"]
}
