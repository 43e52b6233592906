// Reads back which of the sample's panels are placed, under each limit.
import test_tabs { css, open_tab, wait }
import ../job/job { Job }
import ../job/starters { sample_job }
import ./pages { enter, expect_placed, open_job, panel_count, saved_job, standing }

with test_tabs

test "with 18 sold, South has four whole runs, which outlasts a reload, until the field is emptied" {
  set_time_limit(120s)
  tab = open_tab("/")
  expect tab.value("Panels sold") == "" and standing(tab).is_empty()
  enter(tab, "Panels sold", "18")
  for _ in ["typed", "reloaded"] {
    expect_placed(tab, "a b c d", "")
    expect tab.texts(css(".summary p"))[..2] == ["18 panels 7.56 kW", "on 8 rails, 138 ft in all"]
    expect standing(tab) == ["18 of 18 sold"] and tab.count(css(".short")) == 0
    tab.reload()
  }

  tab.click("Garage")
  expect tab.is_visible("No panels on this face")
  enter(tab, "Panels sold", "")
  expect_placed(tab, "a b c d e", "f g")
  expect saved_job(tab) == sample_job() and standing(tab).is_empty()
  tab.click("Undo")
  expect standing(tab) == ["18 of 18 sold"] and tab.value("Panels sold") == "18"
}

test "the roof gets as many as it can, on the first face if it can, and in the fewest runs" {
  set_time_limit(120s)
  (sold, south, garage, rails, stands) = each(
    (10, "a c3", "", "on 4 rails, 77 ft in all", "10 of 10 sold"),
    (8, "a6 b", "", "on 4 rails, 61 ft in all", "8 of 8 sold"),
    (22, "a b c d e2", "f2", "on 10 rails, 161 ft in all", "22 of 22 sold"),
    (32, "a b c d e", "f g", "on 10 rails, 172 ft in all", "29 of 32 sold, 3 short"),
    (1, "", "", "No panels on this face", "0 of 1 sold, 1 short"),
  )
  tab = open_job(Job { ..sample_job(), sold })
  expect_placed(tab, south, garage)
  expect tab.is_visible(rails) and standing(tab) == [stands]
  expect tab.is_visible(css(".standing.short")) == stands.ends_with("short")
}

test "a face's own limit works with or without the panels sold, and can be undone" {
  set_time_limit(120s)
  tab = open_job(Job { ..sample_job(), sold: 18 })
  enter(tab, "Most on this face", "12")
  expect_placed(tab, "a d", "f g3")
  enter(tab, "Most on this face", "0")
  expect_placed(tab, "", "f g")
  expect standing(tab) == ["8 of 18 sold, 10 short"]

  tab.click("Undo")
  enter(tab, "Panels sold", "")
  tab.click("Garage")
  expect tab.value("Most on this face") == ""
  enter(tab, "Most on this face", "1")
  tab.reload()
  expect_placed(tab, "a d", "")
  enter(tab, "Most on this face", "")
  expect_placed(tab, "a b c d e", "")
}

test "a bad limit changes nothing" {
  set_time_limit(120s)
  var job = Job { ..sample_job(), sold: 18 }
  job.faces[0].most = 12
  tab = open_job(job)
  (field, too_few, was) = each(("Panels sold", "0", "18"), ("Most on this face", "-1", "12"))
  for text in [too_few, "1000", "2.5", "ten", "1e"] {
    tab.type(field, text)
    tab.focus("From eaves in")
    expect saved_job(tab) == job and tab.value(field) == was and tab.is_disabled("Undo")
  }
}

test "the cards and the costs are for the full layout, and say so if fewer are placed" {
  set_time_limit(120s)
  (sold, is_held_back) = each((20, true), (21, false))
  tab = open_job(Job { ..sample_job(), sold })
  wait(1s)
  expect panel_count(tab) == sold
  expect tab.texts(css(".offer"))
    == [
      "Upright 18 panels, 8 rails",
      "Sideways 18 panels, 12 rails",
      "Best mix 21 panels, 10 rails",
    ].map(card => if is_held_back { "{card} Full layout" } else { card })
  expect tab.texts(css(".price"))[..3] == ["costs 4 panels", "costs 3 panels", "costs 2 panels"]
  expect tab.has_text(css(".ranking"), "the full layout") == is_held_back
}
