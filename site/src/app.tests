import test_tabs { css, open_tab }
import ./job/job { Face, Job }
import ./rules/helpers { gable }
import ./rules/settings { Hardware, Overhang }
import ./ui/pages { enter, open_job, panel_count, saved_job }

with test_tabs

test "the first visit shows a fitted house, and lists the panels that it draws" {
  tab = open_tab("/")
  expect tab.texts(css(".headline strong")) == ["{tab.count(css("#plan .panel"))} panels"]
  expect tab.texts(css(".edge-label"))
    == [`Eave 44'-0"`, `Hip 24'-9"`, `Ridge 32'-0"`, `Hip 24'-9"`]
}

test "README.md's example takes the sample from the settings to its two sheets" {
  set_time_limit(120s)
  tab = open_tab("/")
  enter(tab, "From ridges in", "3'")
  enter(tab, "Rail overhang in", "2")
  enter(tab, "Panels sold", "24")
  expect tab.is_visible("24 of 24 sold") and tab.is_visible("Whole roof: 24 panels, 10.08 kW")

  tab.click("Permit sheets")
  (south, garage) = (".sheet:nth-of-type(1)", ".sheet:nth-of-type(2)")
  expect tab.texts(css(".sheet h2")) == ["South", "Garage"]
  expect tab.texts(css("{south} .this-face p")) == ["20 panels, 8.40 kW", "12 rails, 191 ft"]
  expect tab.texts(css("{garage} .runs tbody tr > :nth-child(2)")) == ["4 upright"]
  expect tab.texts(css("{garage} .this-face li")) == [`2 at 15'-7"`]
  expect tab.texts(css(".whole-roof p", showing: "rails")) == ["14 rails, 222 ft"; 2]
}

test "a saved job that can't be read is reported, and isn't written over" {
  tab = open_tab("/")
  tab.store(:local, "job", "damaged")
  tab.reload()
  expect tab.is_visible("Your saved job couldn't be read, so this is the sample house.")
  expect tab.stored(:local, "job") == "damaged"
  enter(tab, "From eaves in", "13")
  expect saved_job(tab).clearances.eave == 13 and tab.stored(:local, "job.unread") == "damaged"
}

test "the largest face is fitted" {
  set_time_limit(120s)
  (overhang, in_a_row) = each<(Overhang, Int)>((0, 25), (1, 25), (6, 24))
  barn = Face { name: "Barn", outline: gable(1200, 600), style: :upright }
  tab = open_job(Job { hardware: Hardware { overhang }, faces: [barn] })

  // Beside the walkway and the setbacks, there are 1,152 by 570 inches. A run of 25 is 1,149 long.
  expect panel_count(tab) == in_a_row * 8
}

test "the most that can be sold are chosen from the largest faces, with the smallest panels" {
  set_time_limit(120s)
  barn = Face { name: "Barn", outline: gable(1200, 600), style: :upright }
  hardware = Hardware { length: 20, width: 20, gap: 0, shortest_run: 12 }
  tab = open_job(Job { hardware, sold: 999, faces: [Face { ..barn, most: 990 }, barn] })

  // There are 28 rows of 57. The first face gives up three, so that the second has a run of 12.
  expect panel_count(tab) == 987 and tab.count(css(".spare")) == 28 * 57 - 987
  expect tab.count(css("#plan .rail")) == 2 * 18 and tab.is_visible("999 of 999 sold")
}

test "the help opens and closes" {
  tab = open_tab("/")
  tab.click("Help")
  expect tab.has_text(css("dialog"), "Remove or unpin")
  tab.click("Close")
  expect tab.count(css("dialog")) == 0
}

test "both views fit a phone" {
  tab = open_tab("/")
  tab.resize(390, 800)
  expect not tab.overflows_horizontally(css("html"))
  tab.click("Permit sheets")
  expect not tab.overflows_horizontally(css("html"))
}

test "each of the sample's sheets fits on one page, of Letter or A4" {
  tab = open_tab("/")
  tab.click("Permit sheets")
  tab.resize(979, 717)
  tab.set_printing(true)
  expect tab.bounding_boxes(css(".sheet")).all(sheet => sheet.height <= 717.0)
}

test "clicking about at random breaks nothing" {
  set_time_limit(120s)
  tab = open_tab("/")
  tab.run_random_steps(60)
  tab.reload()
  expect tab.is_visible("Solar Roof Fitter")
}
