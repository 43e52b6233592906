// Spare places.
import test_tabs { css }
import ../job/job { Job }
import ../job/sheds { shed }
import ../job/starters { sample_job }
import ../rules/helpers { sideways }
import ./pages { drawn, enter, expect_placed, open_job, sample_panels, saved_job, use_tool }

with test_tabs

test "a spare place is pinned by the pointer or by keys, and the others are chosen again" {
  set_time_limit(120s)
  tab = open_job(Job { ..sample_job(), sold: 18 })
  expect drawn(tab, ".spare") == sample_panels("e")
  if each(false, true) {
    use_tool(tab, "Pin", [(100, 260)])
  } else {
    // From the middle of the face, at (264, 144), to (144, 228).
    tab.press_in(css("#plan"), "p")
    for key in List.filled(10, "shift+left") + List.filled(7, "shift+up") { tab.press(key) }
    tab.press("enter")
  }

  expect saved_job(tab).faces[0].pins == [sideways(95, 219)]
  expect_placed(tab, "a c d e2", "")
  expect drawn(tab, ".spare") == sample_panels("b") + sample_panels("e")[2..].list()
  tab.click("Garage")
  expect drawn(tab, ".spare") == sample_panels("f g")
}

test "a spare place can't be selected or dragged" {
  tab = open_job(Job { ..sample_job(), sold: 18 })
  use_tool(tab, "Move", [(130, 240), (140, 240)])
  expect tab.count(css(".highlight")) == 0 and tab.is_disabled("Undo")
}

test "spare places aren't printed, even from the plan, which holds still as a limit is typed" {
  tab = open_job(shed())
  before = tab.bounding_box(css("#plan"))
  enter(tab, "Panels sold", "9")
  expect tab.bounding_box(css("#plan")) == before and tab.is_visible(css(".spare"))
  tab.set_printing(true)
  expect not tab.is_visible(css(".spare"))
}
