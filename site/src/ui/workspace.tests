import test_tabs { open_tab }
import ../job/sheds { shed }
import ./pages { enter, open_job, panel_count }

with test_tabs

test "a change can be undone and redone, and outlasts a reload" {
  tab = open_job(shed())
  enter(tab, "From eaves in", "12")
  tab.click("Undo")
  expect panel_count(tab) == 10 and tab.value("From eaves in") == "0" and tab.is_disabled("Undo")
  tab.click("Redo")
  tab.reload()
  expect panel_count(tab) == 5
}

test "two tabs keep each other's changes, and neither can undo them away" {
  first = open_job(shed())
  second = open_tab("/")
  second.type("Walkway width in", "48")
  enter(first, "From eaves in", "12")
  second.press("enter")
  expect panel_count(first) == 4 and panel_count(second) == 4
  expect first.is_disabled("Undo")
}
