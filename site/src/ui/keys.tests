import test_tabs { css }
import ../job/sheds { shed }
import ./pages { enter, hold, open_job, outline_of, panel_count, point_at }

with test_tabs

test "a vent is added, nudged, removed and brought back with no pointer" {
  tab = open_job(shed())
  for key in ["v", "enter", "left", "shift+up"] { tab.press_in(css("#plan"), key) }
  expect outline_of(tab, "vent") == "M113 -66H125V-78H113Z"
  tab.press_in("Width", "backspace")
  expect tab.count(css(".mark-vent")) == 1
  tab.press_in(css("#plan"), "delete")
  expect tab.count(css(".mark-vent")) == 0
  tab.press("ctrl+z")
  expect tab.count(css(".mark-vent")) == 1
}

test "Enter steps through what can be selected" {
  tab = open_job(shed())
  for (key, title) in [("shift+enter", "Upright panel"), ("enter", "Corner"), ("enter", "Edge")] {
    tab.press_in(css("#plan"), key)
    expect tab.texts(css(".inspector h2")) == [title]
  }
}

test "Escape or Undo during a drag drops just the drag" {
  tab = open_job(shed())
  enter(tab, "From eaves in", "12")
  hold(tab, [(240, 60), (180, 60)])
  expect panel_count(tab) == 3
  tab.press(each("escape", "ctrl+z"))
  point_at(tab, 150, 60)
  tab.pointer_up()
  expect panel_count(tab) == 5
}
