import json
import random
import test_tabs { css, open_tab }
import ../job/job { Face, Job }
import ../job/sheds { shed }
import ../rules/geometry { Rect }
import ./pages { enter, open_job, panel_count, saved_job }

with test_tabs

test "a change can be undone and redone, and outlasts a reload" {
  tab = open_job(shed())
  enter(tab, "From eaves in", "12")
  tab.click("Undo")
  expect panel_count(tab) == 10 and tab.value("From eaves in") == "0" and tab.is_disabled("Undo")
  tab.click("Redo")
  tab.reload()
  expect panel_count(tab) == 5
}

test "two tabs keep each other's changes, and neither can undo them away" {
  first = open_job(shed())
  second = open_tab("/")
  second.type("Walkway width in", "48")
  enter(first, "From eaves in", "12")
  second.press("enter")
  expect panel_count(first) == 4 and panel_count(second) == 4
  expect first.is_disabled("Undo")
}

// A tab isn't told of changes while the browser has frozen it, or is keeping it for Back.
test "a tab that missed another's change doesn't write over it" {
  tab = open_job(shed())
  enter(tab, "From eaves in", "12")
  newer = shed(marks: [(:vent, Rect(100, 50, 10, 10))])
  tab.store(:local, "job", json.encode(newer), is_heard: false)
  match each("setting", "edit", "undo") {
    "setting" => enter(tab, "From ridges in", "12")
    "edit" => enter(tab, "Width", "30")
    else => tab.click("Undo")
  }

  expect saved_job(tab) == newer and tab.count(css(".mark-vent")) == 1 and tab.is_disabled("Undo")
  expect tab.is_visible("Another tab had changed the job, so that wasn't done. Try it again.")
}

test "work goes on while the browser can't store it, and is saved once it can" {
  tab = open_job(shed())
  tab.set_storage_full(true)
  enter(tab, "From eaves in", "1")
  enter(tab, "From ridges in", "2")
  expect tab.is_visible("Your changes couldn't be saved on this device.")
  tab.set_storage_full(false)
  enter(tab, "From rakes in", "3")
  town = saved_job(tab).clearances
  expect (town.eave, town.ridge, town.rake) == (1, 2, 3)
}

fn three_sheds() -> Job {
  Job { ..shed(), faces: ["A", "B", "C"].map(name => Face { ..shed().faces[0], name }) }
}

test "Redo shows the face that it changes" {
  tab = open_job(three_sheds())
  enter(tab, "Width", "30")
  tab.click("B")
  enter(tab, "Width", "25")
  for button in ["Undo", "Undo", "Redo"] { tab.click(button) }
  expect tab.value("Name") == "A" and tab.value("Width") == `30'-0"`
}

type Move = widen(Int) | look_at(Int) | undo | redo

fn drawn_moves(seed: Int) -> List<Move> {
  var dice = random.new(seed)
  List.filled_by(
    24,
    step => [Move.widen(21 + step), :look_at(dice.below(3)), :undo, :redo][dice.below(4)],
  )
}

test "no face ever changes out of sight" {
  set_time_limit(120s)
  tab = open_job(three_sheds())
  for move in drawn_moves(each(0..8)) {
    before = saved_job(tab)
    match move {
      :widen(feet) => enter(tab, "Width", "{feet}")
      :look_at(index) => tab.click(before.faces[index].name)
      :undo => if tab.is_enabled("Undo") { tab.click("Undo") }
      :redo => if tab.is_enabled("Redo") { tab.click("Redo") }
    }

    for index, face in saved_job(tab).faces {
      expect face == before.faces[index] or tab.value("Name") == face.name
    }
  }
}
