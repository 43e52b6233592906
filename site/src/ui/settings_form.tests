import json
import random
import test_tabs { css, open_tab }
import ../rules/geometry { Rect }
import ../job/job { Job }
import ../job/sheds { shed }
import ../job/starters { blank_job }
import ../rules/helpers { gable, upright }
import ./pages { drawn, enter, expect_placed, open_job, panel_count, refusal, saved_job }

with test_tabs

test "the shed's panels, walkway and figures are as worked out by hand" {
  tab = open_job(shed())
  expect drawn(tab, ".panel")
    == [0, 60].flat_map(y => [38, 78, 118, 158, 198].map(x => Rect(x, y, 40, 60)))
  expect tab.attribute(css("#plan .walkway"), "d") == "M0 0H36V-120H0Z"
  expect tab.count(css("#plan .rail")) == 4
  expect tab.texts(css(".summary p")) == [
    "10 panels 4.20 kW",
    "on 4 rails, 67 ft in all",
    "A 36 in walkway runs straight from eave to ridge.",
  ]
}

test "typing a clearance grows its margin, and the panels make way" {
  tab = open_job(shed(marks: [(:vent, Rect(200, 10, 4, 4))]))
  expect panel_count(tab) == 10
  enter(tab, "From vents in", "5")
  expect tab.attribute(css("#plan .margin"), "d") == "M195 -5H209V-19H195Z"
  expect panel_count(tab) == 9
  enter(tab, "From ridges in", "7")
  expect tab.attribute(css(`.setback[points="240,-120 0,-120"]`), "stroke-width") == "14"
  expect panel_count(tab) == 5
}

test "the gap, shared rails and the shortest run change the counts" {
  tab = open_job(shed())
  tab.click("Rows share a rail")
  expect tab.is_visible("on 3 rails, 50 ft in all")
  enter(tab, "Gap between in", "2")
  expect panel_count(tab) == 4
  enter(tab, "Fewest on a rail", "5")
  expect panel_count(tab) == 0 and tab.is_visible("There's no room for a run of panels.")
}

test "a walkway that's too wide for the gap withdraws the layout" {
  tab = open_job(shed(marks: [(:chimney, Rect(40, 70, 200, 10))]))
  enter(tab, "Walkway width in", "40")
  expect panel_count(tab) == 5
  enter(tab, "Walkway width in", "41")
  expect refusal(tab)
    == "The widest way found from the lowest eave to the highest ridge is 40 in, and the town requires 41 in."
}

test "the overhang outlasts a reload, and can be undone" {
  set_time_limit(120s)
  tab = open_job(blank_job())
  enter(tab, "Rail overhang in", "2")
  job = saved_job(tab)
  expect job.hardware.overhang == 2
  tab.reload()
  expect tab.value("Rail overhang in") == "2"
  enter(tab, "Rail overhang in", "4")
  expect saved_job(tab).hardware.overhang == 4
  tab.click("Undo")
  expect saved_job(tab) == job and tab.value("Rail overhang in") == "2"
}

test "the sample has no overhang" {
  set_time_limit(120s)
  tab = open_tab("/")
  expect tab.value("Rail overhang in") == "0"
  expect_placed(tab, "a b c d e", "f g")
  expect tab.is_visible("on 10 rails, 172 ft in all")
}

test "a pin stays put, and turns red, if the overhang takes its rail into a setback" {
  var job = blank_job()
  job.faces[0].pins = [upright(326, 12)]
  tab = open_job(job)
  enter(tab, "Rail overhang in", "1")
  expect drawn(tab, ".panel").has(Rect(326, 12, 45, 68))
  enter(tab, "Rail overhang in", "2")
  expect refusal(tab) == "A pinned panel is too close to the rake."
  expect drawn(tab, ".clashing") == [Rect(326, 12, 45, 68)]
}

test "a clearance can be typed in feet, and the field and the sheet then show inches" {
  set_time_limit(120s)
  tab = open_job(blank_job())
  enter(tab, "From ridges in", each("3'", "3 ft", `36"`, "36"))
  expect tab.value("From ridges in") == "36" and panel_count(tab) == 14
  tab.click("Permit sheets")
  expect tab.texts(css(".required li")).has(`Ridge 36"`)
}

test "feet and inches are added up" {
  set_time_limit(120s)
  tab = open_job(shed())
  (field, typed, inches) = each(
    ("From ridges in", `1' 6"`, "18"),
    ("From ridges in", "1.5'", "18"),
    ("From chimneys in", "2'", "24"),
    ("Walkway width in", `3' 6"`, "42"),
    ("Panel length in", `5'-6"`, "66"),
  )
  enter(tab, field, typed)
  expect tab.value(field) == inches
  tab.reload()
  expect tab.value(field) == inches
}

test "a bad entry changes nothing, however it's ended, and a notice says what's allowed" {
  set_time_limit(120s)
  var job = shed()
  job.hardware.overhang = 2
  tab = open_job(job)
  (field, entries, notice) = each<(Text, List<Text>, Text)>(
    (
      "Walkway width in",
      ["", "3", "-40", "40.5", "999"],
      "Walkway width: Use whole inches, from 12 to 120.",
    ),
    (
      "Rail overhang in",
      ["", "-1", "7", "5 cm", "1.5", "1'"],
      "Rail overhang: Use whole inches, from 0 to 6.",
    ),
    ("From ridges in", ["1 1/2", "1.4'", "11'"], "From ridges: Use whole inches, from 0 to 120."),
    ("Gap between in", ["1/2"], "Gap between: Use whole inches, from 0 to 6."),
    ("Panel power W", ["4x20"], "Panel power: Use whole watts, from 1 to 2000."),
    ("Fewest on a rail", ["2'"], "Fewest on a rail: Use a count, from 1 to 12."),
  )
  was = tab.value(field)
  for typed in entries {
    for is_entered in [true, false] {
      tab.type(field, typed)
      if is_entered { tab.press("enter") } else { tab.focus("From eaves in") }
      expect saved_job(tab) == job and tab.value(field) == was and tab.is_disabled("Undo")
      expect tab.count(css(".toast")) == 1 and tab.has_text(css(".toast"), notice)
      tab.click("Dismiss")
    }
  }
}

test "a length may end in .0, but watts may not" {
  tab = open_job(blank_job())
  enter(tab, "From ridges in", "24.0")
  enter(tab, "Panel power W", "400.0")
  expect tab.value("From ridges in") == "24" and tab.value("Panel power W") == "420"
  expect tab.is_visible("Panel power: Use whole watts, from 1 to 2000.")
}

test "the up and down keys step a setting from what's in its field" {
  set_time_limit(120s)
  tab = open_job(blank_job())
  tab.press_in("From ridges in", "up")
  expect tab.value("From ridges in") == "19" and saved_job(tab).clearances.ridge == 19
  tab.type("From ridges in", "2'")
  tab.press(each("down", "shift+down"))
  expect tab.value("From ridges in") == "23" and saved_job(tab).clearances.ridge == 23
  for typed in ["22", "5 cm"] {
    tab.type("From ridges in", typed)
    tab.press("up")
    expect tab.value("From ridges in") == "23" and saved_job(tab).clearances.ridge == 23
  }

  enter(tab, "From ridges in", "19")
  expect saved_job(tab).clearances.ridge == 19
}

// Each number that can be set, under its name in a job's file.
table Saved    | label: Str          | low: Int | high: Int | is_stepped: Bool {
  walkway      | "Walkway width in"  | 12       | 120       | true
  eave         | "From eaves in"     | 0        | 120       | true
  ridge        | "From ridges in"    | 0        | 120       | true
  rake         | "From rakes in"     | 0        | 120       | true
  hip          | "From hips in"      | 0        | 120       | true
  valley       | "From valleys in"   | 0        | 120       | true
  vent         | "From vents in"     | 0        | 120       | true
  chimney      | "From chimneys in"  | 0        | 120       | true
  skylight     | "From skylights in" | 0        | 120       | true
  length       | "Panel length in"   | 20       | 120       | true
  width        | "Panel width in"    | 20       | 120       | true
  gap          | "Gap between in"    | 0        | 6         | true
  overhang     | "Rail overhang in"  | 0        | 6         | true
  watts        | "Panel power W"     | 1        | 2000      | true
  shortest_run | "Fewest on a rail"  | 1        | 12        | true
  sold         | "Panels sold"       | 1        | 999       | false
  most         | "Most on this face" | 0        | 999       | false
}

// It's small so that it's quick to fit, and it has both limits so that they're in its file.
fn hut() -> Job {
  var job = Job { ..shed(), sold: 500 }
  (job.faces[0].outline, job.faces[0].most) = (gable(48, 48), 500)
  job
}

// The job's file, with just this setting changed.
fn changed(file: Str, setting: Saved, was: Str, now: Str) -> Text {
  file.replace("\"{setting.name}\":{was}", "\"{setting.name}\":{now}")
}

// A way to write the number, and whether that's a way to write it in this setting.
fn spelled(setting: Saved, n: Int, choice: Int) -> (Text, Bool) {
  (feet, inches, is_length) = (n / 12, n % 12, setting.label.ends_with(" in"))
  match choice {
    0 | 1 => ("{n}", true)
    2 => ("{n}\"", is_length)
    3 => ("{feet}' {inches}\"", is_length)
    4 => ("{feet}'-{inches}", is_length)
    5 => ("{feet} ft {inches} in", is_length)
    6 => ("{feet}' {inches}\" 6", false)
    7 => ("{n}.25", false)
    8 => ("{n}.000000000000000001", false)
    else => ("{feet}.1' {inches}\"", false)
  }
}

test "every setting becomes just what was typed, or else stays as it was and says so" {
  set_time_limit(120s)
  var dice = random.new(each(0..8))
  tab = open_job(hut())
  expect tab.count(css(".settings input:not([role=switch])")) == Saved.all.count(it => it != :most)
  for setting in Saved.all {
    n = [setting.low, setting.high, setting.high + 1, dice.below(setting.high)][dice.below(4)]
    var (typed, is_good) = spelled(setting, n, dice.below(10))
    if dice.below(3) == 0 {
      (at, stray) = (dice.below(typed.size + 1), ["x", "/", " cm", "#", "%", "?"][dice.below(6)])
      (typed, is_good) = ("{typed[..at]}{stray}{typed[at..]}", false)
    }

    is_taken = is_good and setting.low <= n <= setting.high
    (file, was) = (json.encode(saved_job(tab)), tab.value(setting.label))
    now = if is_taken { "{n}" } else { was }
    tab.type(setting.label, typed)
    tab.focus("Name")
    expect (typed, tab.value(setting.label)) == (typed, now)
    expect json.encode(saved_job(tab)) == changed(file, setting, was, now)
    expect tab.is_visible("Dismiss") == not is_taken
    if not is_taken { tab.click("Dismiss") }
  }
}

test "each field sets just its own number, and the keys step all but the limits within its range" {
  set_time_limit(120s)
  tab = open_job(hut())
  for setting in Saved.all {
    (file, was) = (json.encode(saved_job(tab)), tab.value(setting.label))
    step = if setting.is_stepped { 1 } else { 0 }
    for (end, out, back, stepped) in [
      (setting.low, "down", "up", setting.low + step),
      (setting.high, "up", "down", setting.high - step),
    ] {
      enter(tab, setting.label, "{end}")
      tab.press(out)
      expect tab.value(setting.label) == "{end}"
      tab.press(back)
      expect json.encode(saved_job(tab)) == changed(file, setting, was, "{stepped}")
      expect tab.value(setting.label) == "{stepped}" and not tab.is_visible("Dismiss")
    }
  }
}
