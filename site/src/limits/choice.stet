// Chooses which of a full layout's panels to place, once it's known how many.
import ../rules/roof { Roof }
import ../rules/runs { Run, runs_among }
import ../rules/settings { Panel }

// A place in the full layout. A run that starts here needs `least` panels, to be long enough or to
// reach a pin, and can't start here if that's none.
type Place { panel: Panel, is_pinned: Bool, follows_on: Bool, least: Size? }

// The fewest runs that have to be started, from one place on, for each count of panels. That
// depends on whether the place before ends a sound run, which may then go on.
type Fewest { afresh: List<u16>, going_on: List<u16> }

const impossible: u16 = 30_000

// Gives `count` panels that include the pins and leave no run too short, if there are any. Of the
// choices with the fewest runs, it's the one with the earliest panels.
pub fn choose(roof: Roof, panels: [Panel], count: Size) -> List<Panel>? {
  places = runs_among(roof.hardware, panels).flat_map(run => places_in(roof, run))
  fewest = fewest_runs(places, count)
  if fewest[0].afresh[count] >= impossible { return none }

  // Each place is taken if that costs no extra run.
  var chosen = List<Panel>(), at = 0, is_in_a_run = false
  while chosen.size < count {
    (place, left) = (places[at], count - chosen.size)
    goes_on = is_in_a_run and place.follows_on
    is_in_a_run =
      runs_if_taken(places, fewest, at, left, goes_on) <= runs_if_skipped(places, fewest, at, left)
    step = if is_in_a_run and not goes_on { place.least else panic("a run starts here") } else { 1 }
    if is_in_a_run { chosen.extend(places[at..at + step].map(it => it.panel)) }
    at += step
  }

  chosen
}

fn places_in(roof: Roof, run: Run) -> List<Place> {
  (panels, shortest) = (run.panels(roof.hardware), roof.hardware.shortest_run)
  pinned = panels.map(panel => roof.pins.has(panel))
  List.filled_by(run.count, at => Place {
    panel: panels[at],
    is_pinned: pinned[at],
    follows_on: at > 0,
    least: if pinned[at..min(at + shortest, run.count)].find(true) is some(pin) {
      pin + 1
    } else if at + shortest <= run.count {
      Size(shortest)
    } else {
      none
    },
  })
}

// Works back from beyond the last place, where there's room for no more.
fn fewest_runs(places: [Place], count: Size) -> List<Fewest> {
  var fewest = List.filled(places.size + 1, Fewest { afresh: [], going_on: [] })
  at_the_end = List.filled_by(count + 1, left => if left == 0 { u16(0) } else { impossible })
  fewest[places.size] = Fewest { afresh: at_the_end, going_on: at_the_end }
  for at in reverse 0..places.size {
    fewest[at] = Fewest {
      afresh: fewest_from(places, fewest, at, count, false),
      going_on: fewest_from(places, fewest, at, count, places[at].follows_on),
    }
  }

  fewest
}

fn fewest_from(
  places: [Place],
  fewest: [Fewest],
  at: Int,
  count: Size,
  goes_on: Bool,
) -> List<u16> {
  List.filled_by(count + 1, left => {
    min(runs_if_taken(places, fewest, at, left, goes_on), runs_if_skipped(places, fewest, at, left))
  })
}

fn runs_if_taken(places: [Place], fewest: [Fewest], at: Int, left: Int, goes_on: Bool) -> u16 {
  step = if goes_on { 1 } else { places[at].least else return impossible }
  if step > left { return impossible }
  fewest[at + step].going_on[left - step] + (if goes_on { 0 } else { 1 })
}

fn runs_if_skipped(places: [Place], fewest: [Fewest], at: Int, left: Int) -> u16 {
  if places[at].is_pinned { impossible } else { fewest[at + 1].afresh[left] }
}
