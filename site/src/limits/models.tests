// The rules for choosing panels, as slow models that try every choice.
import random
import ../rules/helpers { gable, plain_roof, sideways, upright }
import ../rules/roof { Roof }
import ../rules/settings { Panel }
import ./placement { Sale }

// Up to `most` panels in three rows, in no order, with holes between them and a few pins. They keep
// clear of a walkway up the left side, and no run is too short.
pub fn random_rows(seed: u32, shortest_run: Int, most: Int) -> (Roof, List<Panel>) {
  var dice = random.new(seed), roof = plain_roof(gable(1200, 200)), panels = List<Panel>()
  roof.hardware.shortest_run = shortest_run
  var x = 40, y = 0
  for _ in 0..dice.below(most + 1) {
    if y < 120 and dice.below(6) == 0 { (x, y) = (40, y + 60) }
    if dice.below(7) == 0 { x += 1 + dice.below(20) }
    panel = if dice.below(12) == 0 { sideways(x, y) } else { upright(x, y) }
    x += roof.hardware.across(panel.orientation)
    panels.push(panel)
    if dice.below(7) == 0 { roof.pins.push(panel) }
  }

  var kept = split_up(panels).filter(run => is_sound(roof, run)).flatten()
  dice.shuffle(edit kept)
  (roof, kept)
}

fn width(panel: Panel) -> Int {
  if panel.orientation == :upright { 40 } else { 60 }
}

// The panels are in order.
fn split_up(panels: [Panel]) -> List<List<Panel>> {
  var runs = List<List<Panel>>()
  for index, panel in panels {
    is_joined = panels[..index].any(it => {
      it.at.y == panel.at.y
        and it.orientation == panel.orientation
        and it.at.x + width(it) == panel.at.x
    })

    if not is_joined { runs.push([]) }
    runs[runs.size - 1].push(panel)
  }

  runs
}

fn is_sound(roof: Roof, run: [Panel]) -> Bool {
  run.size >= roof.hardware.shortest_run or run.any(panel => roof.pins.has(panel))
}

// The best choice of each size that there is one for.
pub fn best_choices(roof: Roof, panels: [Panel]) -> Map<Int, List<Panel>> {
  var choices: List<List<Panel>> = [[]]
  for panel in panels.sorted_by(it => (it.at.y, it.at.x)) {
    choices += choices.map(choice => choice + [panel])
  }

  allowed = choices.filter(choice => {
    roof.pins.all(pin => choice.has(pin)) and split_up(choice).all(run => is_sound(roof, run))
  })

  var best = Map<Int, List<Panel>>()
  for choice in allowed.sorted_by(it => (split_up(it).size, it.map(one => (one.at.y, one.at.x)))) {
    if not best.has(choice.size) { best[choice.size] = choice }
  }

  best
}

// The panels of each face, or none for a face with no layout.
pub fn best_placement(sale: Sale) -> List<List<Panel>?> {
  layouts = sale.faces.map(face => {
    layout = try face.full.layout()
    if face.most is some(most) and layout.roof.pins.size > most { none } else { some(layout) }
  })

  if sale.sold is some(sold) and layouts.sum(it => it?.roof.pins.size else 0) > sold {
    return List.filled(layouts.size, none)
  }

  var ways: List<List<List<Panel>?>> = [[]]
  for index, layout in layouts {
    var choices: List<List<Panel>?> = [none]
    if layout is some(it) {
      choices = best_choices(it.roof, it.panels).values().map(c => some(c))
    }

    if sale.faces[index].most is some(most) { choices.retain(choice => size(choice) <= most) }
    ways = ways.flat_map(way => choices.map(choice => way + [choice]))
  }

  if sale.sold is some(sold) { ways.retain(way => way.sum(size) <= sold) }
  ways.max_by(way => (way.sum(size), way.map(size))) else panic("the pins alone would do")
}

fn size(choice: List<Panel>?) -> Int { choice?.size else 0 }
