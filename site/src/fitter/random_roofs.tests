import random
import ../job/starters { Shape }
import ../rules/geometry { Rect }
import ../rules/helpers { gable, plain_roof, polygon, upright }
import ../rules/marks { MarkKind }
import ../rules/outline { Outline }
import ../rules/roof { Roof }
import ../rules/settings { Clearances, Hardware, Panel }

// A small roof with small panels, so that a slow model can try every inch of it.
pub fn random_roof(seed: u32, has_slants: Bool = true) -> Roof {
  var dice = random.new(seed)
  (width, height) = (110 + dice.below(50), 70 + dice.below(30))
  shape = shaped(dice.below(if has_slants { 5 } else { 2 }), width, height)
  var marks = List<(MarkKind, Rect)>()
  for _ in 0..dice.below(7) {
    part = Rect(dice.below(width) - 20, dice.below(height), 1 + dice.below(60), 1 + dice.below(12))
    marks.push((MarkKind.all[dice.below(5)], part))
  }

  clearances = Clearances {
    eave: dice.below(6),
    ridge: dice.below(6),
    rake: dice.below(6),
    hip: dice.below(6),
    valley: dice.below(6),
    vent: dice.below(4),
    chimney: dice.below(9),
    skylight: dice.below(4),
    walkway: 12 + dice.below(14),
  }

  hardware = Hardware {
    length: 27 + dice.below(8),
    width: 20 + dice.below(4),
    gap: dice.below(2),
    shortest_run: 1 + dice.below(2),
  }

  Roof { ..plain_roof(shape, marks: marks), clearances, hardware }
}

// The same marks and settings, on another outline.
pub fn random_roof_on(outline: Outline, seed: u32) -> Roof {
  Roof { ..random_roof(seed), edges: outline.edges(), bounds: outline.bounds() }
}

// Pins those of the panels that the roof allows.
pub fn pin_if_allowed(edit roof: Roof, panels: [Panel]) {
  roof.pins = panels.filter(panel => roof.allows(panel))
}

pub fn pin_at_random(edit roof: Roof, seed: u32) {
  pin_if_allowed(edit roof, [upright(Int(seed % 90), Int(seed % 50))])
}

fn shaped(choice: Int, w: Int, h: Int) -> Outline {
  match choice {
    0 => gable(w, h)
    1 => polygon([(-9, -7), (60, -7), (60, 25), (w, 25), (w, h), (-9, h)])
    2 => polygon([(0, 0), (w, 0), (w - 31, h), (37, h)])
    3 => polygon([(0, 0), (w - 40, 0), (w + 35, h), (75, h)])
    else => polygon([(0, 0), (40, 0), (61, 33), (80, 0), (w, 0), (w, h), (0, h)])
  }
}

// Its ridge isn't above its eave, so the walkway has to cross it.
pub fn dogleg(seed: u32) -> Outline {
  var dice = random.new(seed)
  (w, h) = (150 + dice.below(60), 70 + dice.below(30))
  (eave, step) = (30 + dice.below(30), 10 + dice.below(25))
  (ridge, drop) = (30 + dice.below(30), 5 + dice.below(15))
  polygon([
    (0, 0), (eave, 0), (eave, step), (w, step),
    (w, h), (w - ridge, h), (w - ridge, h - drop), (0, h - drop),
  ])
}

// One of the menu's shapes at a house's size, with the starting settings and marks of usual sizes.
pub fn ordinary_roof(seed: u32) -> Roof {
  var dice = random.new(seed)
  (width, height) = (12 * (24 + dice.below(33)), 12 * (14 + dice.below(21)))
  shape = Shape.all[dice.below(Shape.all.size)].outline()
  was = shape.bounds()
  outline =
    polygon(shape.corners.map(it => (it.at.x * width / was.right, it.at.y * height / was.top)))
  marks = List.filled_by(1 + dice.below(6), _ => {
    (kind, across, up) =
      [(MarkKind.vent, 12, 12), (:chimney, 36, 24), (:skylight, 24, 48)][dice.below(3)]
    (kind, Rect(dice.below(width), dice.below(height), across, up))
  })

  Roof { ..plain_roof(outline, marks: marks), clearances: Clearances {}, hardware: Hardware {} }
}
