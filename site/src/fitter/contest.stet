// The contest between walkways, which is won by the one that leaves room for the most panels. They
// are tried in this order, and a tie goes to the earlier one.
//
// 1. Every straight walkway, from routes.stet.
// 2. The winding one, from routes.stet too, that least disturbs the panels that would fit with no
//    walkway. A mix tries the one for each of the three styles.
// 3. The one from sidesteps.stet, if the best so far costs any panels.
// 4. For a mix, the winners for upright and for sideways panels, so that it never does worse.
//
// The first two kinds are compared by their rows' rough scores, and a later one has to gain a
// whole panel. The winner is then straightened as far as its panels allow.
//
// Neither search would do alone. routes.stet can wind any way, even downward, and follows a painted
// walkway, so it decides whether the face has a way up. But it takes the panels as it's given them.
// sidesteps.stet moves the rows to suit the walkway, but only finds walkways that keep climbing.
import ../rules/geometry { Point, Rect }
import ../rules/roof { Roof }
import ../rules/settings { Panel }
import ./columns { place_panels }
import ./routes { find_walkway, straight_walkways }
import ./rows { Choices, Style }
import ./sidesteps { Footing, footing_on, sidestepping_walkway }

// The walkway that won, and the panels beside it. They have yet to be checked against the rules.
pub data Winner { panels: List<Panel>, walkway: List<Point> }

// What's worked out just once, though a mix has a round for each style.
type Contest {
  roof: read Roof,
  all: Choices,
  straight: List<List<Point>>,
  winding: List<(Style, List<Point>)>,
  footing: Footing?,
}

// It's none if no walkway is found.
pub fn hold_contest(roof: Roof, style: Style) -> Winner? {
  all = Choices(roof)
  tried = Style.all.filter(other => style == :mixed or style == other)
  winding = tried.filter_map(other => winding_walkway(roof, all.only(other)).map(it => (other, it)))
  (straight, footing) = (straight_walkways(roof), footing_on(roof))
  Contest { roof, all, straight, winding, footing }.round(style)
}

fn Contest.round(self, style: Style) -> Winner? {
  choices = @all.only(style)
  var walkways = @winding.filter(it => style == :mixed or style == it.0).map(it => it.1)
  if best_straight(@roof, choices, @straight) is some(way) { walkways.insert(0, way) }
  var best = try walkways.min_by(way => -choices.rough_score(berths(@roof, way)))

  if @could_beat(style, choices, best) and @footing is some(footing) {
    best = @roomier(choices, best, sidestepping_walkway(@roof, footing, choices))
  }

  for other in [Style.upright, :sideways] {
    if style == :mixed and @could_beat(other, choices, best) {
      best = @roomier(choices, best, @round(other).map(it => it.walkway))
    }
  }

  straightened(@roof, choices, best)
}

// Whether the style would hold more with no walkway than these choices do beside this one.
fn Contest.could_beat(self, style: Style, choices: Choices, walkway: [Point]) -> Bool {
  @all.only(style).count([]) > choices.count(berths(@roof, walkway))
}

// The rival has to gain a panel.
fn Contest.roomier(self, choices: Choices, walkway: [Point], rival: List<Point>?) -> List<Point> {
  other = rival else return walkway
  gains = choices.count(berths(@roof, other)) > choices.count(berths(@roof, walkway))
  if gains { other } else { walkway }
}

// The first of the best. A few that are side by side are passed over together if
// even the strip that they all cover leaves too little room.
fn best_straight(roof: Roof, choices: Choices, walkways: [List<Point>]) -> List<Point>? {
  var best: List<Point>? = none, most = -1
  for few in walkways.chunks(6) {
    strips = few.flat_map(way => berths(roof, way))
    var common = copy strips[0]
    for it in strips {
      (common.left, common.right) = (max(common.left, it.left), min(common.right, it.right))
    }

    if common.width() > 0 and choices.rough_score([common]) <= most { continue }
    for way in few {
      score = choices.rough_score(berths(roof, way))
      if score > most { (best, most) = (way, score) }
    }
  }

  best
}

// The way that least disturbs the panels that would fit if no walkway were needed.
fn winding_walkway(roof: Roof, choices: Choices) -> List<Point>? {
  fullest = place_panels(roof, choices.rough_rows([]))
  find_walkway(roof, fullest) else find_walkway(roof, roof.pins, sparing: fullest)
}

// The panels seldom use every inch, so there may be a way round them with fewer turns. That may
// leave room for more panels, and so on.
fn straightened(roof: Roof, choices: Choices, take walkway: List<Point>) -> Winner {
  loop {
    panels = place_panels(roof, choices.best_rows(berths(roof, walkway)))
    walkway = find_walkway(roof, panels) else walkway
    if roof.pins.size + choices.count(berths(roof, walkway)) <= panels.size {
      return Winner { panels, walkway }
    }
  }
}

// What the panels have to keep off, for the walkway's sake. `Hardware.berth` leaves the overhang
// out, since a rail's end may pass above or below a mark. A walkway is stricter, and stays the
// overhang away from a panel's whole side.
fn berths(roof: Roof, walkway: [Point]) -> List<Rect> {
  roof.legs(walkway).map(leg => roof.hardware.berth(leg).widened(roof.hardware.overhang))
}
