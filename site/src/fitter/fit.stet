// Fits a face: tries each likely walkway, and keeps the one that leaves room for the most panels.
import ../rules/geometry { Point, Rect }
import ../rules/layout { Layout, keeps_the_rules }
import ../rules/roof { Arrangement, Roof }
import ./columns { place_panels }
import ./outcome { Outcome }
import ./refusals { clashing_pins, why_no_walkway }
import ./routes { find_walkway, straight_walkways }
import ./rows { Choices, Style }
import ./sidesteps { Footing, footing_on, sidestepping_walkway }
import ./tidiness { is_tidy }
import ../rules/settings { Panel }

// The search wins a tie, so the remembered layout is only seen where it saves a panel or the face,
// or has been given a head start.
pub fn fit(roof: Roof, style: Style) -> Outcome {
  // A layout keeps the rules of this very roof, with all of its marks and pins.
  claim if result is :offered(layout) { layout.roof == roof }
  claim if result is :offered(layout) { is_tidy(roof, style, layout.panels) }
  claim if roof.remembered is some(it)
      and keeps_the_rules(roof, it.panels, it.walkway)
      and is_tidy(roof, style, it.panels) {
    result is :offered(layout) and layout.panels.size >= it.panels.size
  }

  // It has at least what a fresh search finds, unless the remembered layout's head start holds.
  spec afresh = fresh_count(Roof { ..roof, remembered: none }, style)
  claim if (roof.remembered?.head_start else 0) == 0 { result.panel_count() >= afresh }
  claim if roof.remembered is some(it)
      and keeps_the_rules(roof, it.panels, it.walkway)
      and is_tidy(roof, style, it.panels)
      and afresh < it.panels.size + it.head_start {
    result is :offered(layout) and layout.panels == it.panels
  }

  found = search(roof, style)
  Arrangement { panels, walkway, head_start } = roof.remembered else return found
  if found is :offered(layout) and layout.panels.size >= panels.size + head_start { return found }
  :offered(checked(roof, style, panels, walkway) else return found)
}

pub spec fn fresh_count(roof: Roof, style: Style) -> Int {
  opaque

  if clashing_pins(roof).is_empty() and propose(roof, style) is some((panels, _)) {
    panels.size
  } else {
    0
  }
}

fn search(roof: Roof, style: Style) -> Outcome {
  claim result.panel_count() == fresh_count(Roof { ..roof, remembered: none }, style)
  claim if result is :offered(layout) {
    layout.roof == roof and is_tidy(roof, style, layout.panels)
  }

  afresh = Roof { ..roof, remembered: none }
  if clashing_pins(afresh).first() is some((_, clash)) { return :refused(:pin_clashes(clash)) }
  (panels, walkway) = propose(afresh, style) else return :refused(why_no_walkway(afresh))
  :offered(checked(roof, style, panels, walkway) else panic("the fitter broke a rule"))
}

fn checked(roof: Roof, style: Style, panels: [Panel], walkway: [Point]) -> Layout? {
  if is_tidy(roof, style, panels) { Layout.checked(roof, panels, walkway) } else { none }
}

fn propose(roof: Roof, style: Style) -> (List<Panel>, List<Point>)? {
  all = Choices(roof)
  tried = Style.all.filter(other => style == :mixed or style == other)
  winding = tried.filter_map(other => winding_walkway(roof, all.only(other)).map(it => (other, it)))
  (straight, footing) = (straight_walkways(roof), footing_on(roof))
  Search { roof, all, straight, winding, footing }.best(style)
}

// What the searches for each style have in common.
type Search {
  roof: read Roof,
  all: Choices,
  straight: List<List<Point>>,
  winding: List<(Style, List<Point>)>,
  footing: Footing?,
}

fn Search.best(self, style: Style) -> (List<Panel>, List<Point>)? {
  choices = @all.only(style)

  // The straight one comes first, so that it wins a tie.
  var walkways = @winding.filter(it => style == :mixed or style == it.0).map(it => it.1)
  if best_straight(@roof, choices, @straight) is some(way) { walkways.insert(0, way) }
  var best = try walkways.min_by(way => -choices.score(berths(@roof, way)))
  if @could_beat(style, choices, best) and @footing is some(footing) {
    best = @roomier(choices, best, sidestepping_walkway(@roof, footing, choices))
  }

  // A mix also tries the walkways that the other styles end with, so that it never does worse.
  for other in [Style.upright, :sideways] {
    if style == :mixed and @could_beat(other, choices, best) {
      best = @roomier(choices, best, @best(other).map(it => it.1))
    }
  }

  settled(@roof, choices, best)
}

// Whether the style would hold more with no walkway than these choices do beside this one.
fn Search.could_beat(self, style: Style, choices: Choices, walkway: [Point]) -> Bool {
  @all.only(style).count([]) > choices.count(berths(@roof, walkway))
}

// The rival has to gain a panel.
fn Search.roomier(self, choices: Choices, walkway: [Point], rival: List<Point>?) -> List<Point> {
  other = rival else return walkway
  gains = choices.count(berths(@roof, other)) > choices.count(berths(@roof, walkway))
  if gains { other } else { walkway }
}

// The first of the best. A few that are side by side are passed over together if
// even the strip that they all cover leaves too little room.
fn best_straight(roof: Roof, choices: Choices, walkways: [List<Point>]) -> List<Point>? {
  var best: List<Point>? = none, most = -1
  for few in walkways.chunks(6) {
    strips = few.flat_map(way => berths(roof, way))
    var common = copy strips[0]
    for it in strips {
      (common.left, common.right) = (max(common.left, it.left), min(common.right, it.right))
    }

    if common.width() > 0 and choices.score([common]) <= most { continue }
    for way in few {
      score = choices.score(berths(roof, way))
      if score > most { (best, most) = (way, score) }
    }
  }

  best
}

// The panels seldom use every inch, so there may be a way round them with fewer turns. That may
// leave room for more panels, and so on.
fn settled(roof: Roof, choices: Choices, take walkway: List<Point>) -> (List<Panel>, List<Point>) {
  loop {
    bare = berths(roof, walkway)
    panels = place_panels(roof, choices.packed_beside(bare).best_rows(bare))
    walkway = find_walkway(roof, panels) else walkway
    if roof.pins.size + choices.count(berths(roof, walkway)) <= panels.size {
      return (panels, walkway)
    }
  }
}

fn berths(roof: Roof, walkway: [Point]) -> List<Rect> {
  roof.legs(walkway).map(leg => roof.hardware.berth(leg).widened(roof.hardware.overhang))
}

// The way that least disturbs the panels that would fit if no walkway were needed.
fn winding_walkway(roof: Roof, choices: Choices) -> List<Point>? {
  fullest = place_panels(roof, choices.best_rows([]))
  find_walkway(roof, fullest) else find_walkway(roof, roof.pins, sparing: fullest)
}
