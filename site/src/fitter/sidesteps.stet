// Plans the walkway and the rows together, so that it steps aside wherever that saves panels. It
// never goes down, and only steps aside along the bottom or the top of a row, or between two rows.
import ../rules/geometry { Point }
import ../rules/outline { EdgeKind }
import ../rules/roof { Roof }
import ../rules/settings { Panel }
import ./rows { Choices, Row, capacity, panel_score }
import ./stretches { walkable_stretches }

// A way up is scored by its panels, as rows are, and its sidesteps only break ties. Reaching the
// ridge is worth more than they can cost, so a score of 0 means that it can't be reached.
const sidestep_penalty = 1
const ridge_score = 1000

type Way = left | right

// Where the walkway's square can stand. Places are counted in inches from `origin`, at which it
// would be level with the bottom of the lowest row. It's taken to go on straight below its first
// stop and above its last, which are at the heights `eave` and `ridge`.
pub type Footing {
  origin: Point,
  side: Int,
  eave: Int,
  ridge: Int,
  // For each height and column, the first height from there up at which it can't stand.
  barred_at: List<List<Int>>,
}

// For each column at one height, the best way on to the ridge from there. It goes up to `turns`,
// across to the column `exits`, and up to `tops`, with one row beside it or none.
type Level { scores: List<Int>, turns: List<Int>, exits: List<Int>, tops: List<Int> }

// What a row's panels score on each side of the square, for each of its columns.
type Sides { left: List<Int>, right: List<Int> }

// A strip across the roof, `rise` inches high, with one row in it or none.
type Band { bottom: Int, rise: Int, sides: read Sides }

// There's none unless the walkway climbs from its eave to its ridge.
pub fn footing_on(roof: Roof) -> Footing? {
  (side, heights) = (roof.clearances.walkway, roof.bounds.height())
  lowest =
    roof.hardware.footprint(Panel { at: Point(0, roof.bounds.bottom), orientation: :upright })
  origin = Point(roof.bounds.left, lowest.bottom)
  eave = try level_heights(roof, :eave).min()
  ridge = (try level_heights(roof, :ridge).max()) - side
  columns = roof.bounds.width() - side + 1
  if ridge < eave or columns < 1 { return none }

  can_start = List.filled_by(columns, x => roof.is_at_eave(Point(origin.x + x, eave)))
  can_end = List.filled_by(columns, x => roof.is_at_ridge(Point(origin.x + x, ridge)))
  var barred_at = List.filled_by(heights + 1, height => List.filled(columns, height))
  barred_at[heights].fill(heights + 1)
  for height in reverse 0..heights {
    y = (origin.y + height).clamp(eave, ridge)
    for stretch in walkable_stretches(roof, roof.pins, y) {
      for x in stretch.from - origin.x..=stretch.to - side - origin.x {
        if (y > eave or can_start[x]) and (y < ridge or can_end[x]) {
          barred_at[height][x] = barred_at[height + 1][x]
        }
      }
    }
  }

  Footing { origin, side, eave: eave - origin.y, ridge: ridge - origin.y, barred_at }
}

fn level_heights(roof: Roof, kind: EdgeKind) -> List<Int> {
  roof.edges.filter(edge => edge.is_level(kind)).map(edge => edge.segment.from.y)
}

// Works down from the ridge, as the choice of rows does.
pub fn sidestepping_walkway(roof: Roof, footing: Footing, choices: Choices) -> List<Point>? {
  (heights, columns) = (roof.bounds.height(), footing.barred_at[0].size)
  no_row = Sides { left: List.filled(columns, 0), right: List.filled(columns, 0) }
  var levels = List.filled(heights + 1, Level(0))
  levels[heights].scores = List.filled(columns, ridge_score)
  for height in reverse 0..heights {
    var level = Level(columns)
    level.try_band(footing, levels, Band { bottom: height, rise: 1, sides: no_row })
    level.try_band(footing, levels, Band { bottom: height, rise: footing.side, sides: no_row })
    for row in choices.rows_at(height) {
      if row.stretches.is_empty() { continue }
      rise = roof.hardware.up(row.orientation) + roof.hardware.gap
      sides = Sides(roof, row, columns)
      band = Band { bottom: height, rise, sides }
      level.try_band(footing, levels, band)

      // A row that's too low to hold a sidestep can have a bare strip above it.
      if rise < footing.side {
        level.try_band(footing, levels, Band { ..band, rise: footing.side })
      }
    }

    levels[height] = level
  }

  score = try levels[0].scores.max()
  if score > 0 {
    stops_from(footing, levels, try levels[0].scores.find(score))
  } else {
    none
  }
}

fn Level.new(columns: Int) -> Level {
  zeros = List.filled(columns, 0)
  Level { scores: zeros, turns: zeros, exits: zeros, tops: zeros }
}

// Tries each way up through the band: straight, and then with a sidestep along its bottom or its
// top, if it's high enough to hold the square.
fn Level.try_band(edit self, footing: Footing, levels: [Level], band: Band) {
  @try_climbs(footing, levels, band)

  last_turn = band.bottom + band.rise - footing.side
  for turn in band.bottom..=last_turn by max(last_turn - band.bottom, 1) {
    if footing.eave < turn < footing.ridge {
      for way in Way.all { @try_sidesteps(footing, levels, band, turn, way) }
    }
  }
}

// The last band is cut off at the top of the face.
fn Band.top(self, levels: [Level]) -> Int { min(@bottom + @rise, levels.size - 1) }

fn Level.try_climbs(edit self, footing: Footing, levels: [Level], band: Band) {
  top = band.top(levels)
  (barred_at, above) = (footing.barred_at[band.bottom], levels[top].scores)
  for x in 0..above.size {
    if barred_at[x] > top and above[x] > 0 {
      @offer(x, band.sides.left[x] + band.sides.right[x] + above[x], band.bottom, x, top)
    }
  }
}

// The row keeps its panels behind the column where the step starts, and ahead of its exit. So one
// sweep does for every column, if it goes against the step and keeps the best exit that it has
// passed.
fn Level.try_sidesteps(
  edit self,
  footing: Footing,
  levels: [Level],
  band: Band,
  turn: Int,
  way: Way,
) {
  top = band.top(levels)
  (barred_at, above) = (footing.barred_at[band.bottom], levels[top].scores)
  barred_above = footing.barred_at[turn]
  (left, right) = (band.sides.left[..], band.sides.right[..])
  (ahead, behind) = if way == :left { (left, right) } else { (right, left) }

  var best = 0, exit = 0
  for n in 0..above.size {
    x = if way == :left { n } else { above.size - 1 - n }

    // No exit can be reached past a column where the square can't stand.
    if barred_above[x] == turn { best = 0 }
    if best > 0 and barred_at[x] > turn {
      @offer(x, behind[x] + best - sidestep_penalty, turn, exit, top)
    }

    if barred_above[x] > top and above[x] > 0 and ahead[x] + above[x] >= best {
      (best, exit) = (ahead[x] + above[x], x)
    }
  }
}

fn Level.offer(edit self, x: Int, score: Int, turn: Int, exit: Int, top: Int) {
  if score > @scores[x] {
    (@scores[x], @turns[x], @exits[x], @tops[x]) = (score, turn, exit, top)
  }
}

// It marks the column at which each further panel comes to fit, and then adds those up. A stretch
// that's next to a pin is taken to allow any run, which is near enough for a proposal.
fn Sides.new(roof: Roof, row: Row, columns: Int) -> Sides {
  hardware = roof.hardware
  var left = List.filled(columns, 0), right = List.filled(columns, 0)
  for stretch in row.stretches {
    shortest = if stretch.has_pin() { 1 } else { Int(hardware.shortest_run) }
    for count in shortest..=capacity(hardware, row.orientation, stretch) {
      gain = panel_score * (if count == shortest { count } else { 1 })
      length = count * hardware.pitch(row.orientation) - hardware.gap + hardware.overhang
      after = stretch.from + length - roof.bounds.left
      before = stretch.to - length - roof.clearances.walkway - roof.bounds.left
      if after < columns { left[after] += gain }
      if before >= 0 { right[before] += gain }
    }
  }

  for x in 1..columns { left[x] += left[x - 1] }
  for x in reverse 1..columns { right[x - 1] += right[x] }
  Sides { left, right }
}

fn stops_from(footing: Footing, levels: [Level], take x: Int) -> List<Point> {
  var stops: List<Point> = [Point(x, footing.eave)], height = 0
  while height < levels.size - 1 {
    level = levels[height]
    (turn, exit) = (level.turns[x], level.exits[x])
    if exit != x { stops.extend([Point(x, turn), Point(exit, turn)]) }
    (height, x) = (level.tops[x], exit)
  }

  stops.push(Point(x, footing.ridge))
  stops.map(stop => stop.plus(footing.origin))
}
