// Finds walkways from the lowest eave to the highest ridge. They run square to the eave, and turn
// at right angles.
import ../rules/geometry { Point, Rect }
import ../rules/layout { is_blocked }
import ../rules/roof { Roof }
import ../rules/settings { Panel }
import ./stretches { walkable_stretches }

// No walkway is narrower than this, so the squares at two neighboring stops cover all between them.
const grid_spacing = 12

// What an inch of walking costs, and what a turn does.
const painted_toll = 1
const bare_toll = 4
const panel_toll = 100
const turn_toll = 150

// The places where the walkway's square may stop, row by row. A toll of none means that it can't.
type Grid { xs: List<Int>, ys: List<Int>, tolls: List<Int?> }

// A walk that has got as far as one of the grid's stops. `previous` is the walk that it extends.
type Walk { cost: Int, stop: Int, is_climbing: Bool, previous: Int? }

// The stops of the simplest walkway that keeps off `panels`. It follows painted walkways where it
// can, and covers as little as it can of the panels in `sparing`.
pub fn find_walkway(roof: Roof, panels: [Panel], sparing: [Panel] = []) -> List<Point>? {
  grid = Grid(roof, panels, sparing)
  var waiting = Heap.of(first_steps(roof, grid), is_cheaper)
  var walks = List<Walk>(), seen = List.filled(2 * grid.tolls.size, false)
  while waiting.pop(is_cheaper) is some(walk) {
    if replace(edit seen[walk.state()], true) { continue }
    walks.push(walk)
    if roof.is_at_ridge(grid.point(walk.stop)) { return turns_of(grid, walks) }

    for (stop, is_climbing) in grid.neighbors(walk.stop) {
      toll = grid.tolls[stop] else continue
      step = grid.point(stop).minus(grid.point(walk.stop))
      turning = if is_climbing == walk.is_climbing { 0 } else { turn_toll }
      cost = walk.cost + toll * (step.x + step.y).abs() + turning
      next = Walk { cost, stop, is_climbing, previous: walks.size - 1 }
      if not seen[next.state()] { waiting.push(next, is_cheaper) }
    }
  }

  none
}

// Every walkway that goes straight up and keeps off the pins, an inch apart.
pub fn straight_walkways(roof: Roof) -> List<List<Point>> {
  var found = List<List<Point>>()
  for eave in roof.edges.filter(edge => edge.kind == :eave) {
    for ridge in roof.edges.filter(edge => edge.kind == :ridge) {
      (bottom, top) = (eave.segment, ridge.segment)
      for x in max(bottom.from.x, top.to.x)..min(bottom.to.x, top.from.x) {
        (from, to) = (Point(x, bottom.from.y), Point(x, top.from.y - roof.clearances.walkway))
        if goes_straight(roof, from, to) { found.push([from, to]) }
      }
    }
  }

  found
}

fn goes_straight(roof: Roof, from: Point, to: Point) -> Bool {
  leg = roof.leg(from, to)
  not is_blocked(roof, roof.pins, leg)
    and roof.is_walkable(leg)
    and roof.is_at_eave(from)
    and roof.is_at_ridge(to)
}

fn is_cheaper(a: Walk, b: Walk) -> Bool {
  a.cost < b.cost or (a.cost == b.cost and a.stop < b.stop)
}

fn Walk.state(self) -> Int {
  2 * @stop + (if @is_climbing { 1 } else { 0 })
}

// The first square is paid for too, so that a painted walkway is joined right at the eave.
fn first_steps(roof: Roof, grid: Grid) -> List<Walk> {
  var steps = List<Walk>()
  for stop, toll in grid.tolls {
    if toll is some(each_inch) and roof.is_at_eave(grid.point(stop)) {
      steps.push(Walk {
        cost: each_inch * roof.clearances.walkway,
        stop,
        is_climbing: true,
        previous: none,
      })
    }
  }

  steps
}

// Follows the latest walk back to the eave, and keeps its two ends and its turns.
fn turns_of(grid: Grid, walks: [Walk]) -> List<Point> {
  var walk = walks[walks.size - 1]
  var stops: List<Point> = [grid.point(walk.stop)]
  while walk.previous is some(index) {
    before = walks[index]
    if before.is_climbing != walk.is_climbing and before.previous is not none {
      stops.push(grid.point(before.stop))
    }

    walk = before
  }

  stops.push(grid.point(walk.stop))
  stops.reversed()
}

// The grid has a line wherever the square would just brush something, so it misses no tight gap.
fn Grid.new(roof: Roof, panels: [Panel], sparing: [Panel]) -> Grid {
  things = roof.edges.map(edge => Rect.between(edge.segment.from, edge.segment.to))
    + roof.marks.filter(mark => mark.kind != :shade).flat_map(mark => mark.parts)
    + (panels.list() + sparing.list()).map(panel => roof.hardware.envelope(panel))

  width = roof.clearances.walkway
  xs = grid_lines(
    things.flat_map(it => [it.left, it.right]),
    roof.bounds.left,
    roof.bounds.right,
    width,
  )
  ys = grid_lines(
    things.flat_map(it => [it.bottom, it.top]),
    roof.bounds.bottom,
    roof.bounds.top,
    width,
  )
  painted = roof.marks.filter(mark => mark.kind == :walkway).flat_map(mark => mark.parts)
  tolls = ys.flat_map(y => {
    band = roof.leg(Point(roof.bounds.left, y), Point(roof.bounds.right, y))
    (open, to_spare) = (walkable_stretches(roof, panels, y), envelopes_in(roof, sparing, band))
    xs.map(x => {
      if not open.any(it => it.from <= x <= it.to - width) { return none }
      some(toll_at(painted, to_spare, roof.square_at(Point(x, y))))
    })
  })

  Grid { xs, ys, tolls }
}

fn envelopes_in(roof: Roof, panels: [Panel], band: Rect) -> List<Rect> {
  panels.map(panel => roof.hardware.envelope(panel)).filter(rect => rect.overlaps(band))
}

fn grid_lines(sides: [Int], from: Int, to: Int, width: Int) -> List<Int> {
  is_side = Set.of(sides)
  var lines = List<Int>()
  for line in from..=to - width {
    if (line - from) % grid_spacing == 0 or is_side.has(line) or is_side.has(line + width) {
      lines.push(line)
    }
  }

  lines
}

fn toll_at(painted: [Rect], sparing: [Rect], square: Rect) -> Int {
  area = square.width() * square.height()
  if painted.sum(part => part.shared_area(square)) >= area { return painted_toll }
  bare_toll + panel_toll * sparing.sum(panel => panel.shared_area(square)) / area
}

fn Grid.point(self, stop: Int) -> Point { Point(@xs[stop % @xs.size], @ys[stop / @xs.size]) }

// Each stop beside this one, and whether going there is a climb.
fn Grid.neighbors(self, stop: Int) -> List<(Int, Bool)> {
  var found = List<(Int, Bool)>()
  if stop + @xs.size < @tolls.size { found.push((stop + @xs.size, true)) }
  if stop >= @xs.size { found.push((stop - @xs.size, true)) }
  if stop % @xs.size > 0 { found.push((stop - 1, false)) }
  if (stop + 1) % @xs.size > 0 { found.push((stop + 1, false)) }
  found
}
