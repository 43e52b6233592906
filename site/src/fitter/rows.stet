// Chooses the heights of the rows, and which way each one's panels face. `best_rows` and `count`
// are exact. `rough_rows` and `rough_score` are for trying many walkways, and may miss a panel in a
// cramped row.
import json { Json }
import ../rules/geometry { Rect }
import ../rules/roof { Roof }
import ../rules/settings { Hardware, Orientation }
import ./cramped { are_cramped, packed, spaced }
import ./stretches { Stretch, free_stretches }

pub table Style | label: Str {
  upright       | "Upright"
  sideways      | "Sideways"
  mixed         | "Best mix"
}

pub Style is Json

pub table uses(style: Style, orientation: Orientation) -> Bool {
  :upright  | :sideways => false
  :sideways | :upright  => false
  _         | _         => true
}

// Rows are scored by their panels. Tidiness only breaks ties, since all the penalties on a face
// come to less than one panel.
pub const panel_score = 100_000
const run_penalty = 2
const ragged_penalty = 3

// Each of the stretches can be filled without regard to the others. If the row is cramped, they had
// to be spaced for that, and `unspaced` has the room that it really has.
pub data Row {
  orientation: Orientation,
  y: Int,
  stretches: List<Stretch>,
  unspaced: List<Stretch>? = none,
}

// Each row that the roof could have, one for every inch of its height and each way of facing.
pub type Choices { hardware: Hardware, by_height: List<List<Row>> }

// For each height, the best score from there up. `starting` has a row at exactly that height, and
// `picks` says which.
type Scores { best: List<Int>, starting: List<Int>, picks: List<Int> }

fn Row.new(roof: Roof, orientation: Orientation, y: Int) -> Row {
  free = free_stretches(roof, orientation, y)
  if not are_cramped(roof.hardware, free) { return Row { orientation, y, stretches: free } }
  Row { orientation, y, stretches: spaced(roof.hardware, orientation, free), unspaced: free }
}

pub fn Choices.new(roof: Roof) -> Choices {
  by_height = List.filled_by(roof.bounds.height(), height => {
    Orientation.all.map(orientation => Row(roof, orientation, roof.bounds.bottom + height))
  })

  Choices { hardware: roof.hardware, by_height }
}

pub fn Choices.only(self, style: Style) -> Choices {
  by_height = @by_height.map(rows => rows.filter(row => uses(style, row.orientation)))
  Choices { hardware: @hardware, by_height }
}

pub fn Choices.rows_at(self, height: Int) -> [Row] { @by_height[height] }

// The rows that hold the most panels and leave the reserved rectangles bare, from the eave up.
// Cramped rows are packed only if the face then gains a panel.
pub fn Choices.best_rows(self, reserved: [Rect]) -> List<Row> {
  rough = @rough_rows(reserved)
  if @by_height.all(rows => rows.all(row => row.unspaced is none)) { return rough }
  tight = @packed_beside(from_left(reserved)).rough_rows(reserved)
  if panels_in(@hardware, tight) > panels_in(@hardware, rough) { tight } else { rough }
}

// How many panels those rows hold.
pub fn Choices.count(self, reserved: [Rect]) -> Int { panels_in(@hardware, @best_rows(reserved)) }

// The best rows, if each one's stretches are taken as they are.
pub fn Choices.rough_rows(self, reserved: [Rect]) -> List<Row> {
  bare = from_left(reserved)
  scores = @scores(bare)
  var rows = List<Row>(), height = 0
  while scores.best[height] > 0 {
    follows_at_once = not rows.is_empty() and scores.starting[height] == scores.after_a_row(height)
    while not follows_at_once and scores.starting[height] != scores.best[height] { height += 1 }
    row = @by_height[height][scores.picks[height]]
    rows.push(row.beside(@hardware, bare))
    height += @hardware.up(row.orientation) + @hardware.gap
  }

  rows
}

// How good those rows are.
pub fn Choices.rough_score(self, reserved: [Rect]) -> Int { @scores(from_left(reserved)).best[0] }

// These choices, with each cramped row packed if it then holds more beside the bare rectangles.
fn Choices.packed_beside(self, bare: [Rect]) -> Choices {
  var by_height = copy @by_height

  // Rows that are near each other are mostly alike.
  var known = Map<(Orientation, List<Stretch>), List<Stretch>>()
  for edit rows in by_height {
    for edit row in rows {
      unspaced = row.with_stretches(row.unspaced else continue)
      room = (row.orientation, unspaced.beside(@hardware, bare).stretches)
      if not known.has(room) { known[room] = packed(@hardware, room.0, room.1) }
      tight = row.with_stretches(known[room])
      if tight.count(@hardware) > row.beside(@hardware, bare).count(@hardware) { row = tight }
    }
  }

  Choices { hardware: @hardware, by_height }
}

// Works down from the ridge, since a row's worth depends on what fits above it.
fn Choices.scores(self, bare: [Rect]) -> Scores {
  size = @by_height.size + max(@hardware.length, @hardware.width) + @hardware.gap
  var scores = Scores {
    best: List.filled(size, 0),
    starting: List.filled(size, 0),
    picks: List.filled(size, 0),
  }

  for height in reverse 0..@by_height.size {
    for pick, row in @by_height[height] {
      own = row_score(@hardware, row, bare)
      total = own + scores.after_a_row(height + @hardware.up(row.orientation) + @hardware.gap)
      if own > 0 and total > scores.starting[height] {
        scores.starting[height] = total
        scores.picks[height] = pick
      }
    }

    scores.best[height] = max(scores.starting[height], scores.best[height + 1])
  }

  scores
}

// The next row may follow at once, or leave a ragged strip of roof and start higher.
fn Scores.after_a_row(self, height: Int) -> Int {
  max(@starting[height], @best[height] - ragged_penalty)
}

fn row_score(hardware: Hardware, row: Row, bare: [Rect]) -> Int {
  var score = 0
  each_piece(hardware, row, bare, piece => {
    count = capacity(hardware, row.orientation, piece)
    if count > 0 {
      score += count * panel_score - (if piece.has_pin() { 0 } else { run_penalty })
    }
  })

  score
}

// How many panels go in a stretch. It's zero if they'd make too short a run.
pub fn capacity(hardware: Hardware, orientation: Orientation, stretch: Stretch) -> Int {
  count = (stretch.to - stretch.from + hardware.gap) / hardware.pitch(orientation)
  if count >= hardware.shortest_run or stretch.has_pin() { count } else { 0 }
}

fn panels_in(hardware: Hardware, rows: [Row]) -> Int { rows.sum(row => row.count(hardware)) }

fn Row.count(self, hardware: Hardware) -> Int {
  @stretches.sum(stretch => capacity(hardware, @orientation, stretch))
}

fn Row.with_stretches(self, take stretches: List<Stretch>) -> Row {
  Row { orientation: @orientation, y: @y, stretches }
}

// What the bare rectangles leave of the row.
fn Row.beside(self, hardware: Hardware, bare: [Rect]) -> Row {
  var pieces = List<Stretch>()
  each_piece(hardware, self, bare, piece => pieces.push(piece))
  @with_stretches(pieces)
}

// Visits what's left of a row's stretches. The bare rectangles are in order from the left.
fn each_piece(hardware: Hardware, row: Row, bare: [Rect], visit: fn(Stretch)) {
  top = row.y + hardware.up(row.orientation)
  for stretch in row.stretches {
    var from = stretch.from, has_pin_before = stretch.has_pin_before
    for rect in bare {
      if not rect.overlaps(Rect { left: from, bottom: row.y, right: stretch.to, top }) { continue }
      if from < rect.left { visit(Stretch { from, to: rect.left, has_pin_before }) }
      (from, has_pin_before) = (rect.right, false)
    }

    if from < stretch.to { visit(Stretch { ..stretch, from, has_pin_before }) }
  }
}

fn from_left(rects: [Rect]) -> List<Rect> { rects.sorted_by(rect => rect.left) }
