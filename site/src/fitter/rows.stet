// Chooses the heights of the rows, and which way each one's panels face.
import json { Json }
import ../rules/geometry { Rect }
import ../rules/roof { Roof }
import ../rules/settings { Hardware, Orientation }
import ./stretches { Stretch, are_cramped, free_stretches, packed, spaced }

pub table Style | label: Str {
  upright       | "Upright"
  sideways      | "Sideways"
  mixed         | "Best mix"
}

pub Style is Json

pub table uses(style: Style, orientation: Orientation) -> Bool {
  :upright  | :sideways => false
  :sideways | :upright  => false
  _         | _         => true
}

// Rows are scored by their panels. Tidiness only breaks ties, since all the penalties on a face
// come to less than one panel.
pub const panel_score = 100_000
const run_penalty = 2
const ragged_penalty = 3

pub data Row { orientation: Orientation, y: Int, stretches: List<Stretch> }

// Each row that the roof could have, one for every inch of its height and each way of facing.
// Those whose stretches are cramped are listed again, as they were before they were spaced.
pub type Choices { hardware: Hardware, bottom: Int, by_height: List<List<Row>>, cramped: List<Row> }

// For each height, the best score from there up. `starting` has a row at exactly that height, and
// `picks` says which.
type Scores { best: List<Int>, starting: List<Int>, picks: List<Int> }

pub fn Choices.new(roof: Roof) -> Choices {
  (hardware, bottom) = (roof.hardware, roof.bounds.bottom)
  var cramped = List<Row>()
  by_height = List.filled_by(roof.bounds.height(), height => {
    y = bottom + height
    Orientation.all.map(orientation => {
      free = free_stretches(roof, orientation, y)
      if are_cramped(hardware, free) { cramped.push(Row { orientation, y, stretches: free }) }
      Row { orientation, y, stretches: spaced(hardware, orientation, free) }
    })
  })

  Choices { hardware, bottom, by_height, cramped }
}

pub fn Choices.only(self, style: Style) -> Choices {
  by_height = @by_height.map(rows => rows.filter(row => uses(style, row.orientation)))
  Choices { ..self, by_height, cramped: @cramped.filter(row => uses(style, row.orientation)) }
}

pub fn Choices.rows_at(self, height: Int) -> [Row] { @by_height[height] }

// Packs the cramped rows beside these rectangles, if the face then gains a panel. It's too slow to
// do for every walkway that's tried.
pub fn Choices.packed_beside(self, reserved: [Rect]) -> Choices {
  if @cramped.is_empty() { return self }
  bare = from_left(reserved)
  var by_height = copy @by_height

  // Rows that are near each other are mostly alike.
  var known = Map<(Orientation, List<Stretch>), List<Stretch>>()
  for row in @cramped {
    room = (row.orientation, pieces(@hardware, row, bare))
    if not known.has(room) { known[room] = packed(@hardware, room.0, room.1) }
    stretches = known[room]
    count = stretches.sum(it => capacity(@hardware, row.orientation, it))
    for edit plain in by_height[row.y - @bottom] {
      if plain.orientation == row.orientation
          and count > panels_in(row_score(@hardware, plain, bare)) {
        plain.stretches = copy stretches
      }
    }
  }

  tight = Choices { ..self, by_height }
  if panels_in(tight.score(reserved)) > panels_in(@score(reserved)) { tight } else { self }
}

// The most panels that any rows hold, if they leave the reserved rectangles bare.
pub fn Choices.count(self, reserved: [Rect]) -> Int {
  panels_in(@packed_beside(reserved).score(reserved))
}

fn panels_in(score: Int) -> Int { score.ceil_div(panel_score) }

// How good the best rows are that leave the reserved rectangles bare.
pub fn Choices.score(self, reserved: [Rect]) -> Int { @scores(from_left(reserved)).best[0] }

// Those rows, from the eave up.
pub fn Choices.best_rows(self, reserved: [Rect]) -> List<Row> {
  bare = from_left(reserved)
  scores = @scores(bare)
  var rows = List<Row>(), height = 0
  while scores.best[height] > 0 {
    follows_at_once = not rows.is_empty() and scores.starting[height] == scores.after_a_row(height)
    while not follows_at_once and scores.starting[height] != scores.best[height] { height += 1 }
    row = @by_height[height][scores.picks[height]]
    rows.push(Row { ..row, stretches: pieces(@hardware, row, bare) })
    height += @hardware.up(row.orientation) + @hardware.gap
  }

  rows
}

// Works down from the ridge, since a row's worth depends on what fits above it.
fn Choices.scores(self, bare: [Rect]) -> Scores {
  size = @by_height.size + max(@hardware.length, @hardware.width) + @hardware.gap
  var scores = Scores {
    best: List.filled(size, 0),
    starting: List.filled(size, 0),
    picks: List.filled(size, 0),
  }

  for height in reverse 0..@by_height.size {
    for pick, row in @by_height[height] {
      own = row_score(@hardware, row, bare)
      total = own + scores.after_a_row(height + @hardware.up(row.orientation) + @hardware.gap)
      if own > 0 and total > scores.starting[height] {
        scores.starting[height] = total
        scores.picks[height] = pick
      }
    }

    scores.best[height] = max(scores.starting[height], scores.best[height + 1])
  }

  scores
}

// The next row may follow at once, or leave a ragged strip of roof and start higher.
fn Scores.after_a_row(self, height: Int) -> Int {
  max(@starting[height], @best[height] - ragged_penalty)
}

fn row_score(hardware: Hardware, row: Row, bare: [Rect]) -> Int {
  var score = 0
  each_piece(hardware, row, bare, piece => {
    count = capacity(hardware, row.orientation, piece)
    if count > 0 {
      score += count * panel_score - (if piece.has_pin() { 0 } else { run_penalty })
    }
  })

  score
}

// How many panels go in a stretch. It's zero if they'd make too short a run.
pub fn capacity(hardware: Hardware, orientation: Orientation, stretch: Stretch) -> Int {
  count = (stretch.to - stretch.from + hardware.gap) / hardware.pitch(orientation)
  if count >= hardware.shortest_run or stretch.has_pin() { count } else { 0 }
}

fn pieces(hardware: Hardware, row: Row, bare: [Rect]) -> List<Stretch> {
  var found = List<Stretch>()
  each_piece(hardware, row, bare, piece => found.push(piece))
  found
}

// Visits what's left of a row's stretches. The bare rectangles are in order from the left.
fn each_piece(hardware: Hardware, row: Row, bare: [Rect], visit: fn(Stretch)) {
  top = row.y + hardware.up(row.orientation)
  for stretch in row.stretches {
    var from = stretch.from, has_pin_before = stretch.has_pin_before
    for rect in bare {
      if not rect.overlaps(Rect { left: from, bottom: row.y, right: stretch.to, top }) { continue }
      if from < rect.left { visit(Stretch { from, to: rect.left, has_pin_before }) }
      (from, has_pin_before) = (rect.right, false)
    }

    if from < stretch.to { visit(Stretch { ..stretch, from, has_pin_before }) }
  }
}

fn from_left(rects: [Rect]) -> List<Rect> { rects.sorted_by(rect => rect.left) }
