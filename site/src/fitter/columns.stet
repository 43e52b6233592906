// Slides each row's panels along their stretch, so that as many as possible stand in columns.
import ../rules/geometry { Point }
import ../rules/roof { Roof }
import ../rules/settings { Hardware, Orientation, Panel }
import ./rows { Row, capacity }

// Panels side by side, the first of which may start anywhere from `first` to `last`.
type Group { y: Int, count: Int, first: Int, last: Int }

// Gives the pinned panels too, which the others line up with where they can.
pub fn place_panels(roof: Roof, rows: [Row]) -> List<Panel> {
  var panels = List<Panel>()
  for orientation in Orientation.all {
    pinned = roof.pins.filter(pin => pin.orientation == orientation).map(pinned_group)
    free = rows
      .filter(row => row.orientation == orientation)
      .flat_map(row => groups_in(roof.hardware, row))
    for at in line_up(pinned + free, roof.hardware.pitch(orientation)) {
      panels.push(Panel { at, orientation })
    }
  }

  panels.sorted_by(panel => (panel.at.y, panel.at.x))
}

fn pinned_group(pin: Panel) -> Group {
  Group { y: pin.at.y, count: 1, first: pin.at.x, last: pin.at.x }
}

fn groups_in(hardware: Hardware, row: Row) -> List<Group> {
  row.stretches.filter_map(stretch => {
    count = capacity(hardware, row.orientation, stretch)
    if count == 0 { return none }

    // A group that's next to a pin goes right up against it.
    furthest = stretch.to + hardware.gap - count * hardware.pitch(row.orientation)
    last = if stretch.has_pin_before { stretch.from } else { furthest }
    some(Group {
      y: row.y,
      count,
      first: if stretch.has_pin_after { last } else { stretch.from },
      last,
    })
  })
}

// Picks the columns that suit the most panels, and then does the same for the groups that are left.
fn line_up(take groups: List<Group>, pitch: Int) -> List<Point> {
  var corners = List<Point>()
  while not groups.is_empty() {
    phases = List.filled_by(pitch, phase => phase)
    best =
      phases.min_by(phase => untidiness(groups, phase, pitch)) else panic("a pitch is positive")
    for group in groups {
      start = group.start_in(best, pitch) else continue
      for index in 0..group.count { corners.push(Point(start + index * pitch, group.y)) }
    }

    groups.retain(group => group.start_in(best, pitch) is none)
  }

  corners
}

// How many panels can't stand in these columns, and then how far off center the others are.
fn untidiness(groups: [Group], phase: Int, pitch: Int) -> (Int, Int) {
  var strays = 0, lean = 0
  for group in groups {
    if group.start_in(phase, pitch) is some(start) {
      lean += group.count * (2 * start - group.first - group.last).abs()
    } else {
      strays += group.count
    }
  }

  (strays, lean)
}

// Where the group starts if a column begins at x = `phase`.
fn Group.start_in(self, phase: Int, pitch: Int) -> Int? {
  start = @first + (phase - @first).floor_mod(pitch)
  if start <= @last { start } else { none }
}
