// A row is cramped where something no wider than the gap stands in it, such as a sliver of shade.
// Its stretches can't then be filled one by one. Spacing them is quick, and packing them is exact.
import ../rules/settings { Hardware, Orientation }
import ./stretches { Stretch }

// Whether two of them are so near that they share a gap, or that one run could go through both.
pub fn are_cramped(hardware: Hardware, stretches: [Stretch]) -> Bool {
  for index in 1..stretches.size {
    if stretches[index].from - stretches[index - 1].to <= hardware.gap { return true }
  }

  false
}

// Panels on either side of something very thin still keep their gap. This takes it from the right.
pub fn spaced(hardware: Hardware, orientation: Orientation, stretches: [Stretch]) -> List<Stretch> {
  var kept = List<Stretch>()
  for stretch in stretches {
    from = max(stretch.from, kept.last().map(it => it.to + hardware.gap) else stretch.from)
    if stretch.to - from >= hardware.across(orientation) { kept.push(Stretch { ..stretch, from }) }
  }

  kept
}

// The most panels that cramped stretches can hold, as stretches that each just hold a run. It works
// from the right, an inch at a time. A run that's twice the shortest is found as two that meet.
pub fn packed(hardware: Hardware, orientation: Orientation, stretches: [Stretch]) -> List<Stretch> {
  (across, pitch) = (hardware.across(orientation), hardware.pitch(orientation))
  left = stretches.first()?.from else return []
  width = stretches[stretches.size - 1].to - left
  var most = List.filled(width + pitch, 0), run_at = List.filled(width, 0)
  for at in reverse 0..width {
    most[at] = most[at + 1]
    for count in 1..2 * hardware.shortest_run {
      x = left + at + (count - 1) * pitch
      if not stretches.any(it => it.from <= x <= it.to - across) { break }
      total = count + most[at + count * pitch]
      if count >= hardware.shortest_run and total >= most[at] {
        (most[at], run_at[at]) = (total, count)
      }
    }
  }

  var runs = List<Stretch>(), at = 0
  while most[at] > 0 {
    length = run_at[at] * pitch
    if length > 0 {
      runs.push(Stretch { from: left + at, to: left + at + length - hardware.gap })
    }

    at += max(length, 1)
  }

  runs
}
