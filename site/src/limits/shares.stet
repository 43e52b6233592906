// Shares out a number among parts, each of which can take only certain counts. The parts are a
// roof's faces, or a face's runs.

// Each part gets one of its own counts.
pub spec fn is_sharing(parts: [List<Size>], shares: [Size]) -> Bool {
  shares.size == parts.size and (every i, share in shares { parts[i].has(share) })
}

// Every total that the parts can come to, as far as `most`.
pub fn totals_of(parts: [List<Size>], most: Size) -> List<Size> {
  claim every total in result { total <= most }
  claim every shares: List<Size> {
    if is_sharing(parts, shares) and shares.sum() <= most { result.has(shares.sum()) }
  }

  reached = reachable(parts, most)[0]
  up_to(most).filter(total => reached[total])
}

// The largest total that's no more than `most`, with as much of it as can be in the first part,
// then in the second, and so on.
pub fn share_out(parts: [List<Size>], most: Size) -> List<Size> {
  claim is_sharing(parts, result) and result.sum() <= most
  claim every shares: List<Size> {
    if is_sharing(parts, shares) and shares.sum() <= most { shares.sum() <= result.sum() }
  }

  reached = reachable(parts, most)
  total = up_to(most).filter(it => reached[0][it]).max() else panic("the least is too many")
  var shares = List<Size>(), left = total
  for index, counts in parts {
    invariant is_sharing(parts[..index], shares) and shares.sum() + left == total
    invariant left >= 0 and reached[index][left]

    share = counts.filter(count => count <= left and reached[index + 1][left - count]).max()
      else panic("the total can be reached")
    shares.push(share)
    left -= share
  }

  shares
}

// From each part on, which totals can be reached.
fn reachable(parts: [List<Size>], most: Size) -> List<List<Bool>> {
  claim result.size == parts.size + 1 and result[0].size == most + 1
  claim every shares: List<Size> {
    if is_sharing(parts, shares) and shares.sum() <= most { result[0][shares.sum()] }
  }

  claim every total, is_reached in result[parts.size] { is_reached == (total == 0) }

  var reached = List.filled(parts.size + 1, List<Bool>())
  reached[parts.size] = List.filled_by(most + 1, total => total == 0)
  for index in reverse 0..parts.size {
    invariant reached.size == parts.size + 1 and reached[index].size == most + 1
    invariant every shares: List<Size> {
      if is_sharing(parts, shares) and shares[index..].sum() <= most {
        reached[index][shares[index..].sum()]
      }
    }

    reached[index] = one_more_part(parts[index], reached[index + 1])
  }

  reached
}

fn one_more_part(counts: [Size], reached: [Bool]) -> List<Bool> {
  claim result.size == reached.size
  claim every total in 0..reached.size {
    result[total] == (any count in counts { count <= total and reached[total - count] })
  }

  List.filled_by(reached.size, total => counts.any(it => it <= total and reached[total - it]))
}

pub fn up_to(most: Size) -> List<Size> {
  claim every count in 0..=most { result.has(count) }
  claim every count in result { count <= most }

  List.filled_by(most + 1, count => count)
}
