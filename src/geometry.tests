// A model of the yard's sightlines that shares no code with it.

// Says whether the line from `a` to `b` goes through the inside of `box`, by clipping it to each
// pair of faces. It counts in 24ths of the line, which is exact for lengths up to 4.
fn pierces(a: [Int; 3], b: [Int; 3], box: [Int; 3]) -> Bool {
  var enters = 0, exits = 24
  for axis in 0..3 {
    length = b[axis] - a[axis]
    gap = box[axis] - a[axis]
    if length == 0 {
      if gap != 0 { return false }
    } else {
      near = (24 * gap - 12) / length
      far = (24 * gap + 12) / length
      enters = max(enters, min(near, far))
      exits = min(exits, max(near, far))
    }
  }

  enters < exits
}

// Says whether two cells are in range of each other, with none of `boxes` between them.
pub fn is_in_sight(a: [Int; 3], b: [Int; 3], boxes: [[Int; 3]]) -> Bool {
  squared = (a[0] - b[0]).pow(2) + (a[1] - b[1]).pow(2) + (a[2] - b[2]).pow(2)
  1 <= squared <= 16 and not boxes.any(box => box != a and box != b and pierces(a, b, box))
}
