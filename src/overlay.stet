// Lays outlines over each other, to find what's on each side of their edges.
import ./geometry { Edge, Outline }

// A part of an edge with the same outlines beside it all the way. `start` and `end` are shares of
// the edge's length. `left` and `right` are the outlines that cover each side, in rising order.
pub data Piece { start: F64, end: F64, left: List<Size>, right: List<Size> }

// A position along an edge, where 0 is its start and 1 is its end. It's exact, so that outlines
// that meet the edge at the same spot leave no sliver between them.
data Share { numerator: Int, denominator: Int } where denominator > 0

fn Share.is_before(self, other: Share) -> Bool {
  i128(@numerator) * other.denominator < i128(other.numerator) * @denominator
}

// Dividing two floats would round three times, which can swap two shares that are almost equal.
fn Share.to_float(self) -> F64 {
  steps = 1 << 52
  F64(Int(i128(@numerator) * steps / @denominator)) / F64(steps)
}

// Picture two lines, a hair to the left and a hair to the right of the edge's own. A cut is where
// one of them, or both, goes into or out of an outline.
data Cut { at: Share, outline: Size, is_on_left: Bool, is_on_right: Bool }

fn cuts_along(edge: Edge, outlines: [Outline]) -> List<Cut> {
  var cuts = List<Cut>()
  for index, outline in outlines {
    if not outline.bounds.overlaps(edge.bounds()) { continue }
    for group in outline.groups {
      if edge.line_misses(group.bounds) { continue }
      for other in group.items {
        from = edge.side_of(other.from)
        to = edge.side_of(other.to)
        is_on_left = (from > 0) != (to > 0)
        is_on_right = (from < 0) != (to < 0)
        if not is_on_left and not is_on_right { continue }

        at = Share {
          numerator: other.side_of(edge.from) * (to - from).sign(),
          denominator: (to - from).abs(),
        }

        cuts.push(Cut { at, outline: index, is_on_left, is_on_right })
      }
    }
  }

  cuts.sort_with((a, b) => a.at.is_before(b.at))
  cuts
}

// Splits the edge wherever an outline meets it.
pub fn pieces(edge: Edge, outlines: [Outline]) -> List<Piece> {
  whole = Share { numerator: 1, denominator: 1 }
  var found = List<Piece>(), start = Share { numerator: 0, denominator: 1 }

  // The two lines come from far away, where they're outside every outline.
  var left = List<Size>(), right = List<Size>()
  for cut in cuts_along(edge, outlines) {
    if not cut.at.is_before(whole) { break }
    if start.is_before(cut.at) {
      found.push(Piece { start: start.to_float(), end: cut.at.to_float(), left, right })
      start = cut.at
    }

    if cut.is_on_left { toggle(edit left, cut.outline) }
    if cut.is_on_right { toggle(edit right, cut.outline) }
  }

  found.push(Piece { start: start.to_float(), end: 1.0, left, right })
  found
}

fn toggle(edit rising: List<Size>, outline: Size) {
  at = rising.partition_point(other => other < outline)
  if rising.get(at) == outline { _ = rising.remove(at) } else { rising.insert(at, outline) }
}
