// Which outlines are around which cuts, by their coordinates alone.
part proofs/enclosure

import ./drawing { Cut, Drawing, Edge, Sides }
import ./face_check { face_after, face_under, has_column, leads_up_to, times_in }
import ./safety { Around, is_safe }

// Each cut names the first outline in the order that's around it, if there is one, and comes before
// that. So no outline is begun while a line inside it is uncut.
pub spec fn holes_come_first(drawing: Drawing, cuts: [Cut]) -> Bool {
  every index, cut in cuts {
    every edge in cut.edges { precedes_all_around(drawing, cuts, index, edge) }
  }
}

spec fn precedes_all_around(drawing: Drawing, cuts: [Cut], index: Int, edge: Int) -> Bool {
  cuts.get(index) is some(cut)
    and (if cut.inside is some(nearest) {
      index < nearest < cuts.size and encloses(drawing, cuts[nearest], edge)
    })
    and every position, other in cuts {
      if position != index and encloses(drawing, other, edge) {
        cut.inside is some(nearest) and nearest <= position
      }
    }
}

// A ray that goes down from the edge crosses the outline an odd number of times.
spec fn encloses(drawing: Drawing, outline: Cut, edge: Int) -> Bool {
  outline.is_closed and outline.edges.count(each => drawing.passes_under(each, edge)) % 2 == 1
}
