// Decides which cane each piece is cut from.

// `pieces` are places in the list of cuts, in the order that they're cut. `left` is in millimetres.
pub data Cane { pieces: List<Size>, left: Int }

// Takes the longest first, and cuts each from the first cane that has enough left.
pub fn plan(cuts: [Int], length: Int) -> List<Cane> {
  require every cut in cuts { 0 <= cut <= length }

  var canes = List<Cane>()
  for id in List.filled_by(cuts.size, id => Size(id)).sorted_by(id => (-cuts[id], id)) {
    if canes.find_where(cane => cane.left >= cuts[id]) is some(at) {
      canes[at].pieces.push(id)
      canes[at].left -= cuts[id]
    } else {
      canes.push(Cane { pieces: [id], left: length - cuts[id] })
    }
  }

  canes
}
