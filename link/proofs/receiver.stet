part of receiver

proof fn references_are_copied(pieces: [packed.Piece], held: SpanSet) {
  decreases pieces.size

  claim if origins.copy_only(pieces.flat_map(piece => piece.origins()), held) {
    every piece in pieces {
      if piece is :reference(source) { held.has_all(source) }
    }
  }

  if pieces.last() is some(last) {
    earlier = pieces[..pieces.size - 1].flat_map(piece => piece.origins())
    all = pieces.flat_map(piece => piece.origins())
    references_are_copied(pieces[..pieces.size - 1], held)
    if last is :reference(source) {
      prove every position in source.start..source.end {
        if origins.copy_only(all, held) { held.has(position) }
      } by {
        prove all[earlier.size + position - source.start] == :copied(position)
      }
    }
  }
}
