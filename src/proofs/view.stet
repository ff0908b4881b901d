// Counting the cells that were found is enough to show that they were all sent.
part of view

// Whether the piece has this field for all of its block's share of the region.
spec fn has_its_share(piece: Piece, field: Field, region: Region) -> Bool {
  every x: Int, y: Int, z: Int {
    if region.has(x, y, z) and piece.block.has(x, y, z) { piece.has(field, x, y, z) }
  }
}

spec fn cells_found(piece: Piece, field: Field, region: Region) -> Int {
  if has_its_share(piece, field, region) { region.count_in(piece.block) } else { 0 }
}

// The count reaches the region's just when every block has its share, and the shares cover it.
proof fn all_are_found(snapshot: Snapshot, field: Field, region: Region) {
  claim (snapshot.pieces.sum(piece => cells_found(piece, field, region)) == region.cell_count())
    == was_sent(snapshot, field, region)

  pieces = snapshot.pieces
  blocks = pieces.map(piece => piece.block)
  cover.shares_add_up(blocks, region)
  none_is_short(pieces, field, region)
  sent_by_owners(snapshot, field, region)
  prove (every x: Int, y: Int, z: Int {
    if region.has(x, y, z) { cover.has_cell(blocks, x, y, z) }
  }) == is_covered(snapshot, region)
}

spec fn is_covered(snapshot: Snapshot, region: Region) -> Bool {
  every x: Int, y: Int, z: Int {
    if region.has(x, y, z) {
      any piece in snapshot.pieces { piece.block.has(x, y, z) }
    }
  }
}

proof fn sent_by_owners(snapshot: Snapshot, field: Field, region: Region) {
  claim was_sent(snapshot, field, region)
    == (is_covered(snapshot, region)
      and every piece in snapshot.pieces { has_its_share(piece, field, region) })

  prove every piece in snapshot.pieces {
    if was_sent(snapshot, field, region) { has_its_share(piece, field, region) }
  } by {
    prove every x: Int, y: Int, z: Int {
      if was_sent(snapshot, field, region) and region.has(x, y, z) and piece.block.has(x, y, z) {
        piece.has(field, x, y, z)
      }
    }
  }
}

proof fn none_is_short(pieces: [Piece], field: Field, region: Region) {
  spec found = pieces.sum(piece => cells_found(piece, field, region))
  spec shares = pieces.sum(piece => region.count_in(piece.block))
  claim found <= shares
  claim (found == shares) == every piece in pieces { has_its_share(piece, field, region) }

  last = pieces.last() else return
  none_is_short(pieces[..pieces.size - 1], field, region)
  prove region.count_in(last.block) > 0
    or (region.clip(last.block) is none and region.count_in(last.block) == 0)
}
