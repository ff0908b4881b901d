// Counting the cells that were found is enough to show that they were all sent.
part of view

// Whether the piece has values for all of its block's share of the region.
spec fn has_its_share(piece: Piece, region: Region) -> Bool {
  region.clip(piece.block) is not some(share)
    or (piece.patch is some(sent) and sent.layout.region.includes(share))
}

spec fn cells_found(piece: Piece, region: Region) -> Int {
  if has_its_share(piece, region) { region.count_in(piece.block) } else { 0 }
}

proof fn share_is_sent(piece: Piece, region: Region) {
  claim has_its_share(piece, region) == every x: Int, y: Int, z: Int {
    if region.has(x, y, z) and piece.block.has(x, y, z) { piece.has(x, y, z) }
  }

  if region.clip(piece.block) is some(share) {
    prove share.has(share.x.first, share.y.first, share.z.first)
  }
}

// The count reaches the region's just when every block has its share, and the shares cover it.
proof fn all_are_found(snapshot: Snapshot, region: Region) {
  claim (snapshot.pieces.sum(piece => cells_found(piece, region)) == region.cell_count())
    == was_sent(snapshot, region)

  pieces = snapshot.pieces
  blocks = pieces.map(piece => piece.block)
  cover.shares_add_up(blocks, region)
  none_is_short(pieces, region)
  sent_by_owners(snapshot, region)
  prove (every x: Int, y: Int, z: Int {
    if region.has(x, y, z) { cover.has_cell(blocks, x, y, z) }
  }) == is_covered(snapshot, region)
}

spec fn is_covered(snapshot: Snapshot, region: Region) -> Bool {
  every x: Int, y: Int, z: Int {
    if region.has(x, y, z) {
      any piece in snapshot.pieces { piece.block.has(x, y, z) }
    }
  }
}

proof fn sent_by_owners(snapshot: Snapshot, region: Region) {
  claim was_sent(snapshot, region)
    == (is_covered(snapshot, region)
      and every piece in snapshot.pieces { has_its_share(piece, region) })

  prove every piece in snapshot.pieces, x: Int, y: Int, z: Int {
    if piece.has(x, y, z) { piece.block.has(x, y, z) }
  }

  prove every piece in snapshot.pieces {
    if was_sent(snapshot, region) { has_its_share(piece, region) }
  } by {
    prove every x: Int, y: Int, z: Int {
      if was_sent(snapshot, region) and region.has(x, y, z) and piece.block.has(x, y, z) {
        piece.has(x, y, z)
      }
    }

    share_is_sent(piece, region)
  }

  prove every piece in snapshot.pieces, x: Int, y: Int, z: Int {
    if has_its_share(piece, region) and region.has(x, y, z) and piece.block.has(x, y, z) {
      piece.has(x, y, z)
    }
  }
}

proof fn none_is_short(pieces: [Piece], region: Region) {
  spec found = pieces.sum(piece => cells_found(piece, region))
  spec shares = pieces.sum(piece => region.count_in(piece.block))
  claim found <= shares
  claim (found == shares) == every piece in pieces { has_its_share(piece, region) }

  last = pieces.last() else return
  none_is_short(pieces[..pieces.size - 1], region)
  prove region.count_in(last.block) > 0
    or (region.clip(last.block) is none and region.count_in(last.block) == 0)
}
