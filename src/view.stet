// Assembles what a viewer asked for from the pieces of one step.
part proofs/view

import ./cover
import ./grid { CellSize }
import ./patch { Layout, Patch }
import ./piece { Piece }
import ./region { Region }
import ./snapshot { Snapshot }

// Whether the workers sent a value for each of the region's cells.
pub spec fn was_sent(snapshot: Snapshot, region: Region) -> Bool {
  every x: Int, y: Int, z: Int {
    if region.has(x, y, z) {
      any piece in snapshot.pieces { piece.has(x, y, z) }
    }
  }
}

// Whether each of the patch's cells has an owner, who sent the value that the patch has for it.
pub spec fn shows(patch: Patch, snapshot: Snapshot) -> Bool {
  was_sent(snapshot, patch.layout.region)
    and every piece in snapshot.pieces { shows_piece(patch, piece) }
}

pub spec fn shows_piece(patch: Patch, piece: Piece) -> Bool {
  every x: Int, y: Int, z: Int {
    if patch.layout.region.has(x, y, z) and piece.block.has(x, y, z) {
      piece.has(x, y, z) and patch.value(x, y, z) == piece.value(x, y, z)
    }
  }
}

// Whether the patches are these views of the snapshot, in the same order.
pub spec fn are_views(
  patches: [Patch],
  snapshot: Snapshot,
  views: [Layout],
  cell_size: CellSize,
) -> Bool {
  patches.size == views.size and every i, patch in patches {
    patch.layout == views[i] and patch.cell_size == cell_size and shows(patch, snapshot)
  }
}

// Returns every view, or none if a worker left out a cell of any of them.
pub fn assemble_all(snapshot: Snapshot, views: [Layout], cell_size: CellSize) -> List<Patch>? {
  claim (result is not none) == every view in views { was_sent(snapshot, view.region) }
  claim if result is some(patches) { are_views(patches, snapshot, views, cell_size) }

  if not views.all(view => has_every_cell(snapshot, view.region)) { return none }
  views.map(view => assemble(snapshot, view, cell_size))
}

// No cell is in two pieces, so it's enough to count.
fn has_every_cell(snapshot: Snapshot, region: Region) -> Bool {
  claim result == was_sent(snapshot, region)

  var found = 0
  for at, piece in snapshot.pieces {
    invariant found == snapshot.pieces[..at].sum(each => cells_found(each, region))

    share = region.clip(piece.block) else continue
    if piece.patch is some(sent) and sent.layout.region.includes(share) {
      found += share.cell_count()
    }
  }

  proof all_are_found(snapshot, region)
  found == region.cell_count()
}

fn assemble(snapshot: Snapshot, view: Layout, cell_size: CellSize) -> Patch {
  proved require was_sent(snapshot, view.region)
  claim result.layout == view and result.cell_size == cell_size and shows(result, snapshot)

  var assembled = Patch.zeroed(view, cell_size)
  for at, piece in snapshot.pieces {
    invariant every i in 0..at { shows_piece(assembled, snapshot.pieces[i]) }

    spec before = assembled
    share = view.region.clip(piece.block) else continue
    assembled.copy_cells(piece.patch else panic("the view's cells were all found"), share)
    prove every i in 0..at { shows_piece(assembled, snapshot.pieces[i]) } by {
      prove not piece.block.overlaps(snapshot.pieces[i].block)
      prove shows_piece(before, snapshot.pieces[i])
    }
  }

  assembled
}

// However two grids were divided, and whatever borders, orders and spacings their workers used, a
// view of them is the same byte for byte if the owners of its cells sent the same values.
pub proof fn division_is_ignored(a: Snapshot, b: Snapshot, view_of_a: Patch, view_of_b: Patch) {
  require shows(view_of_a, a), shows(view_of_b, b)
  require view_of_a.layout == view_of_b.layout, view_of_a.cell_size == view_of_b.cell_size
  require every one in a.pieces, other in b.pieces, x: Int, y: Int, z: Int {
    if view_of_a.layout.region.has(x, y, z) and one.has(x, y, z) and other.has(x, y, z) {
      one.value(x, y, z) == other.value(x, y, z)
    }
  }

  claim view_of_a.bytes == view_of_b.bytes

  patch.values_decide_bytes(view_of_a, view_of_b)
}
