// Assembles what a viewer asked for from the pieces of one step.
part proofs/view

import ./cover
import ./grid { CellSize }
import ./patch { Layout, Patch }
import ./piece { Piece }
import ./region { Region }
import ./snapshot { Snapshot }

// Whether the workers sent a value for each of the region's cells.
pub spec fn was_sent(snapshot: Snapshot, region: Region) -> Bool {
  every x: Int, y: Int, z: Int {
    if region.has(x, y, z) {
      any piece in snapshot.pieces { piece.has(x, y, z) }
    }
  }
}

// Returns every view, or none if a worker left out a cell of any of them.
pub fn assemble_all(snapshot: Snapshot, views: [Layout], cell_size: CellSize) -> List<Patch>? {
  claim (result is not none) == every view in views { was_sent(snapshot, view.region) }

  if not views.all(view => has_every_cell(snapshot, view.region)) { return none }
  views.map(view => assemble(snapshot, view, cell_size))
}

// No cell is in two pieces, so it's enough to count.
fn has_every_cell(snapshot: Snapshot, region: Region) -> Bool {
  claim result == was_sent(snapshot, region)

  var found = 0
  for at, piece in snapshot.pieces {
    invariant found == snapshot.pieces[..at].sum(each => cells_found(each, region))

    share = region.clip(piece.block) else continue
    if piece.patch is some(sent) and sent.layout.region.includes(share) {
      found += share.cell_count()
    }
  }

  proof all_are_found(snapshot, region)
  found == region.cell_count()
}

fn assemble(snapshot: Snapshot, view: Layout, cell_size: CellSize) -> Patch {
  var assembled = Patch.zeroed(view, cell_size)
  for piece in snapshot.pieces {
    share = view.region.clip(piece.block) else continue
    assembled.copy_cells(piece.patch else panic("the view's cells were all found"), share)
  }

  assembled
}
