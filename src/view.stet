// Assembles what a viewer asked for from the pieces of one step.
import ./grid { CellSize }
import ./patch { Layout, Patch }
import ./region { Region }
import ./snapshot { Snapshot }

// Returns every view, or none if a worker left out a cell of any of them.
pub fn assemble_all(snapshot: Snapshot, views: [Layout], cell_size: CellSize) -> List<Patch>? {
  if not views.all(view => has_every_cell(snapshot, view.region)) { return none }
  views.map(view => assemble(snapshot, view, cell_size))
}

// No cell is in two pieces, so it's enough to count.
fn has_every_cell(snapshot: Snapshot, region: Region) -> Bool {
  var found = 0
  for piece in snapshot.pieces {
    share = region.clip(piece.block) else continue
    if piece.patch is some(sent) and sent.layout.region.includes(share) {
      found += share.cell_count()
    }
  }

  found == region.cell_count()
}

fn assemble(snapshot: Snapshot, view: Layout, cell_size: CellSize) -> Patch {
  var assembled = Patch.zeroed(view, cell_size)
  for piece in snapshot.pieces {
    share = view.region.clip(piece.block) else continue
    assembled.copy_cells(piece.patch else panic("the view's cells were all found"), share)
  }

  assembled
}
