// Assembles what a viewer asked for from the pieces of one step.
part proofs/view

import ./cover
import ./fields { Field }
import ./parts
import ./parts { Selection }
import ./patch { Patch }
import ./piece { Piece }
import ./region { Region }
import ./snapshot { Snapshot }

// Whether the workers sent this field for each of the region's cells.
pub spec fn was_sent(snapshot: Snapshot, field: Field, region: Region) -> Bool {
  every x: Int, y: Int, z: Int {
    if region.has(x, y, z) {
      any piece in snapshot.pieces { piece.has(field, x, y, z) }
    }
  }
}

// Whether each of the patch's cells has an owner, who sent the patch's value for this field.
pub spec fn shows(patch: Patch, field: Field, snapshot: Snapshot) -> Bool {
  was_sent(snapshot, field, patch.layout.region)
    and every piece in snapshot.pieces { shows_piece(patch, field, piece) }
}

pub spec fn shows_piece(patch: Patch, field: Field, piece: Piece) -> Bool {
  every x: Int, y: Int, z: Int {
    if patch.layout.region.has(x, y, z) and piece.block.has(x, y, z) {
      piece.has(field, x, y, z) and patch.value(x, y, z) == piece.value(field, x, y, z)
    }
  }
}

// Whether the patches are these views of the snapshot, in the same order.
pub spec fn are_views(patches: [Patch], snapshot: Snapshot, views: [Selection]) -> Bool {
  patches.size == views.size and every i, patch in patches {
    patch.layout == views[i].layout
      and patch.cell_size == views[i].field.cell_size
      and shows(patch, views[i].field, snapshot)
  }
}

// Returns every view, or none if a worker left out a value of any of them.
pub fn assemble_all(snapshot: Snapshot, views: [Selection]) -> List<Patch>? {
  claim (result is not none)
    == every view in views { was_sent(snapshot, view.field, view.layout.region) }
  claim if result is some(patches) { are_views(patches, snapshot, views) }

  if not views.all(view => has_every_cell(snapshot, view.field, view.layout.region)) { return none }
  views.map(view => assemble(snapshot, view))
}

// No cell is in two pieces, so it's enough to count.
fn has_every_cell(snapshot: Snapshot, field: Field, region: Region) -> Bool {
  claim result == was_sent(snapshot, field, region)

  var found = 0
  for at, piece in snapshot.pieces {
    invariant found == snapshot.pieces[..at].sum(each => cells_found(each, field, region))

    share = region.clip(piece.block) else continue
    if parts.include(piece.parts, field, share) { found += share.cell_count() }
  }

  proof all_are_found(snapshot, field, region)
  found == region.cell_count()
}

fn assemble(snapshot: Snapshot, view: Selection) -> Patch {
  proved require was_sent(snapshot, view.field, view.layout.region)
  claim result.layout == view.layout and result.cell_size == view.field.cell_size
  claim shows(result, view.field, snapshot)

  Selection { field, layout } = view
  var assembled = Patch.zeroed(layout, field.cell_size)
  for at, piece in snapshot.pieces {
    invariant every i in 0..at { shows_piece(assembled, field, snapshot.pieces[i]) }

    spec before = assembled
    share = layout.region.clip(piece.block) else continue
    parts.copy_to(edit assembled, piece.parts, field, share)

    // Blocks don't overlap, so this leaves the earlier pieces' cells alone.
    prove every i in 0..at { shows_piece(assembled, field, snapshot.pieces[i]) } by {
      prove not piece.block.overlaps(snapshot.pieces[i].block)
      prove shows_piece(before, field, snapshot.pieces[i])
    }
  }

  assembled
}

// However two grids were divided, and whatever parts, borders, orders and spacings their workers
// used, a view of them is the same byte for byte if the owners of its cells sent the same values.
pub proof fn division_is_ignored(
  a: Snapshot,
  b: Snapshot,
  field: Field,
  view_of_a: Patch,
  view_of_b: Patch,
) {
  require shows(view_of_a, field, a), shows(view_of_b, field, b)
  require view_of_a.layout == view_of_b.layout, view_of_a.cell_size == view_of_b.cell_size
  require every one in a.pieces, other in b.pieces, x: Int, y: Int, z: Int {
    if view_of_a.layout.region.has(x, y, z)
        and one.has(field, x, y, z)
        and other.has(field, x, y, z) {
      one.value(field, x, y, z) == other.value(field, x, y, z)
    }
  }

  claim view_of_a.bytes == view_of_b.bytes

  patch.values_decide_bytes(view_of_a, view_of_b)
}
