// A slow, plain broker that keeps each cell by itself. It follows PROTOCOL.md and NOTES.md, and
// calls none of the real one's functions.
import ../grid { Block }
import ../model { Cell, cells_of, is_in, layout_of }
import ../patch { Layout }

// One field of one cell.
pub data Place { field: u8, cell: Cell }

pub data View { field: u8, layout: Layout }

pub fn View.places(self) -> List<Place> {
  cells_of(@layout).map(cell => Place { field: @field, cell })
}

// What each entry of a block's needs holds. Of those with the same places, the first stays.
pub fn needs_of(views: [View], block: Block) -> List<Set<Place>> {
  shares = views.map(view => Set.of(view.places().filter(place => is_in(place.cell, block))))
  var entries = List<Set<Place>>()
  for share in shares {
    is_within_another = shares.any(other => other != share and other.has_all(share))
    if not share.is_empty() and not is_within_another { entries.push_unique(share) }
  }

  entries
}

pub data Step { number: Int, blocks: List<Block> = [], values: Map<Place, List<u8>> = Map() }

fn Step.has_all(self, cells: [Cell]) -> Bool {
  cells.all(cell => @blocks.any(block => is_in(cell, block)))
}

pub data PlainBroker {
  cells: List<Cell>,
  max_open: Int,
  run: Int = 0,
  owners: Map<Text, Block> = Map(),
  open: List<Step> = [],
  newest: Int = -1,
  latest: Step? = none,
  completed_count: Int = 0,
}

pub fn PlainBroker.new(x: Int, y: Int, z: Int, max_open: Int) -> PlainBroker {
  PlainBroker { cells: cells_of(layout_of([0, x, 1, 0, y, 1, 0, z, 1])), max_open }
}

fn PlainBroker.is_taken(self, block: Block, taken: [Block]) -> Bool {
  @cells.any(cell => is_in(cell, block) and taken.any(other => is_in(cell, other)))
}

// Returns the error's code, if the worker is refused.
pub fn PlainBroker.join(edit self, name: Str, run: Int, block: Block) -> Int? {
  if run != @run and not @owners.is_empty() { return 4 }
  if @is_taken(block, @owners.values()) { return 3 }
  if run != @run {
    (@run, @newest) = (run, -1)
    @open.clear()
    @latest = none
  }

  @owners[name] = block
  none
}

// `sent` has the values of all of the frame's parts, in the order that they came.
pub fn PlainBroker.publish(edit self, name: Str, number: Int, sent: [(Place, List<u8>)]) {
  block = @owners[name]
  if number > @newest {
    if @open.size == @max_open {
      oldest_half = @max_open / 2
      @open = @open[..oldest_half] + @open[oldest_half + 1..]
    }

    @open.push(Step { number })
    @newest = number
  }

  if @open.find_where(step => step.number == number) is some(at)
      and not @is_taken(block, @open[at].blocks) {
    @open[at].blocks.push(block)
    for (place, value) in sent {
      if is_in(place.cell, block) and not @open[at].values.has(place) {
        @open[at].values[place] = value
      }
    }

    if @open[at].has_all(@cells) {
      @latest = @open[at]
      @completed_count += 1
      @open.retain(step => step.number > number)
    }
  }

  own_cells = @cells.filter(cell => is_in(cell, block))
  @open.retain(step => step.number > number or step.has_all(own_cells))
}

// Returns the latest step's number and the views' bytes, if it has all of their values.
pub fn PlainBroker.view(self, views: [View]) -> (Int, List<u8>)? {
  step = try @latest
  var bytes = List<u8>()
  for place in views.flat_map(view => view.places()) { bytes.extend(try step.values.get(place)) }
  (step.number, bytes)
}
