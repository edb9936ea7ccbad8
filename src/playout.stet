// Plays a won game to its end, to show as a sample. Each search has its own way to pick the fences,
// in unlimited_playout.stet, counted_playout.stet and edge_playout.stet.
import ./field { Field }
import ./grid { Cell }
import ./mask { Mask }
import ./window { Window }

// The game so far. The player only looks at the window, but the goat sees the whole field. `open`
// includes the goat's cell.
pub data Position<side> { window: read Window<side>, field: Field, open: Mask<side> }

pub fn Position.bit_of_goat<side>(self, goat: Cell) -> Size {
  @window.bit_of(goat) else panic("a goat that loses in a window stays inside it")
}

pub fn Position.put_down<side>(edit self, fence: Cell) {
  @field.ground.set(fence, :fenced)
  if @window.bit_of(fence) is some(bit) { @open = @open.minus(bit) }
}

// A fence, and the goat's step after it. If that's none, it takes a shortest route to the edge.
pub data Round { fence: Cell, step: Cell? = none }

// Returns fences and steps in turn, ending with the fence that pens the goat. Returns none if
// `pick` finds no fence that wins.
pub inline fn play_out<side, E>(
  start: Field,
  window: Window<side>,
  pick: fn(Position<side>) -> Round? fails E,
) -> List<Cell>? fails E {
  var position = Position { window, field: copy start, open: window.open.plus(window.goat) }
  var moves = List<Cell>()
  loop {
    round = try pick(position)
    position.put_down(round.fence)
    moves.push(round.fence)
    hasty_step = step_toward_edge(position.field) else return moves
    position.field.goat = round.step else hasty_step
    moves.push(position.field.goat)
  }
}

// Returns the first step on the goat's way to a nearest edge cell, or none if it's penned.
fn step_toward_edge(field: Field) -> Cell? {
  require not field.has_escaped()

  // The rings have the cells at each distance from the goat. They're fenced as they're reached.
  var rings = List<List<Cell>>(), ring: List<Cell> = [field.goat], unreached = copy field.ground
  unreached.set(field.goat, :fenced)
  loop {
    var next = List<Cell>()
    for cell in ring {
      for neighbor in cell.neighbors() {
        if unreached.get(neighbor) == :open {
          unreached.set(neighbor, :fenced)
          next.push(neighbor)
        }
      }
    }

    if next.is_empty() { return none }
    if first_cell(next, cell => field.is_edge(cell)) is some(exit) { return walk_back(exit, rings) }
    rings.push(next)
    ring = next
  }
}

fn walk_back(exit: Cell, rings: [List<Cell>]) -> Cell {
  var here = exit
  for ring in reverse rings {
    around = here.neighbors()
    here =
      first_cell(ring, cell => around.has(cell)) else panic("each ring touches the one before it")
  }

  here
}

// In reading order.
inline fn first_cell(cells: [Cell], is_wanted: fn(Cell) -> Bool) -> Cell? {
  cells.filter(is_wanted).min_by(cell => (cell.row, cell.x))
}
