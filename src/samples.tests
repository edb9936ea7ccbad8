// Fields and helpers that the tests of several modules share.
import random
import ./allowance { analyze_within }
import ./analysis { Analysis, Outcome }
import ./counted_playout { Goat }
import ./drawing { name }
import ./field { Field, Ground }
import ./game { FenceCount, Game }
import ./grid { Cell, Grid }
import ./mask { Mask }
import ./solver { Solver }
import ./window { Window }

// A limit on the positions that no test should reach. It's the command's default.
pub const plenty = 5_000_000

pub const paddock_drawing: Str = embed "../levels/paddock.txt"

pub fn paddock() -> Field { drawing.parse(paddock_drawing) }

// In reading order.
pub fn cells_of(field: Field) -> Set<Cell> {
  var cells = Set<Cell>()
  for row, line in field.ground.rows {
    for x, ground in line {
      if ground != :outside { cells.add(Cell { row, x }) }
    }
  }

  cells
}

pub fn fences_of(field: Field) -> Set<Cell> {
  cells_of(field).filter(cell => not field.is_open(cell))
}

// Lists the cells that the player may fence next, in reading order.
pub fn legal_fences(field: Field) -> List<Cell> {
  cells_of(field).keys().filter(cell => field.is_open(cell) and cell != field.goat)
}

pub fn cells_in<side>(window: Window<side>, cells: Mask<side>) -> Set<Cell> {
  Set.of(window.patch_of(cells).cells())
}

pub fn analysis_of(field: Field, left: FenceCount? = none, limit: Size = plenty) -> Analysis {
  var solver = Solver(field, limit)
  analyze_within(field, left, edit solver)
}

// Returns the names of its moves, once the referee has checked them.
pub fn sample_game(field: Field, left: FenceCount? = none, goat: Goat = :hasty) -> List<Text>? {
  var solver = Solver(field, plenty)
  refereed(field, left, try solver.play_out(left, goat))
}

// The moves have to be legal, keep within the allowance and pen the goat. Returns their names.
pub fn refereed(field: Field, allowance: FenceCount?, moves: [Cell]) -> List<Text> {
  var game = Game { field, allowance }
  game.replay_win(moves)
  moves.map(cell => name(cell))
}

// Has each possible fence, in reading order.
pub fn outcomes_of(analysis: Analysis) -> Map<Cell, Outcome> {
  var outcomes = Map<Cell, Outcome>()
  analysis.outcomes.for_each((cell, outcome) => {
    if outcome != :not_a_fence { outcomes[cell] = outcome }
  })

  outcomes
}

// An open field whose second row is shifted right. The goat is in the middle.
pub fn open_field(rows: Size, columns: Size) -> Field {
  lines = List.filled_by(rows, row => List.filled_by(2 * columns - 1 + row % 2, x => {
    if x % 2 == row % 2 { Ground.open } else { :outside }
  }))

  goat = Cell { row: rows / 2, x: columns / 2 * 2 + rows / 2 % 2 }
  Field { width: 2 * columns, ground: Grid { rows: lines }, goat }
}

// Puts the goat on any inland cell, and fences about the given percentages of the others.
pub fn scattered(seed: u64, side: Size, inland_percent: Int, edge_percent: Int) -> Field {
  var rng = random.new(seed), field = open_field(side, side)
  inland = cells_of(field).keys().filter(cell => not field.is_edge(cell))
  field.goat = inland[rng.below(inland.size)]
  for cell in cells_of(field).keys() {
    percent = if field.is_edge(cell) { edge_percent } else { inland_percent }
    if cell != field.goat and rng.below(100) < percent { field.ground.set(cell, :fenced) }
  }

  field
}

// The same, with the goat in the middle, as in most real levels.
pub fn centered(seed: u64, side: Size, percent: Int) -> Field {
  var field = with_goat(scattered(seed, side, percent, percent), open_field(side, side).goat)
  field.ground.set(field.goat, :open)
  field
}

// Fences the whole edge but for some openings, and about a tenth of the other cells.
pub fn walled(seed: u64, side: Size, openings: Size) -> Field {
  var rng = random.new(seed), field = scattered(seed, side, 10, 100)
  var edge = cells_of(field).keys().filter(cell => field.is_edge(cell))
  rng.shuffle(edit edge)
  for cell in edge[..openings] { field.ground.set(cell, :open) }
  field
}

pub fn open_edge_cells(field: Field) -> List<Cell> {
  cells_of(field).keys().filter(cell => field.is_open(cell) and field.is_edge(cell))
}

pub fn with_fence(field: Field, cell: Cell) -> Field {
  var fenced = copy field
  fenced.ground.set(cell, :fenced)
  fenced
}

// Leaves the cells out of the drawing, so that those around them are on the edge.
pub fn with_gaps(field: Field, cells: [Cell]) -> Field {
  var changed = copy field
  for cell in cells { changed.ground.set(cell, :outside) }
  changed
}

pub fn with_goat(field: Field, cell: Cell) -> Field { Field { ..field, goat: cell } }

// Fences everything but the goat's cell and the given ones.
pub fn with_only(field: Field, open: Set<Cell>) -> Field {
  var changed = copy field
  for cell in cells_of(field) {
    changed.ground.set(cell, if cell == field.goat or open.has(cell) { :open } else { :fenced })
  }

  changed
}

// Leaves a clump of up to 15 inland cells open around the goat, and a few of the exits beside it.
// That's small enough for the model, and gives the goat room to stall.
pub fn clearing(seed: u64, size: Size) -> Field {
  var rng = random.new(seed), field = open_field(6, 6), open: List<Cell> = [field.goat]
  while open.size <= size {
    cell = open[rng.below(open.size)].neighbors()[rng.below(6)]
    if not field.is_edge(cell) { open.push_unique(cell) }
  }

  exits = open.flat_map(cell => cell.neighbors().filter(next => field.is_edge(next)))
  for _ in 0..2 + rng.below(4) {
    if rng.choice(exits) is some(exit) { open.push_unique(exit) }
  }

  with_only(field, Set.of(open))
}

// Some clearings of 6 cells and up, for the model. Those on which the goat starts penned are left
// out, since they need no search.
pub fn unpenned_clearings(count: Size, sizes: Size) -> List<Field> {
  List
    .filled_by(count, seed => clearing(u64(seed), 6 + seed % sizes))
    .filter(field => not field.is_penned())
}

// A lane along the top edge, in which each step threatens a new exit, and so forces the next fence.
// The goat starts at the left, and gets out if the far end is open.
pub fn lane(length: Size, is_open_at_end: Bool) -> Field {
  top = "# # " + ". ".repeat(length + 1)
  middle = " # G " + ". ".repeat(length) + if is_open_at_end { "." } else { "#" }
  drawing.parse([top, middle, "# ".repeat(length + 3)].join("\n"))
}
