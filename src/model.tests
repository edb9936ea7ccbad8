// The game as the spec words it, with no zones, floods or other shortcuts. It tries every fence and
// every step, so it's only for fields with a dozen or so open cells, or for a few fences.
import ./field { Field }
import ./game { Turn }
import ./grid { Cell }
import ./samples { cells_of, fences_of, open_edge_cells }

// The cells are numbered, and a set of fences has a bit for each.
type Model {
  touching: List<List<Int>>,
  is_edge: List<Bool>,
  allowance: Int?,
  wins: Map<(Int, u64), Bool>,
}

// With the player to move, says whether the goat can be penned whatever it does.
pub fn player_wins(field: Field, allowance: Int? = none) -> Bool {
  var model = model_of(field, allowance)
  not model.is_edge[0] and model.player_wins(0, 0)
}

// The same, with the goat to move.
pub fn goat_loses(field: Field, allowance: Int? = none) -> Bool {
  var model = model_of(field, allowance)
  not model.is_edge[0] and model.goat_loses(0, 0)
}

// Returns none if no number of fences is enough.
pub fn fewest_fences(field: Field, turn: Turn) -> Int? {
  for count in 0..cells_of(field).count(cell => field.is_open(cell)) {
    wins = if turn == :player { player_wins(field, count) } else { goat_loses(field, count) }
    if wins { return count }
  }

  none
}

// With the goat to move, says whether it can be penned by fencing only edge cells. A set of fences
// has a bit for each of those, so this is for fields with a dozen or so of them open.
pub fn goat_loses_at_edge(field: Field) -> Bool {
  var model = EdgeModel { field, exits: open_edge_cells(field), wins: Map() }
  model.goat_loses(field.goat, 0)
}

type EdgeModel { field: read Field, exits: List<Cell>, wins: Map<(Cell, u64), Bool> }

fn EdgeModel.goat_loses(edit self, goat: Cell, fences: u64) -> Bool {
  for step in goat.neighbors() {
    if @exits.find(step) is some(exit) and not has(fences, exit) { return false }
  }

  steps = goat.neighbors().filter(step => @field.is_open(step) and not @exits.has(step))
  steps.all(step => @player_wins(step, fences))
}

// The nearest exit is tried first, only to save time.
fn EdgeModel.player_wins(edit self, goat: Cell, fences: u64) -> Bool {
  if @wins.get((goat, fences)) is some(known) { return known }
  open = List
    .filled_by(@exits.size, exit => exit)
    .filter(exit => not has(fences, exit))
    .sorted_by(exit => 3 * (@exits[exit].row - goat.row).pow(2) + (@exits[exit].x - goat.x).pow(2))
  wins = open.is_empty() or open.any(exit => @goat_loses(goat, fences | bit(exit)))
  @wins[(goat, fences)] = wins
  wins
}

// The goat's cell is number 0.
fn model_of(field: Field, allowance: Int?) -> Model {
  cells = [field.goat]
    + cells_of(field).difference(fences_of(field)).keys().filter(cell => cell != field.goat)
  numbers = List.filled_by(cells.size, i => i)
  Model {
    touching: cells.map(cell => numbers.filter(i => touch(cell, cells[i]))),
    is_edge: cells.map(cell => cells_of(field).count(other => touch(cell, other)) < 6),
    allowance,
    wins: Map(),
  }
}

fn touch(a: Cell, b: Cell) -> Bool {
  ((a.row - b.row).abs(), (a.x - b.x).abs()) is (0, 2) | (1, 1)
}

fn Model.player_wins(edit self, goat: Int, fences: u64) -> Bool {
  if @wins.get((goat, fences)) is some(known) { return known }
  var wins = not @reaches_edge(goat, fences)
  for fence in 0..@is_edge.size {
    if wins or fences.count_ones() == @allowance { break }
    if fence != goat and not has(fences, fence) { wins = @goat_loses(goat, fences | bit(fence)) }
  }

  @wins[(goat, fences)] = wins
  wins
}

fn Model.goat_loses(edit self, goat: Int, fences: u64) -> Bool {
  steps = @touching[goat].filter(step => not has(fences, step))
  not steps.any(step => @is_edge[step]) and steps.all(step => @player_wins(step, fences))
}

fn Model.reaches_edge(self, goat: Int, fences: u64) -> Bool {
  var to_visit: List<Int> = [goat], closed = fences | bit(goat)
  while to_visit.pop() is some(cell) {
    if @is_edge[cell] { return true }
    for next in @touching[cell] {
      if not has(closed, next) { to_visit.push(next) }
      closed |= bit(next)
    }
  }

  false
}

fn bit(cell: Int) -> u64 { u64(1) << cell }

fn has(cells: u64, cell: Int) -> Bool { cells & bit(cell) != 0 }
