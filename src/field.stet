// The field and the rules of the game, written plainly.
import ./grid { Cell, Grid }

// The spaces between cells are outside, too.
pub type Ground = outside | open | fenced

// No row is longer than `width`. The goat's cell is open.
pub data Field { width: Size, ground: Grid<Ground>, goat: Cell }

pub inline fn Field.height(self) -> Size { @ground.rows.size }

pub inline fn Field.has(self, cell: Cell) -> Bool { @ground.get(cell) is some(:open | :fenced) }

pub inline fn Field.is_open(self, cell: Cell) -> Bool { @ground.get(cell) == :open }

// Includes the goat's.
pub fn Field.open_count(self) -> Int {
  claim result == open_in_rows(@ground.rows)

  @ground.rows.sum(line => line.count(ground => ground == :open))
}

pub fn Field.is_edge(self, cell: Cell) -> Bool {
  claim result == not is_inland(self, cell)

  cell.neighbors().any(neighbor => not @has(neighbor))
}

pub fn Field.has_escaped(self) -> Bool {
  claim result == not is_inland(self, @goat)

  @is_edge(@goat)
}

pub fn Field.is_penned(self) -> Bool {
  claim result == every walk: Walk { not @leads_to_edge(walk) }

  @way_out() is none
}

// Finds some open path from the goat to the edge, by a depth-first search. It fences each cell that
// it has seen, on a copy of the ground.
fn Field.way_out(self) -> List<Cell>? {
  claim if result is some(found) { @leads_to_edge(Walk { cells: found }) }
  claim if result is none {
    every other: Walk { not @leads_to_edge(other) }
  }

  var path: List<Cell> = [@goat], unseen = copy @ground
  if @is_open(@goat) { unseen.set(@goat, :fenced) }
  while path.last() is some(here) {
    invariant path.is_empty() or is_walk(self, path)
    invariant every cell: Cell {
      if unseen.get(cell) == :open { is_unfenced(self, cell) and cell != @goat }
    }

    invariant every cell: Cell {
      if is_seen(self, unseen, cell) { path.has(cell) or is_dead_end(self, unseen, cell) }
    }

    if @is_edge(here) { return path }
    if here.neighbors().first_where(cell => unseen.get(cell) == :open) is some(next) {
      unseen.set(next, :fenced)
      path.push(next)
    } else {
      _ = path.pop()
    }
  }

  prove every other: Walk { not @leads_to_edge(other) } by {
    walk_stays_inside(self, unseen, other.cells)
  }

  none
}

// The claims' terms are written from the rules, and share only `Grid.get` with the code above.

pub spec fn touches(a: Cell, b: Cell) -> Bool {
  (a.row == b.row and (a.x - b.x == 2 or b.x - a.x == 2))
    or ((a.row - b.row == 1 or b.row - a.row == 1) and (a.x - b.x == 1 or b.x - a.x == 1))
}

pub spec fn is_unfenced(field: Field, cell: Cell) -> Bool { field.ground.get(cell) == :open }

pub spec fn open_in_rows(rows: [List<Ground>]) -> Int {
  rows.sum(line => line.count(ground => ground == :open))
}

// The drawing has at most this many rows, and this many cells in each.
pub spec fn is_within(field: Field, side: Int) -> Bool {
  field.ground.rows.size <= side
    and field.width <= 2 * side
    and every line in field.ground.rows { line.size <= field.width }
}

pub spec fn is_drawn(field: Field, cell: Cell) -> Bool {
  field.ground.get(cell) is some(:open | :fenced)
}

pub spec fn is_inland(field: Field, cell: Cell) -> Bool {
  every other: Cell {
    if touches(cell, other) { is_drawn(field, other) }
  }
}

spec fn is_walk(field: Field, path: [Cell]) -> Bool {
  path.size > 0 and path[0] == field.goat and every i in 1..path.size {
    touches(path[i - 1], path[i]) and is_unfenced(field, path[i])
  }
}

// Unlike a List, it can be of any length.
pub spec data Walk { cells: [Cell] }

pub spec fn Field.leads_to_edge(self, walk: Walk) -> Bool {
  is_walk(self, walk.cells) and not is_inland(self, walk.cells[walk.cells.size - 1])
}

spec fn is_seen(field: Field, unseen: Grid<Ground>, cell: Cell) -> Bool {
  cell == field.goat or (is_unfenced(field, cell) and unseen.get(cell) != :open)
}

// The cell isn't on the edge, and leads nowhere that hasn't been seen.
spec fn is_dead_end(field: Field, unseen: Grid<Ground>, cell: Cell) -> Bool {
  is_inland(field, cell) and every other: Cell {
    if touches(cell, other) { unseen.get(other) != :open }
  }
}

proof fn walk_stays_inside(field: Field, unseen: Grid<Ground>, path: [Cell]) {
  require every cell: Cell {
    if is_seen(field, unseen, cell) { is_dead_end(field, unseen, cell) }
  }

  claim if is_walk(field, path) { is_seen(field, unseen, path[path.size - 1]) }

  if path.size > 1 { walk_stays_inside(field, unseen, path[..path.size - 1]) }
}
