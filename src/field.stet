// The field and the rules of the game, written plainly. Nothing here has to be fast.

// A cell's place in the author's drawing. `x` counts characters, so it's 2 more for the next cell
// in a row, and 1 more or less for the cells that touch it in the rows above and below.
pub data Cell { row: Int, x: Int }

pub fn Cell.neighbors(self) -> [Cell; 6] {
  [
    Cell { row: @row, x: @x + 2 },
    Cell { row: @row + 1, x: @x + 1 },
    Cell { row: @row + 1, x: @x - 1 },
    Cell { row: @row, x: @x - 2 },
    Cell { row: @row - 1, x: @x - 1 },
    Cell { row: @row - 1, x: @x + 1 },
  ]
}

// Every cell has a row in 0..height and an x in 0..width. `cells` is in reading order, and includes
// the fenced cells and the goat's.
pub data Field { height: Size, width: Size, cells: Set<Cell>, fences: Set<Cell>, goat: Cell }

pub fn Field.is_open(self, cell: Cell) -> Bool { @cells.has(cell) and not @fences.has(cell) }

pub fn Field.is_edge(self, cell: Cell) -> Bool {
  cell.neighbors().any(neighbor => not @cells.has(neighbor))
}

pub fn Field.has_escaped(self) -> Bool {
  claim result == not is_inland(self, @goat)

  @is_edge(@goat)
}

pub fn Field.is_penned(self) -> Bool {
  claim result == every path: List<Cell> { not is_way_out(self, path) }

  @way_out() is none
}

// Finds some open path from the goat to the edge, by a depth-first search.
fn Field.way_out(self) -> List<Cell>? {
  claim if result is some(found) { is_way_out(self, found) }
  claim if result is none {
    every other: List<Cell> { not is_way_out(self, other) }
  }

  var path: List<Cell> = [@goat], seen = Set.of([@goat])
  while path.last() is some(here) {
    invariant seen.has(@goat) and (path.is_empty() or is_walk(self, path))
    invariant every cell in seen { path.has(cell) or is_dead_end(self, seen, cell) }

    if @is_edge(here) { return path }
    if here.neighbors().first_where(cell => @is_open(cell) and not seen.has(cell)) is some(next) {
      seen.add(next)
      path.push(next)
    } else {
      _ = path.pop()
    }
  }

  prove every other: List<Cell> { not is_way_out(self, other) } by {
    walk_stays_inside(self, seen, other)
  }

  none
}

// The claims' terms are written from the rules, and share no code with the functions above.

pub spec fn touches(a: Cell, b: Cell) -> Bool {
  (a.row == b.row and (a.x - b.x == 2 or b.x - a.x == 2))
    or ((a.row - b.row == 1 or b.row - a.row == 1) and (a.x - b.x == 1 or b.x - a.x == 1))
}

spec fn is_unfenced(field: Field, cell: Cell) -> Bool {
  field.cells.has(cell) and not field.fences.has(cell)
}

spec fn is_inland(field: Field, cell: Cell) -> Bool {
  every other: Cell {
    if touches(cell, other) { field.cells.has(other) }
  }
}

spec fn is_walk(field: Field, path: [Cell]) -> Bool {
  path.size > 0 and path[0] == field.goat and every i in 1..path.size {
    touches(path[i - 1], path[i]) and is_unfenced(field, path[i])
  }
}

spec fn is_way_out(field: Field, path: [Cell]) -> Bool {
  is_walk(field, path) and not is_inland(field, path[path.size - 1])
}

// The cell isn't on the edge, and leads nowhere outside `seen`.
spec fn is_dead_end(field: Field, seen: Set<Cell>, cell: Cell) -> Bool {
  is_inland(field, cell) and every other: Cell {
    if touches(cell, other) and is_unfenced(field, other) { seen.has(other) }
  }
}

proof fn walk_stays_inside(field: Field, seen: Set<Cell>, path: [Cell]) {
  require seen.has(field.goat), every cell in seen { is_dead_end(field, seen, cell) }
  claim if is_walk(field, path) { seen.has(path[path.size - 1]) }

  if path.size > 1 { walk_stays_inside(field, seen, path[..path.size - 1]) }
}
