// What it means to win, in the terms of the spec. The claims about verdicts all come down to
// `can_be_penned`, which tries every fence and every step. None of this is compiled.
import ./field { Field, Walk, is_inland, is_unfenced, open_in_rows, touches }
import ./game { FenceCount, Turn }
import ./grid { Cell }

// The player can pen the goat, whatever it does. The field only gives the shape: `open` has the
// cells that have no fence by now. The player has `left` more fences, or any number if that's none.
pub spec fn can_be_penned(
  field: Field,
  turn: Turn,
  goat: Cell,
  open: SpecSet<Cell>,
  left: FenceCount?,
) -> Bool {
  opaque

  decreases (open.size(), Int(turn))

  if not is_inland(field, goat) { return false }
  is_shut_in(field, goat, open) or match turn {
    :player => left != 0 and any fence: Cell {
      open.has(fence)
        and fence != goat
        and can_be_penned(field, :goat, goat, open.without(fence), one_fewer(left))
    }
    :goat => every step: Cell {
      if touches(goat, step) and open.has(step) { can_be_penned(field, :player, step, open, left) }
    }
  }
}

pub spec fn one_fewer(left: FenceCount?) -> FenceCount? {
  if left is some(count) and count > 0 { count - 1 } else { left }
}

// No open path leads from the goat to the edge.
pub spec fn is_shut_in(field: Field, goat: Cell, open: SpecSet<Cell>) -> Bool {
  opaque

  every walk: Walk { not leads_out(field, goat, open, walk.cells) }
}

spec fn leads_out(field: Field, goat: Cell, open: SpecSet<Cell>, path: [Cell]) -> Bool {
  path.size > 0
    and path[0] == goat
    and not is_inland(field, path[path.size - 1])
    and every i in 1..path.size { touches(path[i - 1], path[i]) and open.has(path[i]) }
}

// Includes the goat's.
pub spec fn open_cells(field: Field) -> SpecSet<Cell> {
  opaque

  claim every cell: Cell { result.has(cell) == is_unfenced(field, cell) }
  claim result.size() <= open_in_rows(field.ground.rows)

  open_rows(field, field.ground.rows.size)
}

// The same, of the field as it stands.
pub spec fn is_winnable(field: Field, turn: Turn, left: FenceCount?) -> Bool {
  can_be_penned(field, turn, field.goat, open_cells(field), left)
}

// Neither side has won yet.
pub spec fn is_in_play(field: Field) -> Bool {
  is_unfenced(field, field.goat)
    and is_inland(field, field.goat)
    and not is_shut_in(field, field.goat, open_cells(field))
}

// The player can pen the goat, whatever it does, with this fence and then the spare ones.
pub spec fn fence_wins(field: Field, fence: Cell, spare: FenceCount?) -> Bool {
  can_be_penned(field, :goat, field.goat, open_cells(field).without(fence), spare)
}

// After the fence, the goat may take this step, and then the spare ones aren't sure to pen it.
pub spec fn step_escapes(field: Field, fence: Cell, step: Cell, spare: FenceCount?) -> Bool {
  touches(field.goat, step)
    and is_unfenced(field, step)
    and step != fence
    and not can_be_penned(field, :player, step, open_cells(field).without(fence), spare)
}

spec fn open_rows(field: Field, rows: Int) -> SpecSet<Cell> {
  require 0 <= rows <= field.ground.rows.size
  claim every cell: Cell {
    result.has(cell) == (cell.row < rows and is_unfenced(field, cell))
  }

  claim result.size() <= open_in_rows(field.ground.rows[..rows])

  if rows == 0 { return SpecSet<Cell>() }
  open_rows(field, rows - 1).union(open_in_row(field, rows - 1, field.ground.rows[rows - 1].size))
}

spec fn open_in_row(field: Field, row: Size, end: Size) -> SpecSet<Cell> {
  claim every cell: Cell {
    result.has(cell) == (cell.row == row and cell.x < end and is_unfenced(field, cell))
  }

  claim if row < field.ground.rows.size and end <= field.ground.rows[row].size {
    result.size() <= field.ground.rows[row][..end].count(ground => ground == :open)
  }

  if end == 0 { return SpecSet<Cell>() }
  (before, last) = (open_in_row(field, row, end - 1), Cell { row, x: end - 1 })
  if is_unfenced(field, last) { before.with_key(last) } else { before }
}

// These rules and `Field.is_penned` mean the same by penned.
pub proof fn shut_in_is_penned(field: Field) {
  spec open = open_cells(field)
  claim is_shut_in(field, field.goat, open) == every walk: Walk { not field.leads_to_edge(walk) }
}

// A goat that can step to a cell with a way out has one itself.
pub proof fn way_out_leads_back(
  field: Field,
  goat: Cell,
  step: Cell,
  open: SpecSet<Cell>,
  left: FenceCount?,
) {
  require touches(goat, step), open.has(step)
  claim if is_shut_in(field, goat, open) { can_be_penned(field, :player, step, open, left) }

  if not is_shut_in(field, goat, open) { return }
  prove every walk: Walk { not leads_out(field, step, open, walk.cells) } by {
    longer = Walk { cells: [goat] + walk.cells }
    prove not leads_out(field, goat, open, longer.cells)
  }

  alone = Walk { cells: [step] }
  prove not leads_out(field, step, open, alone.cells)
}

// The player always has a move, until the game is over.
pub proof fn has_a_fence(field: Field, goat: Cell, open: SpecSet<Cell>) {
  require is_inland(field, goat), not is_shut_in(field, goat, open)
  claim any fence: Cell { open.has(fence) and fence != goat }
}

pub proof fn edge_is_a_way_out(field: Field, goat: Cell, open: SpecSet<Cell>) {
  claim if is_shut_in(field, goat, open) { is_inland(field, goat) }

  alone = Walk { cells: [goat] }
  prove is_inland(field, goat) or leads_out(field, goat, open, alone.cells)
}

// None of the cells is on the edge, and no step leads out of them.
pub spec fn is_enclosure(field: Field, open: SpecSet<Cell>, inside: SpecSet<Cell>) -> Bool {
  every from: Cell {
    if inside.has(from) {
      is_inland(field, from) and every to: Cell {
        if touches(from, to) and open.has(to) { inside.has(to) }
      }
    }
  }
}

pub proof fn enclosure_shuts_in(
  field: Field,
  goat: Cell,
  open: SpecSet<Cell>,
  inside: SpecSet<Cell>,
) {
  require inside.has(goat), is_enclosure(field, open, inside)
  claim is_shut_in(field, goat, open)
}

// Whatever can be won with some fences can be won with more, and with no limit.
pub proof fn more_fences_help(
  field: Field,
  turn: Turn,
  goat: Cell,
  open: SpecSet<Cell>,
  fewer: FenceCount,
  more: FenceCount?,
) {
  require fewer <= (more else fewer)
  decreases (fewer, Int(turn))
  claim if can_be_penned(field, turn, goat, open, fewer) {
    can_be_penned(field, turn, goat, open, more)
  }

  if turn == :goat {
    prove every step: Cell {
      if can_be_penned(field, :player, step, open, fewer) {
        can_be_penned(field, :player, step, open, more)
      }
    } by {
      more_fences_help(field, :player, step, open, fewer, more)
    }
  } else if fewer > 0 {
    prove every fence: Cell {
      if can_be_penned(field, :goat, goat, open.without(fence), fewer - 1) {
        can_be_penned(field, :goat, goat, open.without(fence), one_fewer(more))
      }
    } by {
      more_fences_help(field, :goat, goat, open.without(fence), fewer - 1, one_fewer(more))
    }
  }
}

// A fence for every open cell but the goat's is as good as no limit.
pub proof fn ample_is_enough(
  field: Field,
  turn: Turn,
  goat: Cell,
  open: SpecSet<Cell>,
  left: FenceCount,
) {
  require open.has(goat), left >= open.size() - 1
  decreases (left, Int(turn))
  claim if can_be_penned(field, turn, goat, open, none) {
    can_be_penned(field, turn, goat, open, left)
  }

  if turn == :goat {
    prove every step: Cell {
      if open.has(step) and can_be_penned(field, :player, step, open, none) {
        can_be_penned(field, :player, step, open, left)
      }
    } by {
      ample_is_enough(field, :player, step, open, left)
    }
  } else {
    prove every fence: Cell {
      if open.has(fence)
          and fence != goat
          and can_be_penned(field, :goat, goat, open.without(fence), none) {
        left > 0 and can_be_penned(field, :goat, goat, open.without(fence), left - 1)
      }
    } by {
      ample_is_enough(field, :goat, goat, open.without(fence), left - 1)
    }
  }
}

// The game is lost if the fences run out while it's still in play, with either side to move.
pub proof fn none_is_too_few(field: Field) {
  require is_in_play(field)
  claim not is_winnable(field, :player, 0) and not is_winnable(field, :goat, 0)

  (goat, open) = (field.goat, open_cells(field))
  prove every walk: Walk {
    if leads_out(field, goat, open, walk.cells) { not is_winnable(field, :goat, 0) }
  } by {
    rest = Walk { cells: walk.cells[1..] }
    prove leads_out(field, walk.cells[1], open, rest.cells)
  }
}
