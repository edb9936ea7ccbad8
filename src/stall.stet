// The game with a limited number of fences, on a bitboard, in the terms that holdout.stet's claims
// use. None of this is compiled.
//
// As in chase.stet, the player may pass, which doesn't change who wins. But here the cells stay
// open behind the goat, since it may need to come back.
import ./chase { Board, Cells }
import ./game { FenceCount }

// With the player to move, the goat still has a way out once the fences are gone.
pub spec fn holds_out(board: Board, goat: Int, open: Cells, left: FenceCount) -> Bool {
  opaque

  decreases (left, 0)

  if board.exits.has(goat) { return true }
  if left == 0 { return has_way_out(board, goat, open) }
  every fence: Int {
    fence == goat or can_stall(board, goat, open.without(fence), left - 1)
  }
}

// With the goat to move, it has a step that holds out.
pub spec fn can_stall(board: Board, goat: Int, open: Cells, left: FenceCount) -> Bool {
  opaque

  decreases (left, 1)

  any step: Int {
    board.touches(goat, step) and open.has(step) and holds_out(board, step, open, left)
  }
}

pub spec fn has_way_out(board: Board, goat: Int, open: Cells) -> Bool {
  opaque

  every region: Cells { not (region.has(goat) and is_sealed(board, region, open)) }
}

// The region has no exit, and no step leads out of it.
pub spec fn is_sealed(board: Board, region: Cells, open: Cells) -> Bool {
  every from: Int {
    if region.has(from) {
      not board.exits.has(from) and every to: Int {
        if board.touches(from, to) and open.has(to) { region.has(to) }
      }
    }
  }
}

// More open cells never hurt the goat here either.
pub proof fn room_helps(board: Board, goat: Int, less: Cells, more: Cells, left: FenceCount) {
  require more.has_all(less)
  decreases (left, 0)
  claim if holds_out(board, goat, less, left) { holds_out(board, goat, more, left) }

  if left == 0 { return }
  prove every fence: Int {
    if can_stall(board, goat, less.without(fence), left - 1) {
      can_stall(board, goat, more.without(fence), left - 1)
    }
  } by {
    room_helps_stall(board, goat, less.without(fence), more.without(fence), left - 1)
  }
}

pub proof fn room_helps_stall(board: Board, goat: Int, less: Cells, more: Cells, left: FenceCount) {
  require more.has_all(less)
  decreases (left, 1)
  claim if can_stall(board, goat, less, left) { can_stall(board, goat, more, left) }

  prove every step: Int {
    if holds_out(board, step, less, left) { holds_out(board, step, more, left) }
  } by {
    room_helps(board, step, less, more, left)
  }
}

// A goat that's sealed in loses, however many fences are left.
pub proof fn sealed_in(board: Board, goat: Int, region: Cells, open: Cells, left: FenceCount) {
  require region.has(goat), is_sealed(board, region, open)
  decreases left
  claim not holds_out(board, goat, open, left)

  if left == 0 { return }
  fence = if goat == 0 { 1 } else { 0 }
  prove every step: Int {
    if region.has(step) { not holds_out(board, step, open.without(fence), left - 1) }
  } by {
    sealed_in(board, step, region, open.without(fence), left - 1)
  }
}
