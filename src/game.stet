// Referees a game, one move at a time.
import ./field { Field, is_unfenced, touches }
import ./grid { Cell }

pub type Turn = player | goat

pub table IllegalMove | message: Str {
  game_over           | "the game is over by then"
  not_open            | "that cell isn't open"
  goat_is_there       | "the goat is on that cell"
  too_far             | "the goat can only step to a neighbor"
}

pub type FenceCount = Int where it >= 0

// The allowance is for the whole game, and is none if there's no limit. `placed` leaves out the
// fences that were drawn.
pub data Game {
  field: Field,
  turn: Turn = :player,
  allowance: FenceCount? = none,
  placed: FenceCount = 0,
} where placed <= (allowance else placed)

pub fn Game.fences_left(self) -> FenceCount? {
  claim if @allowance is some(total) { result == total - @placed } else { result is none }

  (try @allowance) - @placed
}

pub type Ending = escaped | penned | out_of_fences

// Returns none while the game goes on. The last fence may pen the goat, so that's looked at first.
pub fn Game.ending(self) -> Ending? {
  claim (result == :escaped) == @field.has_escaped()
  claim (result == :penned) == (not @field.has_escaped() and @field.is_penned())
  claim (result is none)
    == (not @field.has_escaped() and not @field.is_penned() and @fences_left() != 0)

  if @field.has_escaped() { return :escaped }
  if @field.is_penned() { return :penned }
  if @fences_left() == 0 { :out_of_fences } else { none }
}

// Fences the cell if it's the player's turn, and otherwise moves the goat there.
pub fn Game.play(edit self, cell: Cell) {
  spec before = old @field
  claim succeeds
    == (not before.has_escaped()
      and not before.is_penned()
      and old @allowance != old @placed
      and is_unfenced(before, cell)
      and cell != before.goat
      and (old @turn == :player or touches(before.goat, cell)))
  claim if fails { identical(self, old self) }
  claim if succeeds { @turn != old @turn and @field.width == before.width }
  claim @allowance == old @allowance
  claim if succeeds { @placed == old @placed + Int(old @turn == :player) }
  claim if succeeds and old @turn == :goat {
    @field.goat == cell and identical(@field.ground, before.ground)
  }

  claim if succeeds and old @turn == :player {
    @field.goat == before.goat and every other: Cell {
      @field.ground.get(other) == if other == cell { :fenced } else { before.ground.get(other) }
    }
  }

  if @ending() is not none { fail IllegalMove.game_over }
  if not @field.is_open(cell) { fail IllegalMove.not_open }
  if cell == @field.goat { fail IllegalMove.goat_is_there }
  match @turn {
    :player => {
      @field.ground.set(cell, :fenced)
      @placed += 1
      @turn = :goat
    }
    :goat => {
      if not @field.goat.neighbors().has(cell) { fail IllegalMove.too_far }
      @field.goat = cell
      @turn = :player
    }
  }
}

// Replays the solver's game by the rules. Its last move has to pen the goat.
pub fn Game.replay_win(edit self, moves: [Cell]) {
  claim @field.is_penned()

  for move in moves {
    @play(move) catch e { panic("the solver made an illegal move: {e.name}") }
  }

  if not @field.is_penned() { panic("the solver's game ends with a way out still open") }
}
