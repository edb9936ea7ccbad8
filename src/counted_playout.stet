// Plays a won game to its end, when the fences are limited. The player always takes the first
// fence, in reading order, that needs the fewest more.
import ./budget { Budget }
import ./field { Field }
import ./game { FenceCount }
import ./grid { Cell }
import ./holdout { Holdout }
import ./mask { Mask }
import ./playout { step_toward_edge }
import ./window { Window }

// Returns fences and steps in turn, ending with the fence that pens the goat. Returns none if that
// many fences don't win in this window.
pub fn play_out<side>(
  start: Field,
  window: Window<side>,
  edit search: Holdout<side>,
  fences: FenceCount,
  edit budget: Budget,
) -> List<Cell>? {
  var play = Play { window, field: start, open: window.open.plus(window.goat) }
  var left = fences, moves = List<Cell>()
  loop {
    (fence, spare) = try play.quickest_win(left, edit search, edit budget)
    play.put_down(fence)
    moves.push(fence)
    left = spare
    play.field.goat = step_toward_edge(play.field) else return moves
    moves.push(play.field.goat)
  }
}

// The game so far. `open` includes the goat's cell.
type Play<side> { window: read Window<side>, field: Field, open: Mask<side> }

fn Play.put_down<side>(edit self, fence: Cell) {
  @field.ground.set(fence, :fenced)
  if @window.bit_of(fence) is some(bit) { @open = @open.minus(bit) }
}

// Returns the fence, and how many more it needs.
fn Play.quickest_win<side>(
  self,
  left: FenceCount,
  edit search: Holdout<side>,
  edit budget: Budget,
) -> (Cell, FenceCount)? {
  for spare in 0..left {
    if @first_win(@field.goat, spare, edit search, edit budget) is some(fence) {
      return (fence, spare)
    }
  }

  none
}

// With the goat on this cell, returns the first fence after which the spare ones are enough.
fn Play.first_win<side>(
  self,
  cell: Cell,
  spare: FenceCount,
  edit search: Holdout<side>,
  edit budget: Budget,
) -> Cell? {
  goat = @window.bit_of(cell) else panic("a goat that loses in a window stays inside it")

  // If the goat loses just by having to move, any fence will do, even one outside the window.
  unhindered = search.answer(goat, @open, spare, edit budget) else {
    var others = copy @field.ground
    others.set(cell, :fenced)
    return others.find(:open)
  }

  var candidates = unhindered.zone.minus(goat)
  while candidates.first() is some(fence) {
    answer =
      search.answer(goat, @open.minus(fence), spare, edit budget) else return @window.cell_at(fence)
    candidates = candidates.within(answer.zone)
  }

  none
}
