// Picks the moves of a sample game in which the fences are limited. The player always takes the
// first fence, in reading order, that needs the fewest more.
import ./budget { Budget }
import ./field { Field }
import ./game { FenceCount }
import ./grid { Cell }
import ./holdout { Holdout }
import ./mask { Mask }
import ./playout { Position, Round }
import ./search { Escape }
import ./window { Window }

// A hasty goat always takes a shortest route to the edge. A stubborn one takes the first step after
// which the most fences are still needed, so its game has to start with just enough.
pub type Goat = hasty | stubborn

// The best move can't be told, since it depends on what's outside the window.
pub type OutOfSight {}

// Returns none if that many fences don't win in this window.
pub fn play_out<side>(
  start: Field,
  window: Window<side>,
  edit search: Holdout<side>,
  fences: FenceCount,
  goat: Goat,
  edit budget: Budget,
) -> List<Cell>? {
  claim search.exits == old search.exits

  var left = fences
  playout.play_out(start, window, position => {
    play = Play { position, is_exact: goat == :stubborn }
    (fence, spare) = try play.quickest_win(left, edit search, edit budget)
    left = spare
    if goat == :hasty or spare == 0 { return Round { fence } }

    var fenced = copy position
    fenced.put_down(fence)
    step = Play { position: fenced, is_exact: true }.stubborn_step(spare, edit search, edit budget)
    Round { fence, step }
  })
}

// If it `is_exact`, holding out by a false exit doesn't count.
type Play<side> { position: read Position<side>, is_exact: Bool }

// Returns the fence, and how many more it needs.
fn Play.quickest_win<side>(
  self,
  left: FenceCount,
  edit search: Holdout<side>,
  edit budget: Budget,
) -> (Cell, FenceCount)? {
  least = if @is_exact { left - 1 } else { 0 }
  for spare in least..left {
    if @first_win(@position.field.goat, spare, edit search, edit budget) is some(fence) {
      return (fence, spare)
    }
  }

  none
}

// Returns the first step after which all of the fences left are needed.
fn Play.stubborn_step<side>(
  self,
  left: FenceCount,
  edit search: Holdout<side>,
  edit budget: Budget,
) -> Cell {
  for step in @position.field.goat.neighbors().sorted_by(cell => (cell.row, cell.x)) {
    if not @position.field.is_open(step) { continue }
    if left == 1 or @first_win(step, left - 2, edit search, edit budget) is none { return step }
  }

  panic("the game started with just enough fences")
}

// With the goat on this cell, returns the first fence after which the spare ones are enough.
fn Play.first_win<side>(
  self,
  cell: Cell,
  spare: FenceCount,
  edit search: Holdout<side>,
  edit budget: Budget,
) -> Cell? {
  goat = @position.bit_of_goat(cell)

  // If the goat loses just by having to move, any fence will do, even one outside the window.
  unhindered = @answer(goat, @position.open, spare, edit search, edit budget) else {
    var others = copy @position.field.ground
    others.set(cell, :fenced)
    return others.find(:open)
  }

  var candidates = unhindered.zone.minus(goat)
  while candidates.first() is some(fence) {
    answer = @answer(goat, @position.open.minus(fence), spare, edit search, edit budget)
      else return @position.window.cell_at(fence)
    candidates = candidates.within(answer.zone)
  }

  none
}

fn Play.answer<side>(
  self,
  goat: Size,
  open: Mask<side>,
  left: FenceCount,
  edit search: Holdout<side>,
  edit budget: Budget,
) -> Escape<side>? {
  found = try search.answer(goat, open, left, edit budget)
  if not @is_exact or found.zone.within(@position.window.false_exits).is_empty() { return found }
  real = search.answer(goat, open.without(@position.window.false_exits), left, edit budget)
    else fail OutOfSight {}
  real
}
