// Plays a won game to its end, when the fences are limited. The player always takes the first
// fence, in reading order, that needs the fewest more.
import ./budget { Budget }
import ./field { Field }
import ./game { FenceCount }
import ./grid { Cell }
import ./holdout { Holdout }
import ./mask { Mask }
import ./playout { step_toward_edge }
import ./search { Escape }
import ./window { Window }

// A hasty goat always takes a shortest route to the edge. A stubborn one takes the first step after
// which the most fences are still needed, so its game has to start with just enough.
pub type Goat = hasty | stubborn

// The best move can't be told, since it depends on what's outside the window.
pub type OutOfSight {}

// Returns fences and steps in turn, ending with the fence that pens the goat. Returns none if that
// many fences don't win in this window.
pub fn play_out<side>(
  start: Field,
  window: Window<side>,
  edit search: Holdout<side>,
  fences: FenceCount,
  goat: Goat,
  edit budget: Budget,
) -> List<Cell>? {
  claim search.exits == old search.exits

  var play = Play {
    window,
    field: start,
    open: window.open.plus(window.goat),
    is_exact: goat == :stubborn,
  }

  var left = fences, moves = List<Cell>()
  loop {
    (fence, spare) = try play.quickest_win(left, edit search, edit budget)
    play.put_down(fence)
    moves.push(fence)
    left = spare
    nearest = step_toward_edge(play.field) else return moves
    play.field.goat = match goat {
      :hasty => nearest
      :stubborn => play.stubborn_step(left, edit search, edit budget)
    }

    moves.push(play.field.goat)
  }
}

// The game so far. `open` includes the goat's cell. If it `is_exact`, holding out by a false exit
// doesn't count.
type Play<side> { window: read Window<side>, field: Field, open: Mask<side>, is_exact: Bool }

fn Play.put_down<side>(edit self, fence: Cell) {
  @field.ground.set(fence, :fenced)
  if @window.bit_of(fence) is some(bit) { @open = @open.minus(bit) }
}

// Returns the fence, and how many more it needs.
fn Play.quickest_win<side>(
  self,
  left: FenceCount,
  edit search: Holdout<side>,
  edit budget: Budget,
) -> (Cell, FenceCount)? {
  least = if @is_exact { left - 1 } else { 0 }
  for spare in least..left {
    if @first_win(@field.goat, spare, edit search, edit budget) is some(fence) {
      return (fence, spare)
    }
  }

  none
}

// Returns the first step after which all of the fences left are needed.
fn Play.stubborn_step<side>(
  self,
  left: FenceCount,
  edit search: Holdout<side>,
  edit budget: Budget,
) -> Cell {
  for step in @field.goat.neighbors().sorted_by(cell => (cell.row, cell.x)) {
    if not @field.is_open(step) { continue }
    if left == 1 or @first_win(step, left - 2, edit search, edit budget) is none { return step }
  }

  panic("the game started with just enough fences")
}

// With the goat on this cell, returns the first fence after which the spare ones are enough.
fn Play.first_win<side>(
  self,
  cell: Cell,
  spare: FenceCount,
  edit search: Holdout<side>,
  edit budget: Budget,
) -> Cell? {
  goat = @window.bit_of(cell) else panic("a goat that loses in a window stays inside it")

  // If the goat loses just by having to move, any fence will do, even one outside the window.
  unhindered = @answer(goat, @open, spare, edit search, edit budget) else {
    var others = copy @field.ground
    others.set(cell, :fenced)
    return others.find(:open)
  }

  var candidates = unhindered.zone.minus(goat)
  while candidates.first() is some(fence) {
    answer = @answer(goat, @open.minus(fence), spare, edit search, edit budget)
      else return @window.cell_at(fence)
    candidates = candidates.within(answer.zone)
  }

  none
}

fn Play.answer<side>(
  self,
  goat: Size,
  open: Mask<side>,
  left: FenceCount,
  edit search: Holdout<side>,
  edit budget: Budget,
) -> Escape<side>? {
  found = try search.answer(goat, open, left, edit budget)
  if not @is_exact or found.zone.within(@window.false_exits).is_empty() { return found }
  real = search.answer(goat, open.without(@window.false_exits), left, edit budget)
    else fail OutOfSight {}
  real
}
