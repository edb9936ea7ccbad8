// Plays a won game to its end, with a player who fences only the edge after the first move, and a
// goat that always takes a shortest route.
import ./budget { Budget }
import ./edge_search { EdgeSearch }
import ./field { Field }
import ./game { FenceCount }
import ./grid { Cell }
import ./mask { Mask }
import ./playout { step_toward_edge }
import ./window { Window }

// Returns fences and steps in turn, ending with the fence that pens the goat. Returns none if that
// many fences don't win this way.
pub fn play_out<side>(
  start: Field,
  window: Window<side>,
  edit search: EdgeSearch<side>,
  fences: FenceCount,
  edit budget: Budget,
) -> List<Cell>? {
  claim search.exits == old search.exits

  var field = copy start, open = window.open.plus(window.goat), moves = List<Cell>()
  for left in reverse 0..fences {
    goat = window.bit_of(field.goat) else panic("a goat that loses in a window stays inside it")
    fence = try first_win(goat, open, left, edit search, edit budget)
    open = open.minus(fence)
    field.ground.set(window.cell_at(fence), :fenced)
    moves.push(window.cell_at(fence))
    field.goat = step_toward_edge(field) else return moves
    moves.push(field.goat)
  }

  none
}

// Returns the nearest exit that wins, or if there's none, the nearest other fence that does.
fn first_win<side>(
  goat: Size,
  open: Mask<side>,
  left: FenceCount,
  edit search: EdgeSearch<side>,
  edit budget: Budget,
) -> Size? {
  var cells = List<Size>(), ring = Mask<side>.of(goat), unreached = open.minus(goat)
  while not ring.is_empty() {
    ring = ring.without(search.exits).neighbors().within(unreached)
    unreached = unreached.without(ring)
    ring.for_each(cell => cells.push(cell))
  }

  for fence in cells.sorted_by(cell => not search.exits.has(cell)) {
    if search.wins(goat, open.minus(fence), left, edit budget) { return fence }
  }

  none
}
