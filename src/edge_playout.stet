// Picks the fences of a sample game in which the player fences only the edge after the first move.
import ./budget { Budget }
import ./edge_search { EdgeSearch }
import ./field { Field }
import ./game { FenceCount }
import ./grid { Cell }
import ./mask { Mask }
import ./playout { Round }
import ./window { Window }

// Returns none if that many fences don't win this way.
pub fn play_out<side>(
  start: Field,
  window: Window<side>,
  edit search: EdgeSearch<side>,
  fences: FenceCount,
  edit budget: Budget,
) -> List<Cell>? {
  claim search.exits == old search.exits

  var left = fences
  playout.play_out(start, window, position => {
    if left == 0 { return none }
    left -= 1
    goat = position.bit_of_goat(position.field.goat)
    fence = try first_win(goat, position.open, left, edit search, edit budget)
    Round { fence: window.cell_at(fence) }
  })
}

// Returns the nearest exit that wins, or if there's none, the nearest other fence that does.
fn first_win<side>(
  goat: Size,
  open: Mask<side>,
  left: FenceCount,
  edit search: EdgeSearch<side>,
  edit budget: Budget,
) -> Size? {
  var cells = List<Size>(), ring = Mask<side>.of(goat), unreached = open.minus(goat)
  while not ring.is_empty() {
    ring = ring.without(search.exits).neighbors().within(unreached)
    unreached = unreached.without(ring)
    ring.for_each(cell => cells.push(cell))
  }

  for fence in cells.sorted_by(cell => not search.exits.has(cell)) {
    if search.wins(goat, open.minus(fence), left, edit budget) { return fence }
  }

  none
}
