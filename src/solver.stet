// Finds the goat's reply to a fence, on a field of any size.
//
// It searches a small window around the goat first, and counts the window's rim as a way out. That
// can only help the goat, so a win for the player holds on the whole field. So does an escape whose
// zone has no false exit.
//
// The search may happen on a false exit though a real one would do. So the next attempt is with the
// rim shut, which can only help the player. Only then does it go on to a larger window, where the
// same question can take far longer.
//
// `left` is how many fences the player has after the one in question, or none if there's no limit.
// With a limit, an escape only has to hold out until they're gone.
import ./budget { Budget }
import ./counted_playout { Goat }
import ./field { Field, is_unfenced, is_within, touches }
import ./game { FenceCount }
import ./grid { Cell, Patch }
import ./rules { can_be_penned, is_winnable, more_fences_help, open_cells, way_out_leads_back }
import ./view { Views, side_of }

pub const widest_window = 31

pub type WindowSize = small | medium | large

// They're made in this order, until one settles the question.
pub table Attempt | size: WindowSize | is_rim_shut: Bool {
  small           | :small           | false
  small_and_shut  | :small           | true
  medium          | :medium          | false
  medium_and_shut | :medium          | true
  large           | :large           | false
  large_and_shut  | :large           | true
}

// The goat gets away by taking this step, as long as there's no fence in the zone.
pub data Answer { step: Cell, zone: Patch }

pub type Reply =
  | escapes(Answer)
  | loses
  | leaves_window(zone: Patch)  // The goat gets out of sight, so nobody knows who wins.

// The step is into the zone, which is open now. As long as it stays open, the goat gets away. To
// hold out against a limited number of fences, it may also need the cell that it steps from.
pub spec fn Answer.escapes(self, field: Field, left: FenceCount?) -> Bool {
  touches(field.goat, @step)
    and @zone.holds(@step)
    and (every cell: Cell {
      if @zone.holds(cell) { is_unfenced(field, cell) and cell != field.goat }
    })
    and every open: SpecSet<Cell> {
      if (every cell: Cell { not @zone.holds(cell) or open.has(cell) })
          and (left is none or open.has(field.goat)) {
        not can_be_penned(field, :player, @step, open, left)
      }
    }
}

// After this fence, and any others, the goat can be penned wherever it steps.
pub spec fn is_lost(field: Field, fence: Cell?, left: FenceCount?) -> Bool {
  every open: SpecSet<Cell> {
    if every cell: Cell {
      not open.has(cell) or (is_unfenced(field, cell) and cell != fence)
    } {
      can_be_penned(field, :goat, field.goat, open, left)
    }
  }
}

pub spec fn Reply.is_right(self, field: Field, fence: Cell?, left: FenceCount?) -> Bool {
  match self {
    :escapes(answer) =>
      answer.escapes(field, left) and not (fence is some(cell) and answer.zone.holds(cell))
    :loses => is_lost(field, fence, left)
    :leaves_window(_) => true
  }
}

pub type Solver {
  pub readonly field: read Field,
  views: Views = Views {},
  pub readonly budget: Budget,
}
  claim every slot in @views.by_size {
    if slot is some(view) { view.shows(@field) }
  }
  claim if @views.widest is some(view) { view.window.shows(@field) }
  claim if is_within(@field, widest_window) and @views.by_size[2] is some(view) { view.sees_all() }
  claim every method { identical(@field, old @field) }

pub fn Solver.new(field: read Field, max_positions: Size) -> Solver {
  require not field.has_escaped()
  claim identical(result.field, field)

  Solver { field, budget: Budget(max_positions) }
}

// With no fence, it's the goat's move on the field as it stands.
pub fn Solver.reply_in(
  edit self,
  attempt: Attempt,
  fence: Cell?,
  left: FenceCount? = none,
) -> Reply {
  claim if succeeds { result.is_right(@field, fence, left) }
  claim if fails { @budget.is_spent() }
  claim if succeeds and attempt == :large and is_within(@field, widest_window) {
    result is not :leaves_window(_)
  }

  match edit @views.of_size(attempt.size, @field) {
    :side_11(view) => view.reply_in(attempt, fence, left, edit @budget)
    :side_13(view) => view.reply_in(attempt, fence, left, edit @budget)
    :side_15(view) => view.reply_in(attempt, fence, left, edit @budget)
    :side_22(view) => view.reply_in(attempt, fence, left, edit @budget)
    :side_31(view) => view.reply_in(attempt, fence, left, edit @budget)
  }
}

// The smallest window that takes in the whole field, or else the largest.
fn Solver.fitting_size(self) -> WindowSize {
  side = side_of(@field)
  if side <= 11 { :small } else if side <= 15 { :medium } else { :large }
}

// A goat that holds out needs paths to the real edge, which a window on part of a field seldom has.
pub fn Solver.is_worth_trying(self, attempt: Attempt, left: FenceCount?) -> Bool {
  claim if left is none or attempt.size == :large { result }

  left is none or Int(attempt.size) >= Int(@fitting_size())
}

// Uses the smallest window that's enough.
pub fn Solver.reply(edit self, fence: Cell?, left: FenceCount? = none) -> Reply {
  claim if succeeds { result.is_right(@field, fence, left) }
  claim if fails { @budget.is_spent() }
  claim if succeeds and is_within(@field, widest_window) { result is not :leaves_window(_) }

  var reply = Reply.leaves_window(Patch(@field.goat))
  for tried, attempt in Attempt.all {
    invariant if tried > Int(Attempt.large) and is_within(@field, widest_window) {
      reply is not :leaves_window(_)
    }

    if reply is :leaves_window(_) and @is_worth_trying(attempt, left) {
      reply = @reply_in(attempt, fence, left)
    }
  }

  reply
}

// Says whether the player wins after this fence by fencing only the edge, with a fence left for
// each of its open cells. With no fence, it's the goat's move on the field as it stands.
pub fn Solver.wins_at_edge(edit self, fence: Cell?, left: FenceCount) -> Bool {
  claim if succeeds and result { is_lost(@field, fence, left) }
  claim if fails { @budget.is_spent() }

  @views.for_edge(@field).wins_at_edge(fence, left, edit @budget)
}

// With the player to move, returns the moves of a game that pens the goat with the fences left.
// Returns none if no window has such a win.
pub fn Solver.play_out(edit self, left: FenceCount? = none, goat: Goat = :hasty) -> List<Cell>? {
  if left is not none { return @play_out_in(@fitting_size(), left, goat) }
  if @field.is_penned() { return [] }
  for size in WindowSize.all {
    if @play_out_in(size, none, goat) is some(moves) { return moves }
  }

  none
}

fn Solver.play_out_in(edit self, size: WindowSize, left: FenceCount?, goat: Goat) -> List<Cell>? {
  match edit @views.of_size(size, @field) {
    :side_11(view) => view.play_out(@field, left, goat, edit @budget)
    :side_13(view) => view.play_out(@field, left, goat, edit @budget)
    :side_15(view) => view.play_out(@field, left, goat, edit @budget)
    :side_22(view) => view.play_out(@field, left, goat, edit @budget)
    :side_31(view) => view.play_out(@field, left, goat, edit @budget)
  }
}

// The same, fencing only the edge after the first move.
pub fn Solver.play_out_at_edge(edit self, fences: FenceCount) -> List<Cell>? {
  @views.for_edge(@field).play_out_at_edge(@field, fences, edit @budget)
}

// An escape from any number of fences also holds out against a limited number.
pub proof fn escape_holds_out(field: Field, answer: Answer, left: FenceCount) {
  require answer.escapes(field, none)
  claim answer.escapes(field, left)

  prove every open: SpecSet<Cell> {
    if can_be_penned(field, :player, answer.step, open, left) {
      can_be_penned(field, :player, answer.step, open, none)
    }
  } by {
    more_fences_help(field, :player, answer.step, open, left, none)
  }
}

pub proof fn answer_saves_the_goat(field: Field, answer: Answer, left: FenceCount?) {
  require answer.escapes(field, left), is_unfenced(field, field.goat)
  claim not is_winnable(field, :goat, left)

  way_out_leads_back(field, field.goat, answer.step, open_cells(field), left)
}
