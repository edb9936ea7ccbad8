// Finds the goat's reply to a fence, on a field of any size.
//
// It searches a small window around the goat first, and counts the window's rim as a way out. That
// can only help the goat, so a win for the player holds on the whole field. So does an escape whose
// zone has no false exit.
//
// The search may happen on a false exit though a real one would do. So the next attempt is with the
// rim shut, which can only help the player. Only then does it go on to a larger window, where the
// same question can take far longer.
//
// `left` is how many fences the player has after the one in question, or none if there's no limit.
// With a limit, an escape only has to hold out until they're gone.
part proofs/solver

import ./budget { Budget }
import ./chase { board_of }
import ./counted_playout { Goat }
import ./edge_playout
import ./edge_search { EdgeSearch }
import ./field { Field, is_unfenced, is_within, touches }
import ./game { FenceCount }
import ./grid { Cell, Patch }
import ./holdout { Holdout }
import ./mask { Mask, has_rim }
import ./rules { can_be_penned, is_winnable, more_fences_help, open_cells, way_out_leads_back }
import ./search { Escape, Search, is_zone }
import ./stall { can_stall, holds_out, room_helps, room_helps_stall }
import ./unlimited_playout
import ./window {
  Window, answer_is_shown, escape_is_real, holdout_is_real, stall_is_shown, step_is_on_field,
}

pub const widest_window = 31

pub type WindowSize = small | medium | large

// They're made in this order, until one settles the question.
pub table Attempt | size: WindowSize | is_rim_shut: Bool {
  small           | :small           | false
  small_and_shut  | :small           | true
  medium          | :medium          | false
  medium_and_shut | :medium          | true
  large           | :large           | false
  large_and_shut  | :large           | true
}

// The goat gets away by taking this step, as long as there's no fence in the zone.
pub data Answer { step: Cell, zone: Patch }

pub type Reply =
  | escapes(Answer)
  | loses
  | leaves_window(zone: Patch)  // The goat gets out of sight, so nobody knows who wins.

// The step is into the zone, which is open now. As long as it stays open, the goat gets away. To
// hold out against a limited number of fences, it may also need the cell that it steps from.
pub spec fn Answer.escapes(self, field: Field, left: FenceCount?) -> Bool {
  touches(field.goat, @step)
    and @zone.holds(@step)
    and (every cell: Cell {
      if @zone.holds(cell) { is_unfenced(field, cell) and cell != field.goat }
    })
    and every open: SpecSet<Cell> {
      if (every cell: Cell { not @zone.holds(cell) or open.has(cell) })
          and (left is none or open.has(field.goat)) {
        not can_be_penned(field, :player, @step, open, left)
      }
    }
}

// After this fence, and any others, the goat can be penned wherever it steps.
pub spec fn is_lost(field: Field, fence: Cell?, left: FenceCount?) -> Bool {
  every open: SpecSet<Cell> {
    if every cell: Cell {
      not open.has(cell) or (is_unfenced(field, cell) and cell != fence)
    } {
      can_be_penned(field, :goat, field.goat, open, left)
    }
  }
}

pub spec fn Reply.is_right(self, field: Field, fence: Cell?, left: FenceCount?) -> Bool {
  match self {
    :escapes(answer) =>
      answer.escapes(field, left) and not (fence is some(cell) and answer.zone.holds(cell))
    :loses => is_lost(field, fence, left)
    :leaves_window(_) => true
  }
}

// Most runs only need one window and one search, so each is set up when it's first used.
fn on_demand<T>(edit slot: T?, set_up: fn() -> T) -> edit T {
  if slot is none { slot = set_up() }
  slot else panic("it has just been set up")
}

type Searches<side> {
  search: Search<side>? = none,
  holdout: Holdout<side>? = none,
  edge_search: EdgeSearch<side>? = none,
}

fn Searches.unlimited<side>(edit self, window: Window<side>) -> edit Search<side> {
  on_demand(edit @search, () => Search(window.goat, window.open, window.exits))
}

fn Searches.counted<side>(edit self, window: Window<side>) -> edit Holdout<side> {
  on_demand(edit @holdout, () => Holdout(window.goat, window.open, window.exits))
}

fn Searches.at_edge<side>(edit self, window: Window<side>) -> edit EdgeSearch<side> {
  on_demand(edit @edge_search, () => EdgeSearch(window.goat, window.open, window.exits))
}

// A window, and the searches on it.
type View<side> { window: Window<side>, searches: Searches<side> = Searches {} }
  claim if @searches.search is some(search) { search.exits == @window.exits }
  claim if @searches.holdout is some(search) { search.exits == @window.exits }
  claim if @searches.edge_search is some(search) { search.exits == @window.exits }
  claim has_rim(@window.open, @window.exits) and mask.is_placed(@window.goat, @window.exits)
  claim every method { identical(@window, old @window) }
  claim every bit: Int {
    if @window.open.holds(bit) { @window.has_cell(bit) }
  }

fn View.new<side>(field: Field) -> View<side> {
  claim result.window.shows(field)
  claim if is_within(field, side) { result.window.false_exits.holds_none() }

  View { window: Window<side>(field) }
}

// Neither the open cells nor the zone include the goat's.
inline fn View.escape<side>(
  edit self,
  open: Mask<side>,
  left: FenceCount?,
  edit budget: Budget,
) -> Escape<side>? {
  claim if succeeds and result is some(escape) {
    is_escape(@window, escape, left) and open.holds_all(escape.zone)
  }

  claim if succeeds and result is none { has_no_escape(@window, open, left) }
  claim if fails { budget.is_spent() }

  goat = @window.goat
  count = left else return @searches.unlimited(@window).escape(goat, open, edit budget)
  spec board = board_of(@window.exits)
  proof room_helps_stall(board, goat, open.set().with_key(goat), open.plus(goat).set(), count)
  found = try @searches.counted(@window).answer(goat, open.plus(goat), count, edit budget)
  zone = found.zone.minus(goat)
  proof room_helps(board, found.step, found.zone.set(), zone.set().with_key(goat), count)
  Escape { step: found.step, zone }
}

inline fn View.reply_in<side>(
  edit self,
  attempt: Attempt,
  fence: Cell?,
  left: FenceCount?,
  edit budget: Budget,
) -> Reply {
  if attempt.is_rim_shut { return @reply_with_rim_shut(fence, left, edit budget) }
  @reply(fence, left, edit budget)
}

fn View.reply<side>(edit self, fence: Cell?, left: FenceCount?, edit budget: Budget) -> Reply {
  claim every field: Field {
    if succeeds and @window.shows(field) { result.is_right(field, fence, left) }
  }

  claim if fails {
    budget.is_spent()
  } else if @window.false_exits.holds_none() {
    result is not :leaves_window(_)
  }

  open = @window.open_after(fence)
  escape = @escape(open, left, edit budget) else {
    prove every field: Field {
      if @window.shows(field) { is_lost(field, fence, left) }
    } by {
      loses_on_field(@window, field, fence, open, left)
    }

    return :loses
  }

  if escape.zone.within(@window.false_exits).is_empty() { return :escapes(@answer(escape, left)) }
  :leaves_window(@window.patch_of(escape.zone))
}

// This is for a goat that's known to get out of the window. If it needs the rim even with no fence,
// then there's no fence that's worth trying. Otherwise all the others still are.
fn View.reply_with_rim_shut<side>(
  edit self,
  fence: Cell?,
  left: FenceCount?,
  edit budget: Budget,
) -> Reply {
  claim every field: Field {
    if succeeds and @window.shows(field) { result.is_right(field, fence, left) }
  }

  claim if fails { budget.is_spent() }

  open = @window.open_after(fence).without(@window.false_exits)
  escape = @escape(open, left, edit budget) else return :leaves_window(
    @window.patch_of(if fence is none { Mask<side>.empty() } else { open })
  )

  :escapes(@answer(escape, left))
}

// Only the claims read `_left`.
fn View.answer<side>(self, escape: Escape<side>, _left: FenceCount?) -> Answer {
  proved require is_real_escape(@window, escape, _left)
  claim every field: Field {
    if @window.shows(field) { result.escapes(field, _left) }
  }

  claim every cell: Cell {
    if result.zone.holds(cell) {
      any bit: Int { escape.zone.holds(bit) and @window.cell(bit) == cell }
    }
  }

  answer = Answer { step: @window.cell_at(escape.step), zone: @window.patch_of(escape.zone) }
  prove every field: Field {
    if @window.shows(field) { answer.escapes(field, _left) }
  } by {
    escapes_on_field(@window, field, escape, answer, _left)
  }

  answer
}

fn View.wins_at_edge<side>(edit self, fence: Cell?, left: FenceCount, edit budget: Budget) -> Bool {
  claim every field: Field {
    if succeeds and result and @window.shows(field) { is_lost(field, fence, left) }
  }

  claim if fails { budget.is_spent() }

  (goat, open) = (@window.goat, @window.open_after(fence))
  if not @searches.at_edge(@window).wins(goat, open.plus(goat), left, edit budget) { return false }
  spec board = board_of(@window.exits)
  proof room_helps_stall(board, goat, open.set().with_key(goat), open.plus(goat).set(), left)
  prove every field: Field {
    if @window.shows(field) { is_lost(field, fence, left) }
  } by {
    loses_on_field(@window, field, fence, open, left)
  }

  true
}

fn View.play_out<side>(
  edit self,
  field: Field,
  left: FenceCount?,
  goat: Goat,
  edit budget: Budget,
) -> List<Cell>? {
  fences = left else return unlimited_playout.play_out(
    field,
    @window,
    edit @searches.unlimited(@window),
    edit budget,
  )
  counted_playout.play_out(
    field,
    @window,
    edit @searches.counted(@window),
    fences,
    goat,
    edit budget,
  )
}

fn View.play_out_at_edge<side>(
  edit self,
  field: Field,
  fences: FenceCount,
  edit budget: Budget,
) -> List<Cell>? {
  edge_playout.play_out(field, @window, edit @searches.at_edge(@window), fences, edit budget)
}

// If the whole field fits on a smaller bitboard than the window's, that's used in its place.
type AnyView =
  | side_11(View<11>)
  | side_13(View<13>)
  | side_15(View<15>)
  | side_22(View<22>)
  | side_31(View<widest_window>)

inline fn side_of(field: Field) -> Size { max(field.height(), field.width.ceil_div(2)) }

fn AnyView.new(field: Field, size: WindowSize) -> AnyView {
  claim result.shows(field)
  claim if size == :large and is_within(field, widest_window) { result.sees_all() }

  side = side_of(field)
  match size {
    :small => :side_11(View<11>(field))
    :medium if side <= 13 => :side_13(View<13>(field))
    :medium => :side_15(View<15>(field))
    :large if side <= 22 => :side_22(View<22>(field))
    :large => :side_31(View<widest_window>(field))
  }
}

spec fn AnyView.shows(self, field: Field) -> Bool {
  match self {
    :side_11(view) => view.window.shows(field)
    :side_13(view) => view.window.shows(field)
    :side_15(view) => view.window.shows(field)
    :side_22(view) => view.window.shows(field)
    :side_31(view) => view.window.shows(field)
  }
}

spec fn AnyView.sees_all(self) -> Bool {
  match self {
    :side_22(view) => view.window.false_exits.holds_none()
    :side_31(view) => view.window.false_exits.holds_none()
    else => false
  }
}

// There's a view for each `WindowSize`. The edge search is quick enough on the widest bitboard, so
// it's built for no other, and has a view of its own.
type Views { by_size: [AnyView?; 3] = [none, none, none], widest: View<widest_window>? = none }

fn Views.of_size(edit self, size: WindowSize, field: Field) -> edit AnyView {
  on_demand(edit @by_size[Int(size)], () => AnyView(field, size))
}

fn Views.for_edge(edit self, field: Field) -> edit View<widest_window> {
  on_demand(edit @widest, () => View<widest_window>(field))
}

pub type Solver {
  pub readonly field: read Field,
  views: Views = Views {},
  pub readonly budget: Budget,
}
  claim every slot in @views.by_size {
    if slot is some(view) { view.shows(@field) }
  }
  claim if @views.widest is some(view) { view.window.shows(@field) }
  claim if is_within(@field, widest_window) and @views.by_size[2] is some(view) { view.sees_all() }
  claim every method { identical(@field, old @field) }

pub fn Solver.new(field: read Field, max_positions: Size) -> Solver {
  require not field.has_escaped()
  claim identical(result.field, field)

  Solver { field, budget: Budget(max_positions) }
}

// With no fence, it's the goat's move on the field as it stands.
pub fn Solver.reply_in(
  edit self,
  attempt: Attempt,
  fence: Cell?,
  left: FenceCount? = none,
) -> Reply {
  claim if succeeds { result.is_right(@field, fence, left) }
  claim if fails { @budget.is_spent() }
  claim if succeeds and attempt == :large and is_within(@field, widest_window) {
    result is not :leaves_window(_)
  }

  match edit @views.of_size(attempt.size, @field) {
    :side_11(view) => view.reply_in(attempt, fence, left, edit @budget)
    :side_13(view) => view.reply_in(attempt, fence, left, edit @budget)
    :side_15(view) => view.reply_in(attempt, fence, left, edit @budget)
    :side_22(view) => view.reply_in(attempt, fence, left, edit @budget)
    :side_31(view) => view.reply_in(attempt, fence, left, edit @budget)
  }
}

// The smallest window that takes in the whole field, or else the largest.
fn Solver.fitting_size(self) -> WindowSize {
  side = side_of(@field)
  if side <= 11 { :small } else if side <= 15 { :medium } else { :large }
}

// A goat that holds out needs paths to the real edge, which a window on part of a field seldom has.
pub fn Solver.is_worth_trying(self, attempt: Attempt, left: FenceCount?) -> Bool {
  claim if left is none or attempt.size == :large { result }

  left is none or Int(attempt.size) >= Int(@fitting_size())
}

// Uses the smallest window that's enough.
pub fn Solver.reply(edit self, fence: Cell?, left: FenceCount? = none) -> Reply {
  claim if succeeds { result.is_right(@field, fence, left) }
  claim if fails { @budget.is_spent() }
  claim if succeeds and is_within(@field, widest_window) { result is not :leaves_window(_) }

  var reply = Reply.leaves_window(Patch(@field.goat))
  for tried, attempt in Attempt.all {
    invariant if tried > Int(Attempt.large) and is_within(@field, widest_window) {
      reply is not :leaves_window(_)
    }

    if reply is :leaves_window(_) and @is_worth_trying(attempt, left) {
      reply = @reply_in(attempt, fence, left)
    }
  }

  reply
}

// Says whether the player wins after this fence by fencing only the edge, with a fence left for
// each of its open cells. With no fence, it's the goat's move on the field as it stands.
pub fn Solver.wins_at_edge(edit self, fence: Cell?, left: FenceCount) -> Bool {
  claim if succeeds and result { is_lost(@field, fence, left) }
  claim if fails { @budget.is_spent() }

  @views.for_edge(@field).wins_at_edge(fence, left, edit @budget)
}

// With the player to move, returns the moves of a game that pens the goat with the fences left.
// Returns none if no window has such a win.
pub fn Solver.play_out(edit self, left: FenceCount? = none, goat: Goat = :hasty) -> List<Cell>? {
  if left is not none { return @play_out_in(@fitting_size(), left, goat) }
  if @field.is_penned() { return [] }
  for size in WindowSize.all {
    if @play_out_in(size, none, goat) is some(moves) { return moves }
  }

  none
}

fn Solver.play_out_in(edit self, size: WindowSize, left: FenceCount?, goat: Goat) -> List<Cell>? {
  match edit @views.of_size(size, @field) {
    :side_11(view) => view.play_out(@field, left, goat, edit @budget)
    :side_13(view) => view.play_out(@field, left, goat, edit @budget)
    :side_15(view) => view.play_out(@field, left, goat, edit @budget)
    :side_22(view) => view.play_out(@field, left, goat, edit @budget)
    :side_31(view) => view.play_out(@field, left, goat, edit @budget)
  }
}

// The same, fencing only the edge after the first move.
pub fn Solver.play_out_at_edge(edit self, fences: FenceCount) -> List<Cell>? {
  @views.for_edge(@field).play_out_at_edge(@field, fences, edit @budget)
}

// An escape from any number of fences also holds out against a limited number.
pub proof fn escape_holds_out(field: Field, answer: Answer, left: FenceCount) {
  require answer.escapes(field, none)
  claim answer.escapes(field, left)

  prove every open: SpecSet<Cell> {
    if can_be_penned(field, :player, answer.step, open, left) {
      can_be_penned(field, :player, answer.step, open, none)
    }
  } by {
    more_fences_help(field, :player, answer.step, open, left, none)
  }
}

pub proof fn answer_saves_the_goat(field: Field, answer: Answer, left: FenceCount?) {
  require answer.escapes(field, left), is_unfenced(field, field.goat)
  claim not is_winnable(field, :goat, left)

  way_out_leads_back(field, field.goat, answer.step, open_cells(field), left)
}
