// Puts the solver's questions to the searches on one window, and turns what they find on its
// bitboard back into cells of the field.
part proofs/view

import ./budget { Budget }
import ./chase { board_of }
import ./counted_playout { Goat }
import ./edge_playout
import ./edge_search { EdgeSearch }
import ./field { Field, is_unfenced, is_within }
import ./game { FenceCount }
import ./grid { Cell }
import ./holdout { Holdout }
import ./mask { Mask, has_rim }
import ./rules { can_be_penned }
import ./search { Escape, Search, is_zone }
import ./solver { Answer, Attempt, Reply, WindowSize, is_lost, widest_window }
import ./stall { can_stall, holds_out, room_helps, room_helps_stall }
import ./unlimited_playout
import ./window { Window, answer_is_shown, escape_is_real, holdout_is_real, stall_is_shown }

// Most runs only need one window and one search, so each is set up when it's first used.
fn on_demand<T>(edit slot: T?, set_up: fn() -> T) -> edit T {
  if slot is none { slot = set_up() }
  slot else panic("it has just been set up")
}

type Searches<side> {
  search: Search<side>? = none,
  holdout: Holdout<side>? = none,
  edge_search: EdgeSearch<side>? = none,
}

fn Searches.unlimited<side>(edit self, window: Window<side>) -> edit Search<side> {
  on_demand(edit @search, () => Search(window.goat, window.open, window.exits))
}

fn Searches.counted<side>(edit self, window: Window<side>) -> edit Holdout<side> {
  on_demand(edit @holdout, () => Holdout(window.goat, window.open, window.exits))
}

fn Searches.at_edge<side>(edit self, window: Window<side>) -> edit EdgeSearch<side> {
  on_demand(edit @edge_search, () => EdgeSearch(window.goat, window.open, window.exits))
}

// A window, and the searches on it.
pub type View<side> { pub readonly window: Window<side>, searches: Searches<side> = Searches {} }
  claim if @searches.search is some(search) { search.exits == @window.exits }
  claim if @searches.holdout is some(search) { search.exits == @window.exits }
  claim if @searches.edge_search is some(search) { search.exits == @window.exits }
  claim has_rim(@window.open, @window.exits) and mask.is_placed(@window.goat, @window.exits)
  claim every method { identical(@window, old @window) }
  claim every bit: Int {
    if @window.open.holds(bit) { @window.has_cell(bit) }
  }

pub fn View.new<side>(field: Field) -> View<side> {
  claim result.window.shows(field)
  claim if is_within(field, side) { result.window.false_exits.holds_none() }

  View { window: Window<side>(field) }
}

// Neither the open cells nor the zone include the goat's.
inline fn View.escape<side>(
  edit self,
  open: Mask<side>,
  left: FenceCount?,
  edit budget: Budget,
) -> Escape<side>? {
  claim if succeeds and result is some(escape) {
    is_escape(@window, escape, left) and open.holds_all(escape.zone)
  }

  claim if succeeds and result is none { has_no_escape(@window, open, left) }
  claim if fails { budget.is_spent() }

  goat = @window.goat
  count = left else return @searches.unlimited(@window).escape(goat, open, edit budget)
  spec board = board_of(@window.exits)
  proof room_helps_stall(board, goat, open.set().with_key(goat), open.plus(goat).set(), count)
  found = try @searches.counted(@window).answer(goat, open.plus(goat), count, edit budget)
  zone = found.zone.minus(goat)
  proof room_helps(board, found.step, found.zone.set(), zone.set().with_key(goat), count)
  Escape { step: found.step, zone }
}

pub inline fn View.reply_in<side>(
  edit self,
  attempt: Attempt,
  fence: Cell?,
  left: FenceCount?,
  edit budget: Budget,
) -> Reply {
  if attempt.is_rim_shut { return @reply_with_rim_shut(fence, left, edit budget) }
  @reply(fence, left, edit budget)
}

pub fn View.reply<side>(edit self, fence: Cell?, left: FenceCount?, edit budget: Budget) -> Reply {
  claim every field: Field {
    if succeeds and @window.shows(field) { result.is_right(field, fence, left) }
  }

  claim if fails {
    budget.is_spent()
  } else if @window.false_exits.holds_none() {
    result is not :leaves_window(_)
  }

  open = @window.open_after(fence)
  escape = @escape(open, left, edit budget) else {
    prove every field: Field {
      if @window.shows(field) { is_lost(field, fence, left) }
    } by {
      loses_on_field(@window, field, fence, open, left)
    }

    return :loses
  }

  if escape.zone.within(@window.false_exits).is_empty() { return :escapes(@answer(escape, left)) }
  :leaves_window(@window.patch_of(escape.zone))
}

// This is for a goat that's known to get out of the window. If it needs the rim even with no fence,
// then there's no fence that's worth trying. Otherwise all the others still are.
fn View.reply_with_rim_shut<side>(
  edit self,
  fence: Cell?,
  left: FenceCount?,
  edit budget: Budget,
) -> Reply {
  claim every field: Field {
    if succeeds and @window.shows(field) { result.is_right(field, fence, left) }
  }

  claim if fails { budget.is_spent() }

  open = @window.open_after(fence).without(@window.false_exits)
  escape = @escape(open, left, edit budget) else return :leaves_window(
    @window.patch_of(if fence is none { Mask<side>.empty() } else { open })
  )

  :escapes(@answer(escape, left))
}

// Only the claims read `_left`.
fn View.answer<side>(self, escape: Escape<side>, _left: FenceCount?) -> Answer {
  proved require is_real_escape(@window, escape, _left)
  claim every field: Field {
    if @window.shows(field) { result.escapes(field, _left) }
  }

  claim every cell: Cell {
    if result.zone.holds(cell) {
      any bit: Int { escape.zone.holds(bit) and @window.cell(bit) == cell }
    }
  }

  answer = Answer { step: @window.cell_at(escape.step), zone: @window.patch_of(escape.zone) }
  prove every field: Field {
    if @window.shows(field) { answer.escapes(field, _left) }
  } by {
    escapes_on_field(@window, field, escape, answer, _left)
  }

  answer
}

pub fn View.wins_at_edge<side>(
  edit self,
  fence: Cell?,
  left: FenceCount,
  edit budget: Budget,
) -> Bool {
  claim every field: Field {
    if succeeds and result and @window.shows(field) { is_lost(field, fence, left) }
  }

  claim if fails { budget.is_spent() }

  (goat, open) = (@window.goat, @window.open_after(fence))
  if not @searches.at_edge(@window).wins(goat, open.plus(goat), left, edit budget) { return false }
  spec board = board_of(@window.exits)
  proof room_helps_stall(board, goat, open.set().with_key(goat), open.plus(goat).set(), left)
  prove every field: Field {
    if @window.shows(field) { is_lost(field, fence, left) }
  } by {
    loses_on_field(@window, field, fence, open, left)
  }

  true
}

pub fn View.play_out<side>(
  edit self,
  field: Field,
  left: FenceCount?,
  goat: Goat,
  edit budget: Budget,
) -> List<Cell>? {
  fences = left else return unlimited_playout.play_out(
    field,
    @window,
    edit @searches.unlimited(@window),
    edit budget,
  )
  counted_playout.play_out(
    field,
    @window,
    edit @searches.counted(@window),
    fences,
    goat,
    edit budget,
  )
}

pub fn View.play_out_at_edge<side>(
  edit self,
  field: Field,
  fences: FenceCount,
  edit budget: Budget,
) -> List<Cell>? {
  edge_playout.play_out(field, @window, edit @searches.at_edge(@window), fences, edit budget)
}

// If the whole field fits on a smaller bitboard than the window's, that's used in its place.
pub type AnyView =
  | side_11(View<11>)
  | side_13(View<13>)
  | side_15(View<15>)
  | side_22(View<22>)
  | side_31(View<widest_window>)

pub inline fn side_of(field: Field) -> Size { max(field.height(), field.width.ceil_div(2)) }

fn AnyView.new(field: Field, size: WindowSize) -> AnyView {
  claim result.shows(field)
  claim if size == :large and is_within(field, widest_window) { result.sees_all() }

  side = side_of(field)
  match size {
    :small => :side_11(View<11>(field))
    :medium if side <= 13 => :side_13(View<13>(field))
    :medium => :side_15(View<15>(field))
    :large if side <= 22 => :side_22(View<22>(field))
    :large => :side_31(View<widest_window>(field))
  }
}

pub spec fn AnyView.shows(self, field: Field) -> Bool {
  match self {
    :side_11(view) => view.window.shows(field)
    :side_13(view) => view.window.shows(field)
    :side_15(view) => view.window.shows(field)
    :side_22(view) => view.window.shows(field)
    :side_31(view) => view.window.shows(field)
  }
}

pub spec fn AnyView.sees_all(self) -> Bool {
  match self {
    :side_22(view) => view.window.false_exits.holds_none()
    :side_31(view) => view.window.false_exits.holds_none()
    else => false
  }
}

// There's a view for each `WindowSize`. The edge search is quick enough on the widest bitboard, so
// it's built for no other, and has a view of its own.
pub data Views { by_size: [AnyView?; 3] = [none, none, none], widest: View<widest_window>? = none }

pub fn Views.of_size(edit self, size: WindowSize, field: Field) -> edit AnyView {
  on_demand(edit @by_size[Int(size)], () => AnyView(field, size))
}

pub fn Views.for_edge(edit self, field: Field) -> edit View<widest_window> {
  on_demand(edit @widest, () => View<widest_window>(field))
}
