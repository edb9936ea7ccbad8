// Finds the goat's reply to a fence, on a field of any size.
//
// It searches a small window around the goat first, and counts the window's rim as a way out. That
// can only help the goat, so a win for the player holds on the whole field. So does an escape whose
// zone has no false exit. Any other escape is searched again in a larger window.
//
// In the largest, the search may happen on a false exit though a real one would do. So the last
// try is with that window's rim shut, which can only help the player.
import ./field { Field }
import ./grid { Cell, Patch }
import ./mask { Mask }
import ./playout
import ./search { Budget, Search }
import ./window { Window }

pub const widest_window = 31

pub type WindowSize = small | medium | large | large_and_shut

// The goat gets away by taking this step, as long as there's no fence in the zone.
pub data Answer { step: Cell, zone: Patch }

pub type Reply =
  | escapes(Answer)
  | loses
  | leaves_window(zone: Patch)  // The goat gets out of sight, so nobody knows who wins.

type View<side> { window: Window<side>, search: Search<side> }
  claim every bit: Int {
    if @window.open.holds(bit) { @window.has_cell(bit) }
  }

fn View.new<side>(field: Field) -> View<side> {
  window = Window<side>(field)
  View { search: Search(window.goat, window.open, window.exits), window }
}

fn View.open_after<side>(self, fence: Cell?) -> Mask<side> {
  if fence is some(cell) and @window.bit_of(cell) is some(bit) { return @window.open.minus(bit) }
  @window.open
}

fn View.reply<side>(edit self, fence: Cell?, edit budget: Budget) -> Reply {
  escape = @search.escape(@window.goat, @open_after(fence), edit budget) else return :loses
  zone = @window.patch_of(escape.zone)
  if not escape.zone.within(@window.false_exits).is_empty() { return :leaves_window(zone) }
  :escapes(Answer { step: @window.cell_at(escape.step), zone })
}

// This is for a goat that's known to get out of the window. If it needs the rim even with no fence,
// then there's no fence that's worth trying. Otherwise all the others still are.
fn View.reply_with_rim_shut<side>(edit self, fence: Cell?, edit budget: Budget) -> Reply {
  open = @open_after(fence).without(@window.false_exits)
  escape = @search.escape(@window.goat, open, edit budget) else return :leaves_window(
    @window.patch_of(if fence is none { Mask<side>.empty() } else { open })
  )

  :escapes(Answer { step: @window.cell_at(escape.step), zone: @window.patch_of(escape.zone) })
}

fn View.play_out<side>(edit self, edit budget: Budget) -> List<Cell>? {
  bits = try playout.play_out(edit @search, @window.goat, @window.open, edit budget)
  bits.map(bit => @window.cell_at(bit))
}

// A window is only set up when it's first used. If the whole field fits on a smaller bitboard than
// the window's, that's used in its place.
type AnyView =
  | unopened
  | side_11(View<11>)
  | side_13(View<13>)
  | side_15(View<15>)
  | side_22(View<22>)
  | side_31(View<widest_window>)

fn AnyView.new(field: Field, size: WindowSize) -> AnyView {
  side = max(field.height(), field.width.ceil_div(2))
  match size {
    :small => :side_11(View<11>(field))
    :medium if side <= 13 => :side_13(View<13>(field))
    :medium => :side_15(View<15>(field))
    :large | :large_and_shut if side <= 22 => :side_22(View<22>(field))
    :large | :large_and_shut => :side_31(View<widest_window>(field))
  }
}

pub type Solver { field: read Field, views: [AnyView; 3], pub readonly budget: Budget }

pub fn Solver.new(field: read Field, max_positions: Size) -> Solver {
  require not field.has_escaped()

  Solver {
    field,
    views: [:unopened, :unopened, :unopened],
    budget: Budget { limit: max_positions },
  }
}

// With no fence, it's the goat's move on the field as it stands.
pub fn Solver.reply_in(edit self, size: WindowSize, fence: Cell?) -> Reply {
  at = @open(size)
  match edit @views[at] {
    :unopened => panic("the window has just been opened")
    :side_11(view) => view.reply(fence, edit @budget)
    :side_13(view) => view.reply(fence, edit @budget)
    :side_15(view) => view.reply(fence, edit @budget)
    :side_22(view) => view.reply(fence, edit @budget)
    :side_31(view) if size == :large_and_shut => view.reply_with_rim_shut(fence, edit @budget)
    :side_31(view) => view.reply(fence, edit @budget)
  }
}

// Returns the window's place in `views`.
fn Solver.open(edit self, size: WindowSize) -> Size {
  at = min(Int(size), Int(WindowSize.large))
  if @views[at] is :unopened { @views[at] = AnyView(@field, size) }
  at
}

// Uses the smallest window that's enough.
pub fn Solver.reply(edit self, fence: Cell?) -> Reply {
  var reply = @reply_in(:small, fence)
  for size in WindowSize.all[1..] {
    if reply is :leaves_window(_) { reply = @reply_in(size, fence) }
  }

  reply
}

// With the player to move, returns the moves of a game that shuts the goat off from a window's
// exits. Fences outside that window may pen it sooner. Returns none if no window has a win.
pub fn Solver.play_out(edit self) -> List<Cell>? {
  @play_out_in(:small) else @play_out_in(:medium) else @play_out_in(:large)
}

fn Solver.play_out_in(edit self, size: WindowSize) -> List<Cell>? {
  at = @open(size)
  match edit @views[at] {
    :unopened => panic("the window has just been opened")
    :side_11(view) => view.play_out(edit @budget)
    :side_13(view) => view.play_out(edit @budget)
    :side_15(view) => view.play_out(edit @budget)
    :side_22(view) => view.play_out(edit @budget)
    :side_31(view) => view.play_out(edit @budget)
  }
}
