// Finds the goat's reply to a fence, on a field of any size.
//
// It searches a small window around the goat first, and counts the window's rim as a way out. That
// can only help the goat, so a win for the player holds on the whole field. So does an escape whose
// zone has no false exit. Any other escape is searched again in a larger window.
import ./field { Field }
import ./grid { Cell, Patch }
import ./playout
import ./search { Budget, Search }
import ./window { Window }

pub const widest_window = 31

pub type WindowSize = small | medium | large

// The goat gets away by taking this step, as long as there's no fence in the zone.
pub data Answer { step: Cell, zone: Patch }

pub type Reply =
  | escapes(Answer)
  | loses
  | leaves_window(zone: Patch)  // The goat gets out of sight, so nobody knows who wins.

type View<side> { window: Window<side>, search: Search<side> }

fn View.new<side>(field: Field) -> View<side> {
  window = Window<side>(field)
  View { search: Search(window.goat, window.open, window.exits), window }
}

fn View.reply<side>(edit self, fence: Cell?, edit budget: Budget) -> Reply {
  var open = @window.open
  if fence is some(cell) and @window.bit_of(cell) is some(bit) { open = open.minus(bit) }
  escape = @search.escape(@window.goat, open, edit budget) else return :loses
  zone = @window.patch_of(escape.zone)
  if not escape.zone.within(@window.false_exits).is_empty() { return :leaves_window(zone) }
  :escapes(Answer { step: @window.cell_at(escape.step), zone })
}

fn View.play_out<side>(edit self, edit budget: Budget) -> List<Cell>? {
  bits = try playout.play_out(edit @search, @window.goat, @window.open, edit budget)
  bits.map(bit => @window.cell_at(bit))
}

// A window is only set up when it's first used. If the whole field fits on a smaller bitboard than
// the window's, that's used in its place.
type AnyView =
  | unopened
  | side_11(View<11>)
  | side_13(View<13>)
  | side_15(View<15>)
  | side_22(View<22>)
  | side_31(View<widest_window>)

fn AnyView.new(field: Field, size: WindowSize) -> AnyView {
  side = max(field.height(), field.width.ceil_div(2))
  match size {
    :small => :side_11(View<11>(field))
    :medium if side <= 13 => :side_13(View<13>(field))
    :medium => :side_15(View<15>(field))
    :large if side <= 22 => :side_22(View<22>(field))
    :large => :side_31(View<widest_window>(field))
  }
}

pub type Solver { field: read Field, views: [AnyView; 3], pub readonly budget: Budget }

pub fn Solver.new(field: read Field, max_positions: Size) -> Solver {
  require not field.has_escaped()

  Solver {
    field,
    views: [:unopened, :unopened, :unopened],
    budget: Budget { limit: max_positions },
  }
}

// With no fence, it's the goat's move on the field as it stands.
pub fn Solver.reply_in(edit self, size: WindowSize, fence: Cell?) -> Reply {
  @open(size)
  match edit @views[Int(size)] {
    :unopened => panic("the window has just been opened")
    :side_11(view) => view.reply(fence, edit @budget)
    :side_13(view) => view.reply(fence, edit @budget)
    :side_15(view) => view.reply(fence, edit @budget)
    :side_22(view) => view.reply(fence, edit @budget)
    :side_31(view) => view.reply(fence, edit @budget)
  }
}

fn Solver.open(edit self, size: WindowSize) {
  if @views[Int(size)] is :unopened { @views[Int(size)] = AnyView(@field, size) }
}

// Uses the smallest window that's enough.
pub fn Solver.reply(edit self, fence: Cell?) -> Reply {
  var reply = @reply_in(:small, fence)
  if reply is :leaves_window(_) { reply = @reply_in(:medium, fence) }
  if reply is :leaves_window(_) { reply = @reply_in(:large, fence) }
  reply
}

// With the player to move, returns the moves of a game that shuts the goat off from a window's
// exits. Fences outside that window may pen it sooner. Returns none if no window has a win.
pub fn Solver.play_out(edit self) -> List<Cell>? {
  @play_out_in(:small) else @play_out_in(:medium) else @play_out_in(:large)
}

fn Solver.play_out_in(edit self, size: WindowSize) -> List<Cell>? {
  @open(size)
  match edit @views[Int(size)] {
    :unopened => panic("the window has just been opened")
    :side_11(view) => view.play_out(edit @budget)
    :side_13(view) => view.play_out(edit @budget)
    :side_15(view) => view.play_out(edit @budget)
    :side_22(view) => view.play_out(edit @budget)
    :side_31(view) => view.play_out(edit @budget)
  }
}
