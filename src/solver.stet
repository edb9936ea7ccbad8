// Finds the goat's reply to a fence, on a field of any size.
//
// It searches a small window around the goat first, and counts the window's rim as a way out. That
// can only help the goat, so a win for the player holds on the whole field. So does an escape whose
// zone has no false exit. Any other escape is searched again in a larger window.
import ./field { Field }
import ./grid { Cell, Patch }
import ./playout
import ./search { Budget, Search }
import ./window { Window }

pub const widest_window = 31

pub type WindowSize = small | medium | large

// The goat gets away by taking this step, as long as there's no fence in the zone.
pub data Answer { step: Cell, zone: Patch }

pub type Reply =
  | escapes(Answer)
  | loses
  | leaves_window(zone: Patch)  // The goat gets out of sight, so nobody knows who wins.

type View<side> { window: Window<side>, search: Search<side> }

fn View.new<side>(field: Field) -> View<side> {
  window = Window<side>(field)
  View { search: Search(window.goat, window.open, window.exits), window }
}

fn View.reply<side>(edit self, fence: Cell?, edit budget: Budget) -> Reply {
  var open = @window.open
  if fence is some(cell) and @window.bit_of(cell) is some(bit) { open = open.minus(bit) }
  escape = @search.escape(@window.goat, open, edit budget) else return :loses
  zone = @window.patch_of(escape.zone)
  if not escape.zone.within(@window.false_exits).is_empty() { return :leaves_window(zone) }
  :escapes(Answer { step: @window.cell_at(escape.step), zone })
}

fn View.play_out<side>(edit self, edit budget: Budget) -> List<Cell>? {
  bits = try playout.play_out(edit @search, @window.goat, @window.open, edit budget)
  bits.map(bit => @window.cell_at(bit))
}

pub type Solver {
  small: View<11>,
  medium: View<15>,
  large: View<widest_window>,
  pub readonly budget: Budget,
}

pub fn Solver.new(field: Field, max_positions: Size) -> Solver {
  require not field.has_escaped()

  Solver {
    small: View<11>(field),
    medium: View<15>(field),
    large: View<widest_window>(field),
    budget: Budget { limit: max_positions },
  }
}

// With no fence, it's the goat's move on the field as it stands.
pub fn Solver.reply_in(edit self, size: WindowSize, fence: Cell?) -> Reply {
  match size {
    :small => @small.reply(fence, edit @budget)
    :medium => @medium.reply(fence, edit @budget)
    :large => @large.reply(fence, edit @budget)
  }
}

// Uses the smallest window that's enough.
pub fn Solver.reply(edit self, fence: Cell?) -> Reply {
  var reply = @reply_in(:small, fence)
  if reply is :leaves_window(_) { reply = @reply_in(:medium, fence) }
  if reply is :leaves_window(_) { reply = @reply_in(:large, fence) }
  reply
}

// With the player to move, returns the moves of a game that shuts the goat off from a window's
// exits. Fences outside that window may pen it sooner. Returns none if no window has a win.
pub fn Solver.play_out(edit self) -> List<Cell>? {
  @small.play_out(edit @budget)
    else @medium.play_out(edit @budget)
    else @large.play_out(edit @budget)
}
