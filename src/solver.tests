import ./drawing { name }
import ./samples { lane, open_field, plenty, scattered, with_only }
import ./view { View }

// The goat starts beside the exit c1, so this is the only fence worth trying.
fn reply_in_lane(length: Size, is_open_at_end: Bool) -> Reply {
  var solver = Solver(lane(length, is_open_at_end), plenty)
  solver.reply(Cell { row: 0, x: 4 })
}

test "the far end of a lane decides the game, in whichever window it shows up" {
  length = each(1..=28)
  :escapes(answer) = reply_in_lane(length, true) else panic("the goat should escape")
  expect name(answer.step) == "c2" and answer.zone.cells().size == 2 * length + 1
  expect reply_in_lane(length, false) == :loses
}

test "the medium window sees the whole of a field that's up to 15 across, and the large one 31" {
  length = each(1..=28)
  var solver = Solver(lane(length, true), plenty)
  attempt = if length + 3 <= 15 { Attempt.medium } else { :large }
  expect solver.reply_in(attempt, Cell { row: 0, x: 4 }) is :escapes(_)
}

test "a lane that's longer than the widest window isn't judged" {
  expect reply_in_lane(40, each(true, false)) is :leaves_window(_)
}

test "a goat in the middle of a large field loses, even if it moves first" {
  var solver = Solver(open_field(60, 60), plenty)
  expect solver.reply(none) == :loses
}

test "a reply from a small window holds on the whole field" (seed: u64) {
  field = scattered(seed, 18, 15, 60)
  var solver = Solver(field, plenty), budget = Budget(plenty), whole = View<31>(field)
  match solver.reply(none) {
    :escapes(answer) => {
      var zone_alone = View<31>(with_only(field, Set.of(answer.zone.cells())))
      expect answer.zone.cells().all(cell => field.is_open(cell))
      expect zone_alone.reply(none, none, edit budget) is :escapes(_)
    }
    :loses => expect whole.reply(none, none, edit budget) == :loses
    :leaves_window(_) => panic("the field fits in the widest window")
  }
}

// Each step along the lane forces a fence, and so does the exit that the goat starts beside.
test "a lane takes a fence for each of its exits, in whichever window it fits" {
  length = each(1, 8, 10, 12, 19, 28)
  var solver = Solver(lane(length, false), plenty)
  fence = Cell { row: 0, x: 4 }
  expect solver.reply(fence, length) == :loses
  expect solver.reply(fence, length - 1) is :escapes(answer) and name(answer.step) == "c2"
}

test "on a larger field, the goat only holds out if it can do so within the widest window" {
  var long_lane = Solver(lane(40, false), plenty), wide_open = Solver(open_field(60, 60), plenty)
  expect long_lane.reply(Cell { row: 0, x: 4 }, 20) is :escapes(_)
  expect long_lane.reply(Cell { row: 0, x: 4 }, 35) is :leaves_window(_)
  expect wide_open.reply(none, 2) is :leaves_window(_)
}
