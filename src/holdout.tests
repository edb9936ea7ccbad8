import ./drawing { name, parse }
import ./field { Field }
import ./model
import ./samples { cells_in, clearing, open_field, with_goat, with_only }
import ./window { Window }

fn answer_in<side>(window: Window<side>, left: Int) -> Escape<side>? {
  var search = Holdout(window.goat, window.open, window.exits), budget = Budget(1_000_000)
  search.answer(window.goat, window.open.plus(window.goat), left, edit budget)
}

// Says whether the goat holds out, and checks its step with nothing but the zone open.
fn survives<side>(field: Field, left: Int) -> Bool {
  window = Window<side>(field)
  answer = answer_in(window, left) else return false
  (step, zone) = (window.cell_at(answer.step), cells_in(window, answer.zone))
  expect field.goat.neighbors().has(step) and zone.has(step)
  expect zone.all(cell => field.is_open(cell))
  expect not model.player_wins(with_only(with_goat(field, step), zone), left)
  true
}

test "with no fence left, any way out is enough" {
  expect survives<11>(parse(" # # # #\n# G . . .\n # # # #"), 0)
  expect not survives<11>(parse(" # # # #\n# G . . #\n # # # #"), 0)
}

// There are two ways out, and one fence can shut the one that the goat starts along.
test "the goat may need the cell that it has just left" {
  window = Window<11>(parse("# # # # # # #\n . . . G . . .\n# # # # # # #"))
  expect answer_in(window, 1) is some(answer) and answer.zone.has(window.goat)
  expect answer_in(window, 2) is none
}

test "it agrees with the model, on every size of bitboard" {
  var needed = Set<Int>()
  for seed in 0..150 {
    field = clearing(u64(seed), 7 + seed % 7)
    for left in 0..7 {
      holds = not model.goat_loses(field, left)
      expect holds == match seed % 5 {
        0 => survives<11>(field, left)
        1 => survives<13>(field, left)
        2 => survives<15>(field, left)
        3 => survives<22>(field, left)
        else => survives<31>(field, left)
      }

      if not holds {
        needed.add(left)
        break
      }
    }
  }

  expect needed.has_all(Set.of([1, 2, 3, 4, 5]))
}

test "a search that runs out of positions has no answer" {
  window = Window<11>(open_field(11, 11))
  var search = Holdout(window.goat, window.open, window.exits), budget = Budget(100)
  expect search.answer(window.goat, window.open.plus(window.goat), 7, edit budget) fails _
  expect budget.spent == 100
}
