// Draws the maps in a report. The claims say what the symbol on each open cell tells an author.
import ./analysis { Analysis, Outcome }
import ./drawing { draw, symbol_at }
import ./field { Field, is_unfenced }
import ./grid { Cell }
import ./rules { fence_wins, step_escapes }
import ./solver { Answer }

pub fn bare_map(field: Field) -> Text { draw(field, _ => '.') }

pub fn winning_map(field: Field, found: Analysis) -> Text {
  proved require found.is_right(field)
  claim every fence: Cell {
    if is_legal(field, fence) {
      match symbol_at(result, field, fence) {
        some('*') => fence_wins(field, fence, found.spare)
        some('.') => not fence_wins(field, fence, found.spare)
        some('?') => found.outcome(fence) == :undecided
        else => false
      }
    }
  }

  draw(field, cell => mark_of(found.outcome(cell)))
}

table mark_of(outcome: Outcome) -> u8 {
  :wins        => '*'
  :answered(_) => '.'
  :undecided   => '?'
  :not_a_fence => '#'
}

// Each open cell shows the number of the step that answers a fence there.
pub fn answer_map(field: Field, found: Analysis) -> Text {
  proved require found.is_right(field)
  claim every fence: Cell {
    if is_legal(field, fence) {
      symbol_at(result, field, fence) is some(symbol)
        and if found.outcome(fence) is :answered(index) {
          '1' <= symbol <= '6'
            and step_escapes(field, fence, field.goat.neighbors()[symbol - '1'], found.spare)
            and found.answers[index].step == field.goat.neighbors()[symbol - '1']
        } else {
          symbol == '?'
        }
    }
  }

  neighbors = field.goat.neighbors()
  directions = found.answers.map(answer => {
    neighbors.find(answer.step) else panic("the goat only steps to a neighbor")
  })

  draw(field, cell => if found.outcome(cell) is :answered(index) {
    u8('1' + directions[index])
  } else {
    '?'
  })
}

pub fn zone_map(field: Field, answer: Answer) -> Text {
  claim every cell: Cell {
    if is_legal(field, cell) {
      (symbol_at(result, field, cell) == 'o') == answer.zone.holds(cell)
    }
  }

  draw(field, cell => if answer.zone.has(cell) { 'o' } else { '.' })
}

spec fn is_legal(field: Field, fence: Cell) -> Bool {
  is_unfenced(field, fence) and fence != field.goat
}
