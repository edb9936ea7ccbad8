// Reads the zones back from a report as an author would, with no help from the code that draws
// them.
import ./field { Field }
import ./game { Game }
import ./grid { Cell }
import ./report { Request }
import ./samples { cells_of, scattered }

data ShownZone { step: Text, cells: List<Cell> }

// A map's rows come last, and each begins with its number and two spaces.
fn marks_on(map: Str, field: Field) -> Map<Cell, u8> {
  lines = map.lines()
  (top, left) = (lines.size - field.height(), "{field.height()}  ".size)
  Map.of(cells_of(field).keys(), cell => (cell, lines[top + cell.row][left + cell.x]))
}

fn zones_in(text: Str, field: Field) -> List<ShownZone> {
  paragraphs = text.split_text("\n\n").list()
  var zones = List<ShownZone>()
  for i, paragraph in paragraphs {
    heading = paragraph.strip_prefix("A step to ") else continue
    marks = marks_on(paragraphs[i + 1], field)
    cells = marks.filter_map((cell, mark) => if mark == 'o' { cell } else { none })
    zones.push(ShownZone { step: heading.cut(' ').0, cells })
  }

  zones
}

fn report_with_zones(game: Game, max_positions: Size = 20_000) -> Text {
  report.solve(game, Request { max_positions, shows_zones: true }).text
}

// Most are wider than the smallest window, so that several windows look at the same escapes.
fn draft(seed: Size) -> Field { scattered(u64(seed), 9 + seed % 12, 12, 12 + seed % 5 * 10) }

test "no step is shown twice with the same cells" {
  var shown = 0
  for seed in 0..300 {
    field = draft(seed)
    zones = zones_in(report_with_zones(Game { field }), field)
    expect Set.of(zones).size == zones.size
    shown += zones.size
  }

  expect shown > 300
}
