// Reads the zones back from a report as an author would, with no help from the code that draws
// them.
import ./drawing
import ./field { Field }
import ./game { Game }
import ./grid { Cell }
import ./printed { first_marks, marks_on }
import ./report
import ./samples { scattered }
import ./solution { Request }

data ShownZone { step: Text, cells: List<Cell> }

fn zones_in(text: Str, field: Field) -> List<ShownZone> {
  paragraphs = text.split_text("\n\n").list()
  var zones = List<ShownZone>()
  for i, paragraph in paragraphs {
    heading = paragraph.strip_prefix("A step to ") else continue
    marks = marks_on(paragraphs[i + 1], field)
    cells = marks.filter_map((cell, mark) => if mark == 'o' { cell } else { none })
    zones.push(ShownZone { step: heading.cut(' ').0, cells })
  }

  zones
}

fn report_with_zones(game: Game, max_positions: Size = 20_000) -> Text {
  report.solve(game, Request { max_positions, shows_zones: true }).text
}

// Most are wider than the smallest window, so that several windows look at the same escapes.
fn draft(seed: Size) -> Field { scattered(u64(seed), 9 + seed % 12, 12, 12 + seed % 5 * 10) }

test "no step is shown twice with the same cells" {
  var shown = 0
  for seed in 0..300 {
    field = draft(seed)
    zones = zones_in(report_with_zones(Game { field }), field)
    expect Set.of(zones).size == zones.size
    shown += zones.size
  }

  expect shown > 300
}

// The legend has a line such as "  5: step to b2 (13 fences)" for each number on the map.
fn step_numbered(text: Str, number: u8) -> Str {
  (_, some(rest)) = text.cut_text("\n  {Char(number)}: step to ") else panic("it isn't listed")
  rest.cut(' ').0
}

test "each answered fence is outside a zone that's shown, for the step with its number" {
  var verdicts = Map<Text, Int>(), most_zones = 0
  for seed in 0..300 {
    field = draft(seed)
    text = report_with_zones(Game { field }, if seed % 4 == 0 { seed / 8 } else { 20_000 })
    zones = zones_in(text, field)
    for fence, mark in first_marks(text, field) {
      if mark is '#' | 'G' | '*' | '?' { continue }

      // The map of winning fences has a . for an answered fence, and no number.
      expect zones.any(zone => {
        not zone.cells.has(fence) and (mark == '.' or zone.step == step_numbered(text, mark))
      })
    }

    if not zones.is_empty() { verdicts.increment(text.cut(':').0) }
    most_zones = max(most_zones, zones.size)
  }

  expect verdicts.size == 3 and verdicts.all((_, count) => count >= 10) and most_zones >= 8
}

test "with the goat to move, a zone is shown just if it gets away, and is for that step" {
  var escapes = 0
  for seed in 0..100 {
    field = draft(seed)
    text = report_with_zones(Game { field, turn: :goat })
    step = text.lines()[0].strip_prefix("unwinnable: the goat gets away by stepping to ")
    zones = zones_in(text, field)
    expect zones.size == Int(step is not none)
    for zone in zones {
      expect step == zone.step and zone.cells.any(cell => drawing.name(cell) == zone.step)
      escapes += 1
    }
  }

  expect 30 <= escapes < 100
}
