import ./model
import ./samples { analysis_of, centered, lane, open_field, plenty, unpenned_clearings }

fn at_par(field: Field, max_positions: Size = plenty) -> Analysis {
  var solver = Solver(field, max_positions)
  analyze_at_par(field, edit solver)
}

fn needed(field: Field, max_positions: Size = plenty) -> Needed {
  var solver = Solver(field, max_positions)
  fences_needed(edit solver)
}

test "par is the model's, with either side to move" {
  var pars = Set<Int?>()
  for field in unpenned_clearings(100, 8) {
    (found, fewest) = (at_par(field), model.fewest_fences(field, :player))
    expect found.spare.map(spare => spare + 1) == fewest
    expect found.verdict() == if fewest is none { :unwinnable } else { :winnable }
    pars.add(fewest)
    match model.fewest_fences(field, :goat) {
      some(count) => expect needed(field) == :exactly(count)
      none => expect needed(field) is :too_many(_)
    }
  }

  expect pars.has_all(Set.of([none, some(1), some(2), some(3), some(4), some(5)]))
}

test "a search that's cut short never overstates par, and says more the longer it goes on" {
  for field in unpenned_clearings(100, 8).first_items(20) {
    (full, with_goat_first) = (at_par(field), needed(field))
    var highest = 0
    for limit in 0..200 by 3 {
      if needed(field, limit) is :at_least(count) and with_goat_first is :exactly(par) {
        expect count <= par
      }

      found = at_par(field, limit)
      if found.verdict() != :undecided {
        expect found.verdict() == full.verdict() and found.spare == full.spare
      } else {
        expect found.spare is some(spare) and highest <= spare <= (full.spare else spare)
        highest = found.spare else 0
      }
    }
  }
}

test "the outcomes and zones are those of an allowance of par" {
  var compared = 0
  for field in List.filled_by(20, seed => centered(u64(seed), 9, 35)) + [lane(11, false)] {
    if field.is_penned() { continue }
    found = at_par(field)
    spare = found.spare else continue
    within = analysis_of(field, spare + 1)
    expect found.outcomes == within.outcomes and found.answers == within.answers
    compared += 1
  }

  expect compared >= 10
}

test "par stays open if the goat needs an edge that's out of sight" {
  expect needed(open_field(60, 60)) == :at_least(1)
  too_long = at_par(lane(40, false))
  expect too_long.verdict() == :undecided and too_long.spare is some(spare) and 20 < spare <= 40
}
