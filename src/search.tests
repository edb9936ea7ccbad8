import random
import ./field { Field }
import ./grid { Cell }
import ./model
import ./plain
import ./samples {
  cells_in, cells_of, centered, open_field, plenty, scattered, with_goat, with_only,
}
import ./window { Window }

// The model takes about twice as long for each open cell.
const model_cells = 15

// With the player to move, returns a zone in which the goat escapes from every fence.
fn Search.zone_at<side>(
  edit self,
  goat: Size,
  open: Mask<side>,
  edit budget: Budget,
) -> Mask<side>? {
  var zone = (try @escape(goat, open, edit budget)).zone, candidates = zone
  while candidates.first() is some(fence) {
    escape = try @escape(goat, open.minus(fence), edit budget)
    (zone, candidates) = (zone.union(escape.zone), candidates.within(escape.zone))
  }

  zone
}

fn search_of<side>(window: Window<side>) -> Search<side> {
  Search(window.goat, window.open, window.exits)
}

// Searches with nothing remembered. The player is to move.
fn zone_of(field: Field) -> Set<Cell>? { zone_on<11>(field) }

fn zone_on<side>(field: Field) -> Set<Cell>? {
  window = Window<side>(field)
  var search = search_of(window), budget = Budget(plenty)
  cells_in(window, try search.zone_at(window.goat, window.open, edit budget))
}

// The goat is five steps from two edges, in the bitboard's last words, so that it's a close call.
fn near_corner(seed: u64, side: Size) -> Field {
  goat = Cell { row: side - 6, x: 2 * (side - 6) + (side - 6) % 2 }
  var field = with_goat(scattered(seed, side, 8, 8), goat)
  field.ground.set(goat, :open)
  field
}

test "it agrees with the model on every way to fence a field with three inland cells" {
  field = with_goat(open_field(3, 5), Cell { row: 1, x: each(3, 5) })
  others = cells_of(field).keys().filter(cell => cell != field.goat and cell.x > 0 and cell.x < 9)
  var open = Set<Cell>()
  for choice in 0..1 << others.size {
    open.clear()
    for i, cell in others {
      if (choice >> i) & 1 == 1 { open.add(cell) }
    }

    position = with_only(field, open)
    expect (zone_of(position) is none) == model.player_wins(position)
  }
}

// A random field that's small enough for the model is nearly always won or lost at once. A zone is
// a close call, and so is a zone with a cell or two moved.
test "by the model, a zone is enough to escape, and the fields near it are judged right" {
  var compared = 0, won = 0
  for seed in 0..3000 {
    field = scattered(u64(seed), 8, 15, 55)
    var zone = zone_of(field) else continue
    if not (5 <= zone.size < model_cells) { continue }
    expect not model.player_wins(with_only(field, zone))

    var rng = random.new(u64(seed))
    for _ in 0..2 {
      cell = zone.keys()[rng.below(zone.size)].neighbors()[rng.below(6)]
      if field.has(cell) and cell != field.goat { zone.add(cell) }
    }

    _ = zone.swap_remove(zone.keys()[rng.below(zone.size)])
    changed = with_only(field, zone)
    expect (zone_of(changed) is none) == model.player_wins(changed)
    compared += 1
    won += Int(zone_of(changed) is none)
  }

  expect won >= 100 and compared - won >= 20  // Both verdicts have to come up often.
}

// A verdict that always follows from the verdicts one move later is right, by induction. That can
// be tried on fields that are far too large for the model.
fn check_one_move_later<side>(field: Field) {
  window = Window<side>(field)
  var search = search_of(window), budget = Budget(plenty), some_fence_wins = false
  window.open.for_each(fence => {
    open = window.open.minus(fence)
    var good_steps = Mask<side>.empty()
    Mask<side>.of(window.goat).neighbors().within(open).for_each(step => {
      after = open.minus(step).plus(window.goat)
      if window.exits.has(step) or search.zone_at(step, after, edit budget) is not none {
        good_steps = good_steps.plus(step)
      }
    })

    match search.escape(window.goat, open, edit budget) {
      some(escape) => expect good_steps.has(escape.step) and escape.zone.is_subset_of(open)
      none => expect good_steps.is_empty()
    }

    if good_steps.is_empty() { some_fence_wins = true }
  })

  expect (zone_on<side>(field) is none) == some_fence_wins
}

test "a verdict is the same as from trying every fence and every step" (seed: u64) {
  check_one_move_later<11>(scattered(seed, 9, 10, 40))
}

test "so it is on the larger bitboards" {
  seed = u64(each(0..3))
  check_one_move_later<13>(centered(seed, 13, 25))
  check_one_move_later<15>(centered(seed, 15, 25))
  check_one_move_later<22>(near_corner(seed, 22))
  check_one_move_later<31>(near_corner(seed, 31))
}

// Each position differs from the field by one cell beside the goat, so that what's remembered about
// one nearly fits the next.
test "what's remembered never changes a verdict" {
  for seed in 0..100 {
    window = Window<11>(scattered(u64(seed), 8, 15, 40))
    around = Mask<11>.of(window.goat).neighbors()
    var search = Search(window.goat, window.open.union(around), window.exits)
    var budget = Budget(plenty)
    for direction in 0..6 {
      neighbor = window.goat + mask.offset<11>(direction)
      for open in [window.open.minus(neighbor), window.open.plus(neighbor)] {
        var fresh = Search(window.goat, open, window.exits)
        expect (search.zone_at(window.goat, open, edit budget) is none)
          == (fresh.zone_at(window.goat, open, edit budget) is none)
      }
    }
  }
}

fn check_cut_short<side>(field: Field) {
  window = Window<side>(field)
  var search = search_of(window)
  for limit in 0..plenty {
    var budget = Budget(limit)
    zone = search.zone_at(window.goat, window.open, edit budget) catch _ { continue }
    expect budget.spent <= limit and (zone is none) == (zone_on<side>(field) is none)
    return
  }

  expect false
}

test "a search that was cut short remembers nothing false" (seed: u64) {
  check_cut_short<11>(scattered(seed, 9, 10, 40))
}

test "nor does it on the larger bitboards" {
  seed = u64(each(0..8))
  check_cut_short<13>(near_corner(seed, 13))
  check_cut_short<15>(near_corner(seed, 15))
  check_cut_short<22>(near_corner(seed, 22))
  check_cut_short<31>(near_corner(seed, 31))
}

test "zones settle the open 11 by 11 field in a few thousand positions" {
  window = Window<11>(open_field(11, 11))
  var search = search_of(window), budget = Budget(10_000)
  expect search.zone_at(window.goat, window.open, edit budget) is not none
}

fn check_forgetting<side>(field: Field, results_per_arrival: Size) {
  window = Window<side>(field)
  var forgetful = Search(window.goat, window.open, window.exits, results_per_arrival)
  var search = search_of(window), budget = Budget(plenty)
  zone = forgetful.zone_at(window.goat, window.open, edit budget)
  expect (zone is none) == (search.zone_at(window.goat, window.open, edit budget) is none)
  if zone is some(cells) {
    expect search.zone_at(window.goat, cells, edit budget) is not none
  }
}

test "forgetting results never changes a verdict, and a zone is still enough" {
  set_time_limit(120s)
  for seed in 0..40 {
    check_forgetting<11>(with_goat(scattered(u64(seed), 11, 0, 12), open_field(11, 11).goat), 8)
  }
}

// These are the shortest shelves that each bitboard allows.
test "nor does forgetting them on the larger bitboards" {
  set_time_limit(120s)
  seed = u64(each(0..3))
  check_forgetting<13>(centered(seed, 13, 2), 16)
  check_forgetting<15>(centered(seed, 13, 2), 16)
  check_forgetting<22>(centered(seed, 13, 2), 32)
  check_forgetting<31>(centered(seed, 13, 2), 32)
}

// A wrong pen seldom changes a verdict, as it has to be met again in just the wrong position. So
// this checks them directly, and returns how many pens there were.
fn check_memory<side>(field: Field, is_wandering: Bool?) -> Int {
  window = Window<side>(field)
  var search = search_of(window), budget = Budget(plenty), checked = 0
  var oracle = plain.Search.new(window.exits)
  window.open.for_each(fence => {
    if is_wandering is some(forced) {
      for edit known in search.known { known.is_wandering = forced }
    }

    _ = search.escape(window.goat, window.open.minus(fence), edit budget)
  })

  window.open.without(window.exits).for_each(cell => {
    for direction in 0..6 {
      known = search.known[6 * cell + direction]
      if search.store.one_within(known.zones, search.unfenced) is some(zone) {
        expect oracle.player_turn(cell, zone.minus(cell)) is not none
      }

      pen = search.store.one_within(known.pens, Mask<side>.full()) else continue
      behind = Mask<side>.of(cell - mask.offset<side>(direction)).grown()
      expect oracle.player_turn(cell, search.unfenced.without(pen).without(behind)) is none
      checked += 1
    }
  })

  checked
}

// A small field has no wandering goat, so the floods are forced.
test "by the plain search, each pen wins with all else open, and each zone escapes alone" {
  var checked = 0
  for seed in 0..200 {
    checked += check_memory<11>(scattered(u64(seed), 9, 8, 35), seed % 3 > 0)
  }

  expect checked > 1000
}

// From 15 up, the search floods by itself once a pen has ten cells.
test "so do those on the larger bitboards" {
  var checked = [0; 4]
  for seed in 0..6 {
    checked[0] += check_memory<13>(near_corner(u64(seed), 13), seed % 2 == 0)
    checked[1] += check_memory<15>(near_corner(u64(seed), 15), none)
    checked[2] += check_memory<22>(near_corner(u64(seed), 22), none)
    checked[3] += check_memory<31>(near_corner(u64(seed), 31), none)
  }

  expect checked.all(count => count > 100)
}
