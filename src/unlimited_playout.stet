// Picks the fences of a sample game in which the player has any number of them.
import cpu/simd512
import ./budget { Budget }
import ./field { Field }
import ./grid { Cell }
import ./mask { Mask }
import ./playout { Round }
import ./search { Search }
import ./window { Window }

// Returns none if no fence wins in this window.
pub fn play_out<side>(
  start: Field,
  window: Window<side>,
  edit search: Search<side>,
  edit budget: Budget,
) -> List<Cell>? {
  claim search.exits == old search.exits

  var router = Router { exits: search.exits, around: search.around }, is_won = false
  playout.play_out(start, window, position => {
    goat = position.bit_of_goat(position.field.goat)
    fence = best_fence(edit search, edit router, goat, position.open.minus(goat), edit budget)
    if is_won and fence is none { panic("a won game stays won") }
    is_won = true
    Round { fence: window.cell_at(try fence) }
  })
}

// Of the fences that win, picks one that looks like it ends the game soon.
simd fn best_fence<side>(
  edit search: Search<side>,
  edit router: Router<side>,
  goat: Size,
  open: Mask<side>,
  edit budget: Budget,
) -> Size? {
  claim search.exits == old search.exits

  simd512.enable()
  var candidates = search.candidates(goat, open)

  // A fence only changes the route that it's on, and those that are found after that one. So all
  // the fences that are on none of them leave the same freedom.
  var ranked = List<(Int, Mask<side>)>(), unused = open, so_far = 0
  while candidates.count() > 1 {
    route = router.shortest_route(goat, unused)
    if route.is_empty() { break }
    route.within(candidates).for_each(fence => {
      ranked.push((so_far + router.freedom(goat, unused.minus(fence)), Mask<side>.of(fence)))
    })

    (unused, so_far) = (unused.without(route), so_far + worth(route))
  }

  ranked.push((so_far, unused))
  while least_freeing(ranked, candidates) is some(fence) {
    escape = search.escape(goat, open.minus(fence), edit budget) else return fence
    candidates = candidates.within(escape.zone)
  }

  none
}

// Of the candidates that leave the least freedom, returns the first in reading order.
inline fn least_freeing<side>(ranked: [(Int, Mask<side>)], candidates: Mask<side>) -> Size? {
  var least = Int.max_value(), best = Mask<side>.empty()
  for (freedom, fences) in ranked {
    if freedom > least or fences.within(candidates).is_empty() { continue }
    best = if freedom == least { best.union(fences) } else { fences }
    least = freedom
  }

  best.within(candidates).first()
}

// Each separate route will need a fence of its own, so fewer are better for the player. So are
// longer ones, but no length makes up for another route.
inline fn worth<side>(route: Mask<side>) -> Int { mask.bit_count<side>() - route.count() }

// `around` is a copy of the search's table, which can't be borrowed while the search is edited.
// `rings` is scratch space, for the cells at each distance from the goat.
type Router<side> { exits: Mask<side>, around: List<Mask<side>>, rings: List<Mask<side>> = [] }

inline fn Router.freedom<side>(edit self, goat: Size, open: Mask<side>) -> Int {
  var unused = open, total = 0
  while not @around[goat].within(unused).is_empty() {
    route = @shortest_route(goat, unused)
    if route.is_empty() { break }
    (unused, total) = (unused.without(route), total + worth(route))
  }

  total
}

// Returns the cells on the goat's way to a nearest exit. There are none if it has no way out.
inline fn Router.shortest_route<side>(edit self, goat: Size, open: Mask<side>) -> Mask<side> {
  @rings.clear()
  var ring = Mask<side>.of(goat), unreached = open
  while ring.within(@exits).is_empty() {
    ring = ring.grown().within(unreached)
    if ring.is_empty() { return ring }
    unreached = unreached.without(ring)
    @rings.push(ring)
  }

  // Walk back from the exit, one ring at a time.
  var route = Mask<side>.empty(), wanted = @exits
  for each_ring in reverse @rings {
    bit = each_ring.within(wanted).first() else panic("each ring touches the one before it")
    route = route.plus(bit)
    wanted = @around[bit]
  }

  route
}
