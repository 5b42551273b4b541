// Solves bounds of the form "this point is at least so many years after that one". Either some
// years meet them all, or some of them form a cycle that puts a point after itself.
//
// Every point starts at year 0, and an unmet bound pushes its later point forward, as in the
// Bellman-Ford algorithm. Each point keeps the trail of bounds that pushed it to where it is. A
// trail that comes back to a point that it has already left contains the cycle.

pub const point_count = 6
pub const max_gap = 10_000

pub type Point = Int where 0 <= it < point_count
pub type Gap = Int where -max_gap <= it <= max_gap

// Says that `to` is at least `gap` years after `from`. `source` is the caller's label for it.
pub data Bound { from: Point, to: Point, gap: Gap, source: Size }

// A trail leaves each point at most once, so no point is ever pushed further than this.
const max_year = point_count * max_gap

pub type Years = [Int; point_count]
pub type Answer = met(Years) | cycle(List<Bound>)

pub spec fn is_met(bound: Bound, years: [Int]) -> Bool {
  years.size == point_count and years[bound.from] + bound.gap <= years[bound.to]
}

pub spec fn total_gap(bounds: [Bound]) -> Int { bounds.sum(bound => bound.gap) }

// Each bound begins where the one before it ends.
pub spec fn is_linked(bounds: [Bound]) -> Bool {
  every i in 1..bounds.size { bounds[i - 1].to == bounds[i].from }
}

pub spec fn is_gaining_cycle(bounds: [Bound]) -> Bool {
  bounds.size > 0
    and is_linked(bounds)
    and bounds[bounds.size - 1].to == bounds[0].from
    and total_gap(bounds) > 0
}

pub fn solve(bounds: [Bound]) -> Answer {
  claim terminates
  claim never panics
  claim if result is :met(years) {
    (every bound in bounds { is_met(bound, years) })
      and (every year in years { 0 <= year <= max_year })
  }

  claim if result is :cycle(cycle) {
    is_gaining_cycle(cycle) and (every bound in cycle { bounds.has(bound) })
  }

  var years: Years = [0; point_count]
  var trails = List.filled(point_count, List<Bound>())
  loop {
    invariant every point in 0..point_count { 0 <= years[point] <= max_year }
    invariant every point in 0..point_count { is_trail(trails[point], point, years, bounds) }
    decreases room_left(years)

    unmet = bounds.first_where(bound => years[bound.from] + bound.gap > years[bound.to])
      else return :met(years)

    proof trail_is_short(trails[unmet.from], unmet.from, years, bounds)
    trail = copy trails[unmet.from] + [unmet]
    if trail.find_where(bound => bound.from == unmet.to) is some(start) {
      proof closes_cycle(trails[unmet.from], unmet, start, years, bounds)
      return :cycle(copy trail[start..])
    }

    spec years_before = years
    spec trails_before = trails
    years[unmet.to] = years[unmet.from] + unmet.gap
    trails[unmet.to] = trail
    proof extends_trail(trails_before[unmet.from], unmet, years_before, years, bounds)
  }
}

// No years meet all the bounds of a gaining cycle.
pub proof fn cycle_is_unmet(cycle: [Bound], years: [Int]) {
  require is_gaining_cycle(cycle)
  claim not (every bound in cycle { is_met(bound, years) })

  if every bound in cycle { is_met(bound, years) } { gaps_add_up(cycle, years) }
}

proof fn gaps_add_up(bounds: [Bound], years: [Int]) {
  require bounds.size > 0, years.size == point_count, is_linked(bounds)
  require every bound in bounds { is_met(bound, years) }
  claim years[bounds[0].from] + total_gap(bounds) <= years[bounds[bounds.size - 1].to]

  if bounds.size > 1 { gaps_add_up(bounds[..bounds.size - 1], years) }
}

spec fn room_left(years: Years) -> Int { point_count * max_year - years.sum() }

// `trail` is a path through `bounds` that ends at `end`, visits no point twice, and accounts for
// the year of `end`. Each point on the way is now at least as late as the trail left it.
spec fn is_trail(trail: [Bound], end: Point, years: Years, bounds: [Bound]) -> Bool {
  is_linked(trail)
    and (trail.size == 0 or trail[trail.size - 1].to == end)
    and total_gap(trail) == years[end]
    and trail.all_distinct(bound => bound.from)
    and (every bound in trail { bound.from != end and bounds.has(bound) })
    and (every i in 0..trail.size { total_gap(trail[..i]) <= years[trail[i].from] })
}

proof fn trail_is_short(trail: [Bound], end: Point, years: Years, bounds: [Bound]) {
  require is_trail(trail, end, years, bounds)
  claim trail.size < point_count
  claim years[end] <= max_year - max_gap

  pigeonhole_in_range(trail, bound => bound.from, 0, point_count)
  prove total_gap(trail) <= trail.size * max_gap
}

proof fn closes_cycle(trail: [Bound], unmet: Bound, start: Int, years: Years, bounds: [Bound]) {
  require is_trail(trail, unmet.from, years, bounds), not is_met(unmet, years)
  require 0 <= start <= trail.size, (trail + [unmet])[start].from == unmet.to
  claim is_gaining_cycle((trail + [unmet])[start..])
}

proof fn extends_trail(trail: [Bound], unmet: Bound, before: Years, after: Years, bounds: [Bound]) {
  require is_trail(trail, unmet.from, before, bounds), bounds.has(unmet)
  require every bound in trail + [unmet] { bound.from != unmet.to }
  require after[unmet.to] == before[unmet.from] + unmet.gap
  require every point in 0..point_count { before[point] <= after[point] }
  claim is_trail(trail + [unmet], unmet.to, after, bounds)
}
