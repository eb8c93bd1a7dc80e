// Checks a decoded picture against rules 1 to 4, quickly enough for the largest floors. It works
// from the zones and fences that a plan was made of, and shares no code with the encoder.

import dotcoder { BoundedPicture, Dot, Fence, Limits, Picture, Plan, Zone }

pub data Layout { width: Int, zones: List<Zone?>, fences: List<Fence> }

pub type Fault =
  | wrong_total
  | wrong_dense_cells
  | misplaced_dot
  | cut_off
  | wrong_count
  | wrong_shift
  | over_limit
  | wrong_zone_bound
  | needless_dot

pub fn Layout.plan(self) -> Plan { Plan.new(@width, @zones.size / @width, @zones, @fences) }

// Returns the steps that everybody took in all, or fails with the first rule that's broken.
pub fn check(layout: Layout, counts: [u32], threshold: u32, picture: Picture) -> Int fails Fault {
  var totals = Map<Zone, Int>()
  for cell, count in counts {
    if layout.zones[cell] is some(zone) { totals.get_or_insert(zone, 0) += count }
  }

  if totals.any((zone, total) => picture.total_in(zone) != total) { fail :wrong_total }
  check_dots(layout, counts, threshold, picture.dots, picture.max_shift)
}

fn check_dots(layout: Layout, counts: [u32], threshold: u32, dots: [Dot], max_shift: Int) -> Int
    fails Fault {
  var dense = List<Dot>()
  for cell, count in counts {
    if count > threshold and layout.zones[cell] is some(zone) {
      dense.push(Dot {
        x: cell % layout.width,
        y: cell / layout.width,
        zone,
        count,
        is_dense: true,
      })
    }
  }

  if dots.filter(dot => dot.is_dense) != dense { fail :wrong_dense_cells }

  ordinary = dots.filter(dot => not dot.is_dense)
  spots = ordinary.map(dot => dot.y * layout.width + dot.x)
  for i, spot in spots {
    if not (0 < counts[spot] <= threshold) or layout.zones[spot] != ordinary[i].zone {
      fail :misplaced_dot
    }
  }

  // Everybody walks to the nearest dot. If that fills each dot exactly, the picture is fair.
  routes = nearest_spots(layout, spots)
  var arrivals = List.filled(spots.size, 0), longest = 0, walked = 0
  for cell, count in counts {
    if count == 0 or count > threshold { continue }
    route = routes[cell] else fail :cut_off
    arrivals[route.spot] += count
    longest = max(longest, route.steps)
    walked += route.steps * count
  }

  if arrivals != ordinary.map(dot => dot.count) { fail :wrong_count }
  if longest != max_shift { fail :wrong_shift }
  walked
}

// Fails if anybody walks farther than a limit allows, or a zone's bound isn't what it should be.
// The picture has to have passed `check`.
pub fn check_limits(
  layout: Layout,
  counts: [u32],
  threshold: u32,
  limits: Limits,
  seen: BoundedPicture,
) fails Fault {
  ordinary = seen.picture.dots.filter(dot => not dot.is_dense)
  routes = nearest_spots(layout, ordinary.map(dot => dot.y * layout.width + dot.x))
  var longest = Map<Zone, Int>()
  for cell, count in counts {
    zone = layout.zones[cell] else continue
    steps = if 0 < count <= threshold { routes[cell]?.steps else fail :cut_off } else { 0 }
    longest[zone] = max(longest.get(zone) else 0, steps)
  }

  named = Map.of(limits.zones, limit => (limit.zone, limit.steps))
  for zone, walk in longest {
    if [limits.site, named.get(zone)].any(limit => limit is some(most) and walk > most) {
      fail :over_limit
    }

    expected = if named.has(zone) { walk } else { seen.picture.max_shift }
    if seen.max_shift_in(zone) != expected { fail :wrong_zone_bound }
  }
}

// Fails if two ordinary dots of a marked zone can reach each other, unless a limit applies there.
pub fn check_marks(layout: Layout, marks: [Zone], limits: Limits, dots: [Dot]) fails Fault {
  if limits.site is not none { return }

  unlimited = Set.of(marks).difference(Set.of(limits.zones.map(limit => limit.zone)))
  lone = dots.filter(dot => not dot.is_dense and unlimited.has(dot.zone))
  routes = nearest_spots(layout, lone.map(dot => dot.y * layout.width + dot.x))

  // If they can, then somewhere a step leads from one dot's cells to another's.
  fences = Set.of(layout.fences)
  for cell, route in routes {
    spot = route?.spot else continue
    if steps_from(layout, fences, cell).any(next => routes[next]?.spot != spot) {
      fail :needless_dot
    }
  }
}

data Route { spot: Int, steps: Int }

// Finds each cell's nearest spot on foot. Each ring of cells is kept in order of spot, so a tie
// goes to the first.
fn nearest_spots(layout: Layout, spots: [Int]) -> List<Route?> {
  fences = Set.of(layout.fences)
  var routes = List<Route?>.filled(layout.zones.size, none), ring = copy spots
  for spot, cell in spots { routes[cell] = Route { spot, steps: 0 } }
  while not ring.is_empty() {
    for cell in replace(edit ring, []) {
      route = routes[cell] else panic("a ring's cells have been reached")
      for next in steps_from(layout, fences, cell) {
        if routes[next] is not none { continue }
        routes[next] = Route { ..route, steps: route.steps + 1 }
        ring.push(next)
      }
    }
  }

  routes
}

// Returns the cells that are one step from this one.
fn steps_from(layout: Layout, fences: Set<Fence>, cell: Int) -> List<Int> {
  (x, y) = (cell % layout.width, cell / layout.width)
  var steps = List<Int>()
  for (next, is_beside, fence) in [
    (cell + 1, x + 1 < layout.width, Fence { x, y, side: :east }),
    (cell - 1, x > 0, Fence { x: x - 1, y, side: :east }),
    (cell + layout.width, cell + layout.width < layout.zones.size, Fence { x, y, side: :south }),
    (cell - layout.width, y > 0, Fence { x, y: y - 1, side: :south }),
  ] {
    if is_beside and layout.zones[next] == layout.zones[cell] and not fences.has(fence) {
      steps.push(next)
    }
  }

  steps
}
