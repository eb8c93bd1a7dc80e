// Places the dots of the zones that are marked as total-only.
//
// They're placed once, whatever the budget, and then kept as anchors while the other zones are
// merged.

import ./anchors
import ./centering
import ./gathering { Gathering }
import ./plan { Plan, Zone }
import ./territories { Territories, are_spots }

pub type Totals {
  marked: Set<Zone> = Set(),

  // The cells where the marked zones' dots stand.
  pub readonly spots: List<u32> = [],
}

pub fn no_totals() -> Totals { Totals {} }

// Gives a dot to each piece of a marked zone that has some of the ordinary crowd. It only gets
// more if no one dot is found that keeps its limit.
pub fn Totals.new(
  plan: Plan,
  ordinary: [u32],
  marked: Set<Zone>,
  limit_in: fn(Zone) -> Int?,
) -> Totals {
  require ordinary.size == plan.zones.size

  var counts = List.filled(ordinary.size, u32(0)), occupied = List<u32>()
  for cell, count in ordinary {
    if count > 0 and plan.zones[cell] is some(zone) and marked.has(zone) {
      counts[cell] = count
      occupied.push(u32(cell))
    }
  }

  merged = one_for_each_piece(plan, counts, occupied)
  Totals { marked, spots: anchors.from_lone_dots(plan, counts, merged, limit_in) }
}

pub fn Totals.is_marked(self, zone: Zone) -> Bool { @marked.has(zone) }

// Leaves out the cells of marked zones, apart from those where their dots stand.
pub fn Totals.thinned(self, plan: Plan, take cells: List<u32>) -> List<u32> {
  if @spots.is_empty() { return cells }

  spots = Set.of(@spots)
  cells.filter(cell => not (plan.zones[cell] is some(zone) and @is_marked(zone)) or spots.has(cell))
}

fn one_for_each_piece(plan: Plan, counts: [u32], take occupied: List<u32>) -> List<u32> {
  proved require are_spots(counts, occupied)

  var gathering = Gathering.new(plan, counts, occupied)
  while gathering.merge_toward(0) {}

  // A round can't tell that it's the last, and may have left the centering to the next.
  var territories = Territories.new(plan)
  centering.centered(plan, counts, gathering.draft.spots, [], edit territories)
}
