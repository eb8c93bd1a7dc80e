// Places the dots of the zones that are marked as total-only.
//
// They're placed once, whatever the budget, and then kept as anchors while the other zones are
// merged.

import ./anchors
import ./centering
import ./gathering { Gathering }
import ./plan { Plan, Zone }
import ./territories { Territories, are_sites }

pub type Totals {
  marked: Set<Zone> = Set(),

  // The cells where the marked zones' dots stand.
  pub readonly sites: List<u32> = [],
}

pub fn no_totals() -> Totals { Totals {} }

// Gives a dot to each room of a marked zone that has some of the ordinary crowd. A room is a piece
// of a zone that barriers cut off from the rest. If that dot is too far for somebody, their room
// gets anchors in its place.
pub fn Totals.new(
  plan: Plan,
  ordinary: [u32],
  marked: Set<Zone>,
  limit_in: fn(Zone) -> Int?,
) -> Totals {
  counts = only_where(ordinary, cell => plan.zones[cell] is some(zone) and marked.has(zone))
  var territories = Territories.new(plan)
  merged = one_for_each_room(plan, counts, edit territories)

  territories.flood(plan, merged)
  var is_too_far = List.filled(merged.size, false)
  for cell, count in counts {
    if count > 0
        and plan.zones[cell] is some(zone)
        and limit_in(zone) is some(limit)
        and territories.steps[cell] > limit {
      is_too_far[territories.owners[cell]] = true
    }
  }

  kept = merged.filter(site => not is_too_far[territories.owners[site]])
  unserved = only_where(counts, cell => is_too_far[territories.owners[cell]])
  Totals { marked, sites: kept + anchors.choose(plan, unserved, limit_in) }
}

// Returns the counts of the cells that pass the test, and 0 for the others.
fn only_where(counts: [u32], is_kept: fn(Int) -> Bool) -> List<u32> {
  List.filled_by(counts.size, cell => if counts[cell] > 0 and is_kept(cell) {
    counts[cell]
  } else {
    0
  })
}

fn one_for_each_room(plan: Plan, counts: [u32], edit territories: Territories) -> List<u32> {
  var occupied = List<u32>()
  for cell, count in counts {
    if count > 0 { occupied.push(u32(cell)) }
  }

  var gathering = Gathering.new(plan, counts, occupied)
  while gathering.merge_toward(0) {}

  // A round can't tell that it's the last, and may have left the centering to the next.
  centering.centered(plan, counts, gathering.draft.sites, [], edit territories)
}
