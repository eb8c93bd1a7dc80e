// The bounds that single zones have on their shift, as the entries that messages carry.
//
// An entry names its zone by a cell's rank, which is short however large the zones' numbers are.
// Its count is the bound plus one. A zone that has no entry has the picture's overall bound.

import ./message { Entry, are_possible }
import ./plan { Plan, Zone }

// Returns the bound of each zone that has an entry.
pub fn by_zone(plan: Plan, entries: [Entry]) -> Map<Zone, Int> {
  proved require are_possible(plan, entries)
  claim every zone: Zone { result.get(zone) == bound_in(plan, entries, zone) }

  var bounds = Map<Zone, Int>()
  for at, entry in entries {
    invariant every zone: Zone { bounds.get(zone) == bound_in(plan, entries[..at], zone) }

    zone = plan.zones[plan.cell_of_rank(entry.rank)] else panic("a rank is a floor cell's")
    bounds[zone] = entry.count - 1
  }

  bounds
}

pub spec fn bound_in(plan: Plan, entries: [Entry], zone: Zone) -> Int? {
  claim if result is some(steps) {
    any entry in entries { is_of_zone(plan, entry, zone) and steps == entry.count - 1 }
  }

  last = entries.last() else return none
  if is_of_zone(plan, last, zone) { return last.count - 1 }
  bound_in(plan, entries[..entries.size - 1], zone)
}

pub spec fn is_of_zone(plan: Plan, entry: Entry, zone: Zone) -> Bool {
  entry.rank < plan.floor_size and plan.zones[plan.cell_of_rank(entry.rank)] == zone
}
