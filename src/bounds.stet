// The bounds that single zones have on their shift, as the entries that messages carry.
//
// An entry names its zone by a cell's rank, which is short however large the zones' numbers are.
// Its count is the bound plus one. A zone that has no entry has the picture's overall bound.

import ./message { Entry, are_possible }
import ./plan { Plan, Zone }

// Returns an entry for each named zone, with the longest walk that anybody there has. One that's
// the overall bound is left out. So unmerged cells need no entries, and can be sent in the same
// messages however many zones are named.
pub fn measure(
  plan: Plan,
  counts: [u32],
  steps: [u32],
  named_ranks: [u32],
  max_shift: u32,
) -> List<Entry> {
  claim are_possible(plan, result)
  claim every cell, count in counts {
    if count > 0
        and plan.zones.get(cell) is some(some(zone))
        and bound_in(plan, result, zone) is some(bound) {
      cell < steps.size and steps[cell] <= bound
    }
  }

  if named_ranks.is_empty() { return [] }

  var longest = Map<Zone?, u32>()
  for cell, count in counts {
    invariant every done in 0..cell {
      counts[done] == 0
        or (done < steps.size
          and (steps[done] == 0
            or (done < plan.zones.size and steps[done] <= (longest.get(plan.zones[done]) else 0))))
    }

    if count == 0 or steps[cell] == 0 { continue }
    edit walk = longest.get_or_insert(plan.zones[cell], 0)
    walk = max(walk, steps[cell])
  }

  var entries = List<Entry>()
  for rank in named_ranks {
    invariant every entry in entries {
      entry.rank < plan.floor_size
        and entry.count == 1 + (longest.get(plan.zones[plan.cell_of_rank(entry.rank)]) else 0)
    }

    bound = longest.get(zone_of(plan, rank)) else 0
    if bound < max_shift { entries.push(Entry { rank, count: bound + 1 }) }
  }

  entries
}

// Returns the bound of each zone that has an entry.
pub fn by_zone(plan: Plan, entries: [Entry]) -> Map<Zone, Int> {
  proved require are_possible(plan, entries)
  claim every zone: Zone { result.get(zone) == bound_in(plan, entries, zone) }

  var bounds = Map<Zone, Int>()
  for entry in entries { bounds[zone_of(plan, entry.rank)] = entry.count - 1 }

  bounds
}

fn zone_of(plan: Plan, rank: u32) -> Zone {
  require rank < plan.floor_size

  plan.zones[plan.cell_of_rank(rank)] else panic("a rank is a floor cell's")
}

pub spec fn bound_in(plan: Plan, entries: [Entry], zone: Zone) -> Int? {
  claim if result is some(steps) {
    any entry in entries { is_of_zone(plan, entry, zone) and steps == entry.count - 1 }
  }

  last = entries.last() else return none
  if is_of_zone(plan, last, zone) { return last.count - 1 }
  bound_in(plan, entries[..entries.size - 1], zone)
}

pub spec fn is_of_zone(plan: Plan, entry: Entry, zone: Zone) -> Bool {
  entry.rank < plan.floor_size and plan.zones[plan.cell_of_rank(entry.rank)] == zone
}
