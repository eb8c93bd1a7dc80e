// The sender's limits on how far anybody may be shifted.

import ./plan { Plan, Zone }
import ./rules { are_limits_of }

pub data ZoneLimit { zone: Zone, steps: Int }

// Limits in steps on foot, for the whole site and for named zones. Where two apply, the smaller
// holds.
pub data Limits { site: Int? = none, zones: List<ZoneLimit> = [] }

pub type LimitError =
  | negative_site_limit
  | negative_zone_limit(Zone)
  | zone_named_twice(Zone)
  | zone_not_in_plan(Zone)

LimitError is Shown {
  fn text(self) -> Text {
    match self {
      :negative_site_limit => "the site's limit is negative"
      :negative_zone_limit(zone) => "the limit on zone {zone} is negative"
      :zone_named_twice(zone) => "zone {zone} is given a limit twice"
      :zone_not_in_plan(zone) => "zone {zone} is given a limit, but isn't in the plan"
    }
  }
}

// Limits that suit a plan.
pub type CheckedLimits {
  pub readonly asked: Limits = Limits {},

  // The rank of each named zone's first cell, in rising order.
  pub readonly named_ranks: List<u32> = [],

  by_zone: Map<Zone, Int> = Map(),
}

pub fn no_limits() -> CheckedLimits { CheckedLimits {} }

pub fn CheckedLimits.new(plan: Plan, asked: Limits) -> CheckedLimits fails LimitError {
  claim succeeds == are_limits_of(plan, asked)
  claim if succeeds { result.asked == asked }

  if asked.site is some(steps) and steps < 0 { fail :negative_site_limit }

  var by_zone = Map<Zone, Int>()
  for at, limit in asked.zones {
    invariant every zone: Zone {
      by_zone.has(zone) == any i in 0..at { asked.zones[i].zone == zone }
    }

    invariant every j in 0..at {
      asked.zones[j].steps >= 0 and every i in 0..j { asked.zones[i].zone != asked.zones[j].zone }
    }

    if limit.steps < 0 { fail :negative_zone_limit(limit.zone) }
    if by_zone.has(limit.zone) { fail :zone_named_twice(limit.zone) }
    by_zone[limit.zone] = limit.steps
  }

  var found = Set<Zone>(), named_ranks = List<u32>()
  for cell, ground in plan.zones {
    invariant every zone: Zone {
      found.has(zone) == (by_zone.has(zone) and plan.zones[..cell].has(some(zone)))
    }

    if ground is some(zone) and by_zone.has(zone) and not found.has(zone) {
      found.add(zone)
      named_ranks.push(plan.ranks[cell])
    }
  }

  for limit in asked.zones {
    if not found.has(limit.zone) { fail :zone_not_in_plan(limit.zone) }
  }

  CheckedLimits { asked, named_ranks, by_zone }
}

// Returns the limit that holds in a zone, or none if it has no limit.
pub fn CheckedLimits.limit_in(self, zone: Zone) -> Int? {
  own = @by_zone.get(zone) else return @asked.site
  min(own, @asked.site else own)
}

// Whether a picture with this overall bound, and these bounds for single zones, keeps every limit.
pub fn CheckedLimits.allow(self, max_shift: Int, bounds: Map<Zone, Int>) -> Bool {
  if @asked.site is some(most) and (max_shift > most or bounds.any((_, steps) => steps > most)) {
    return false
  }

  @asked.zones.all(limit => (bounds.get(limit.zone) else max_shift) <= limit.steps)
}
