// The rules of NOTES.md, in terms of what was counted and what a steward is shown. dotcoder.stet
// claims them, and faithful.stet has the proof of rules 1 to 4. Rule 6's terms are in reading.stet
// and checksum.stet.

import ./limits { Limits }
import ./picture { BoundedPicture, Dot, Picture, cell_of, total_of }
import ./plan { Plan, Zone }

// Whether there's a count for each cell, and nobody is in a wall.
pub spec fn are_counts_of(plan: Plan, counts: [u32]) -> Bool {
  counts.size == plan.zones.size
    and every cell, count in counts { count == 0 or plan.zones[cell] is not none }
}

// Whether no limit is negative, and each named zone is in the plan and is named once.
pub spec fn are_limits_of(plan: Plan, limits: Limits) -> Bool {
  (limits.site else 0) >= 0 and every j, limit in limits.zones {
    limit.steps >= 0
      and plan.zones.has(some(limit.zone))
      and every i in 0..j { limits.zones[i].zone != limit.zone }
  }
}

// Whether each marked zone is in the plan.
pub spec fn are_marks_of(plan: Plan, marks: [Zone]) -> Bool {
  every zone in marks { plan.zones.has(some(zone)) }
}

// Whether two lists have the same messages, in any order and with any repeats.
pub spec fn are_same_set(a: [List<u8>], b: [List<u8>]) -> Bool {
  (every bytes in a { b.has(bytes) }) and every bytes in b { a.has(bytes) }
}

pub spec fn is_faithful(plan: Plan, counts: [u32], threshold: u32, picture: Picture) -> Bool {
  keeps_totals(plan, counts, picture.dots)
    and keeps_dense_cells(plan, counts, threshold, picture.dots)
    and keeps_people_near(plan, counts, threshold, picture.dots, picture.max_shift)
}

// Rule 1. Each zone's total, as `total_in` gives it, is exactly what was counted there.
pub spec fn keeps_totals(plan: Plan, counts: [u32], dots: [Dot]) -> Bool {
  every zone: Zone {
    total_of(dots, zone)
      == range_list(0, counts.size)
        .sum(cell => if plan.zones.get(cell) == some(zone) { counts[cell] } else { 0 })
  }
}

// Rule 3. The dense dots are the cells above the threshold, once each and with their own counts.
// Any other dot stands on a cell that has people and isn't dense.
pub spec fn keeps_dense_cells(plan: Plan, counts: [u32], threshold: u32, dots: [Dot]) -> Bool {
  dense = dots.filter(dot => dot.is_dense)
  dense.map(dot => cell_of(plan, dot)) == dense_cells(counts, threshold)
    and (every dot in dense { counts.get(cell_of(plan, dot)) == dot.count })
    and every dot in dots {
      dot.is_dense or (counts.get(cell_of(plan, dot)) is some(count) and 0 < count <= threshold)
    }
}

pub spec fn dense_cells(counts: [u32], threshold: u32) -> [Int] {
  range_list(0, counts.size).filter(cell => counts[cell] > threshold)
}

// Rules 2 and 4. Each other cell's people can walk to one ordinary dot, in `max_shift` steps or
// fewer and through no barrier, so that every such dot gets exactly its count.
pub spec fn keeps_people_near(
  plan: Plan,
  counts: [u32],
  threshold: u32,
  dots: [Dot],
  max_shift: Int,
) -> Bool {
  any homes: Homes {
    are_homes(
      plan,
      ordinary_counts(counts, threshold),
      dots.filter(dot => not dot.is_dense),
      max_shift,
      homes.of_cell,
    )
  }
}

// Rule 4, zone by zone. They can do so in no more steps than their own zone's bound, either.
pub spec fn keeps_zone_bounds(
  plan: Plan,
  counts: [u32],
  threshold: u32,
  seen: BoundedPicture,
) -> Bool {
  ordinary = ordinary_counts(counts, threshold)
  dots = seen.picture.dots.filter(dot => not dot.is_dense)
  any homes: Homes {
    are_homes(plan, ordinary, dots, seen.picture.max_shift, homes.of_cell)
      and are_within_bounds(plan, ordinary, dots, seen, homes.of_cell)
  }
}

pub spec fn are_within_bounds(
  plan: Plan,
  counts: [u32],
  dots: [Dot],
  seen: BoundedPicture,
  homes: [u32],
) -> Bool {
  every cell, count in counts {
    count == 0
      or (cell < homes.size
        and homes[cell] < dots.size
        and plan.zones.get(cell) is some(some(zone))
        and plan.has_walk(cell, cell_of(plan, dots[homes[cell]]), seen.max_shift_in(zone)))
  }
}

// Rule 4, for limits. No bound is above the site's limit, and no named zone's is above its own.
pub spec fn keeps_limits(limits: Limits, seen: BoundedPicture) -> Bool {
  (every limit in limits.zones { seen.max_shift_in(limit.zone) <= limit.steps })
    and if limits.site is some(most) {
      seen.picture.max_shift <= most and every zone: Zone { seen.max_shift_in(zone) <= most }
    } else {
      true
    }
}

// For each cell that has people, the position of their dot.
pub spec data Homes { of_cell: List<u32> }

pub spec fn ordinary_counts(counts: [u32], threshold: u32) -> [u32] {
  counts.map(count => if count > threshold { 0 } else { count })
}

pub spec fn are_homes(
  plan: Plan,
  counts: [u32],
  dots: [Dot],
  max_shift: Int,
  homes: [u32],
) -> Bool {
  (every cell, count in counts {
    count == 0
      or (cell < homes.size
        and homes[cell] < dots.size
        and plan.has_walk(cell, cell_of(plan, dots[homes[cell]]), max_shift))
  }) and every home, dot in dots { dot.count == people_in(home, counts, homes, counts.size) }
}

// How many people of the cells before `end` have this home.
pub spec fn people_in(home: Int, counts: [u32], homes: [u32], end: Int) -> Int {
  range_list(0, end).sum(cell => if homes.get(cell) == home { counts.get(cell) else 0 } else { 0 })
}
