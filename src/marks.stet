// The zones that the sender marks as total-only.

import ./plan { Plan, Zone }
import ./rules { are_marks_of }

pub type MarkError = marked_zone_not_in_plan(Zone)

MarkError is Shown {
  fn text(self) -> Text {
    match self {
      :marked_zone_not_in_plan(zone) => "zone {zone} is marked as total-only, but isn't in the plan"
    }
  }
}

// Returns the marked zones, if they're all in the plan.
pub fn checked(plan: Plan, marks: [Zone]) -> Set<Zone> fails MarkError {
  claim succeeds == are_marks_of(plan, marks)
  claim if fails MarkError.marked_zone_not_in_plan(zone) {
    marks.has(zone) and not plan.zones.has(some(zone))
  }

  if marks.is_empty() { return Set() }

  var found = Set<Zone>()
  for ground in plan.zones {
    if ground is some(zone) { found.add(zone) }
  }

  // The lowest is reported, so that not even an error depends on the order of the marks.
  if marks.filter(zone => not found.has(zone)).min() is some(zone) {
    fail :marked_zone_not_in_plan(zone)
  }

  Set.of(marks)
}
