// The zones that the sender marks as total-only: which marks are accepted, when they give way, and
// where those zones' dots stand.

import ./anchors
import ./centering
import ./encoding { Budget, EncodeError, Encoded }
import ./gathering { Gathering }
import ./limits { CheckedLimits }
import ./plan { Plan, Zone }
import ./rules { are_marks_of }
import ./territories { Territories, are_spots }

pub type MarkError = marked_zone_not_in_plan(Zone)

MarkError is Shown {
  fn text(self) -> Text {
    match self {
      :marked_zone_not_in_plan(zone) => "zone {zone} is marked as total-only, but isn't in the plan"
    }
  }
}

// Returns the marked zones, if they're all in the plan.
pub fn checked(plan: Plan, marks: [Zone]) -> Set<Zone> fails MarkError {
  claim succeeds == are_marks_of(plan, marks)
  claim if fails MarkError.marked_zone_not_in_plan(zone) {
    marks.has(zone) and not plan.zones.has(some(zone))
  }

  if marks.is_empty() { return Set() }

  var found = Set<Zone>()
  for ground in plan.zones {
    if ground is some(zone) { found.add(zone) }
  }

  // The lowest is reported, so that not even an error depends on the order of the marks.
  if marks.filter(zone => not found.has(zone)).min() is some(zone) {
    fail :marked_zone_not_in_plan(zone)
  }

  Set.of(marks)
}

// Encodes the crowd with its marks, unless they'd get it refused as too short, or would take more
// extra messages than no marks do. They then all give way.
pub fn encode_or_give_way(
  plan: Plan,
  counts: [u32],
  threshold: u32,
  budget: Budget,
  serial: u8,
  limits: CheckedLimits,
  marked: Set<Zone>,
) -> Encoded fails EncodeError {
  if marked.is_empty() {
    return encoding.encode(plan, counts, threshold, budget, serial, limits)
  }

  with_marks = encoding.encode(
    plan, counts, threshold, budget, serial, limits, marked,
  ) catch :message_too_short {
    return encoding.encode(plan, counts, threshold, budget, serial, limits)
  }

  if with_marks.extra_messages == 0 { return with_marks }

  unmarked = encoding.encode(
    plan, counts, threshold, budget, serial, limits,
  ) catch :message_too_short {
    // The marks have saved the picture, which can only be sent with them.
    return with_marks
  }

  if with_marks.extra_messages <= unmarked.extra_messages { with_marks } else { unmarked }
}

// The marked zones' dots. They're placed once, whatever the budget, and then kept as anchors while
// the other zones are merged.
pub type MarkedDots { zones: Set<Zone>, pub readonly spots: List<u32> }

// Gives a dot to each piece of a marked zone that has some of the ordinary crowd. It only gets more
// if no one dot is found that keeps its limit.
pub fn MarkedDots.new(
  plan: Plan,
  ordinary: [u32],
  zones: Set<Zone>,
  limit_in: fn(Zone) -> Int?,
) -> MarkedDots {
  require ordinary.size == plan.zones.size

  if zones.is_empty() { return MarkedDots { zones, spots: [] } }

  var counts = List.filled(ordinary.size, u32(0)), occupied = List<u32>()
  for cell, count in ordinary {
    if count > 0 and plan.zones[cell] is some(zone) and zones.has(zone) {
      counts[cell] = count
      occupied.push(u32(cell))
    }
  }

  merged = one_for_each_piece(plan, counts, occupied)
  MarkedDots { zones, spots: anchors.from_lone_dots(plan, counts, merged, limit_in) }
}

pub fn MarkedDots.has_zone(self, zone: Zone) -> Bool { @zones.has(zone) }

// Leaves out the cells of marked zones, apart from those where their dots stand.
pub fn MarkedDots.thinned(self, plan: Plan, take cells: List<u32>) -> List<u32> {
  if @spots.is_empty() { return cells }

  spots = Set.of(@spots)
  cells.filter(cell => not (plan.zones[cell] is some(zone) and @has_zone(zone)) or spots.has(cell))
}

fn one_for_each_piece(plan: Plan, counts: [u32], take occupied: List<u32>) -> List<u32> {
  proved require are_spots(counts, occupied)

  var gathering = Gathering.new(plan, counts, occupied)
  while gathering.merge_toward(0) {}

  // A round can't tell that it's the last, and may have left the centering to the next.
  var territories = Territories.new(plan)
  centering.centered(plan, counts, gathering.draft.spots, [], edit territories)
}
