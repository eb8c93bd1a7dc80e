// The sender's side: turns counts into messages that fit a budget.

part faithful, fallback, fitting

import ./anchors
import ./bounds { bound_in }
import ./gathering { Draft, Gathering }
import ./limits { CheckedLimits, no_limits }
import ./message { Entry, are_possible }
import ./packing { Packing, Summary, ample_bytes, any_order_will_do }
import ./picture {
  BoundedPicture, Dot, Picture, cell_of, shows, shows_bounds, stands_for, total_of,
}
import ./plan { Plan, Zone, max_cells, ranks_rise }
import ./rules {
  Homes, are_counts_of, are_homes, are_same_set, are_within_bounds, dense_cells, is_faithful,
  keeps_dense_cells, keeps_limits, keeps_people_near, keeps_zone_bounds, ordinary_counts, people_in,
}
import ./territories { are_spots }
import ./totals { Totals, no_totals }

pub type MessageCount = Int where it >= 1

// The most that one message can hold, and how many messages a picture should take.
pub data Budget { message_bytes: Size, messages: MessageCount = 1 }

// `extra_messages` is how many of the messages are over the budget. They all have to be sent.
pub data Encoded { messages: List<List<u8>>, extra_messages: Int, max_shift: Int }

pub type EncodeError = wrong_cell_count(Int, Int) | count_in_wall(Int, Int) | message_too_short

EncodeError is Shown {
  fn text(self) -> Text {
    match self {
      :wrong_cell_count(cells, given) => "the plan has {cells} cells, but {given} counts were given"
      :count_in_wall(x, y) => "people were counted at ({x}, {y}), which is a wall"
      :message_too_short => "message_bytes is too small for a header and one dot"
    }
  }
}

// The counts, split at the danger threshold.
data Crowd { dense: List<Entry>, ordinary: List<u32>, ordinary_cells: List<u32> }

pub fn encode(
  plan: Plan,
  counts: [u32],
  danger_threshold: u32,
  budget: Budget,
  serial: u8,
  limits: CheckedLimits = no_limits(),
  marked: Set<Zone> = Set(),
) -> Encoded fails EncodeError {
  claim if are_counts_of(plan, counts) and budget.message_bytes >= ample_bytes { succeeds }
  claim if are_counts_of(plan, counts) { succeeds or fails EncodeError.message_too_short }
  claim if succeeds { are_counts_of(plan, counts) }
  claim if succeeds {
    every bytes in result.messages { bytes.size <= budget.message_bytes }
  }

  claim if succeeds {
    result.extra_messages == max(result.messages.size - budget.messages, 0)
  }

  claim if succeeds {
    every arrived: List<List<u8>> {
      if are_same_set(arrived, result.messages) {
        picture.decode_with_bounds(plan, arrived) returns seen
          and seen.picture.serial == serial
          and seen.picture.max_shift == result.max_shift
          and is_faithful(plan, counts, danger_threshold, seen.picture)
          and keeps_zone_bounds(plan, counts, danger_threshold, seen)
          and keeps_limits(limits.asked, seen)
      }
    }
  }

  totals = totals_of(plan, counts, danger_threshold, limits, marked)
  packed = summarize_or_fall_back(plan, counts, danger_threshold, budget, limits, totals)

  proof summary_can_be_sent(plan, counts, danger_threshold, packed.summary, packed.draft)
  messages = packed.summary.write(plan, serial, packed.packing)
  prove every arrived: List<List<u8>> {
    if are_same_set(arrived, messages) { packed.summary.is_sent_as(plan, serial, arrived) }
  } by {
    any_order_will_do(plan, packed.summary, serial, messages, arrived)
  }

  prove every seen: BoundedPicture {
    if shows(plan, seen.picture, packed.summary) and shows_bounds(plan, seen, packed.summary) {
      is_faithful(plan, counts, danger_threshold, seen.picture)
        and keeps_zone_bounds(plan, counts, danger_threshold, seen)
        and keeps_limits(limits.asked, seen)
    }
  } by {
    picture_is_faithful(plan, counts, danger_threshold, packed.summary, packed.draft, seen.picture)
    zone_bounds_hold(plan, counts, danger_threshold, packed.summary, packed.draft, seen)
  }

  Encoded {
    messages,
    extra_messages: max(packed.packing.cuts.size - budget.messages, 0),
    max_shift: packed.summary.max_shift,
  }
}

fn totals_of(
  plan: Plan,
  counts: [u32],
  danger_threshold: u32,
  limits: CheckedLimits,
  marked: Set<Zone>,
) -> Totals fails EncodeError {
  claim if are_counts_of(plan, counts) { succeeds }

  if marked.is_empty() { return no_totals() }
  crowd = split(plan, counts, danger_threshold)
  Totals.new(plan, crowd.ordinary, marked, zone => limits.limit_in(zone))
}

fn summarize_within_limits(
  plan: Plan,
  counts: [u32],
  danger_threshold: u32,
  budget: Budget,
  limits: CheckedLimits,
  totals: Totals,
) -> Packed fails EncodeError {
  // Anchors aren't placed for the least walking, so they're only used if a limit needs them.
  free = summarize(plan, counts, danger_threshold, budget, limits, totals, is_anchored: false)
  if is_allowed(plan, limits, free.summary) { return free }

  anchored = summarize(plan, counts, danger_threshold, budget, limits, totals, is_anchored: true)
  if not is_allowed(plan, limits, anchored.summary) { panic("anchors keep every limit") }
  if budget.messages == 1 or anchored.packing.cuts.size <= budget.messages { return anchored }

  // Fewer dots can have a shorter longest walk. So a budget of one may need no anchors, and a
  // larger budget mustn't then take more messages than it does.
  single = Budget { ..budget, messages: 1 }
  coarse = summarize(
    plan,
    counts,
    danger_threshold,
    single,
    limits,
    totals,
    is_anchored: false,
  ) catch :message_too_short {
    return anchored
  }

  if is_allowed(plan, limits, coarse.summary) { coarse } else { anchored }
}

fn is_allowed(plan: Plan, limits: CheckedLimits, summary: Summary) -> Bool {
  proved require are_possible(plan, summary.bounds)
  claim if result {
    every seen: BoundedPicture {
      if seen.picture.max_shift == summary.max_shift and shows_bounds(plan, seen, summary) {
        keeps_limits(limits.asked, seen)
      }
    }
  }

  limits.allow(summary.max_shift, bounds.by_zone(plan, summary.bounds))
}

fn summarize(
  plan: Plan,
  counts: [u32],
  danger_threshold: u32,
  budget: Budget,
  limits: CheckedLimits,
  totals: Totals,
  is_anchored: Bool,
) -> Packed fails EncodeError {
  claim if are_counts_of(plan, counts) and budget.message_bytes >= ample_bytes { succeeds }
  claim if are_counts_of(plan, counts) { succeeds or fails EncodeError.message_too_short }
  claim if succeeds {
    is_summary_of(plan, counts, danger_threshold, result.summary, result.draft)
      and are_possible(plan, result.summary.bounds)
      and result.summary.fits_in(plan, result.packing, budget.message_bytes)
  }

  Crowd { dense, ordinary, ordinary_cells } = split(plan, counts, danger_threshold)
  var gathering = gather(plan, ordinary, ordinary_cells, limits, totals, is_anchored)
  pack(plan, dense, edit gathering, budget) else fail :message_too_short
}

fn gather(
  plan: Plan,
  ordinary: [u32],
  take ordinary_cells: List<u32>,
  limits: CheckedLimits,
  totals: Totals,
  is_anchored: Bool,
) -> Gathering {
  proved require are_spots(ordinary, ordinary_cells)
  claim identical(result.plan, plan) and result.counts == ordinary

  // The marked zones start with their final dots, which already keep their limits.
  spots = totals.thinned(plan, ordinary_cells)
  var fixed = copy totals.spots
  if is_anchored {
    fixed += anchors.choose(plan, ordinary, zone => if totals.is_marked(zone) {
      none
    } else {
      limits.limit_in(zone)
    })
  }

  Gathering.new(plan, ordinary, spots, fixed, limits.named_ranks)
}

fn split(plan: Plan, counts: [u32], danger_threshold: u32) -> Crowd fails EncodeError {
  claim succeeds == are_counts_of(plan, counts)
  claim if succeeds {
    are_entries_of(plan, counts, dense_cells(counts, danger_threshold), result.dense)
      and result.ordinary == ordinary_counts(counts, danger_threshold)
      and are_spots(result.ordinary, result.ordinary_cells)
  }

  if counts.size != plan.zones.size { fail :wrong_cell_count(plan.zones.size, counts.size) }

  var crowd = Crowd { dense: [], ordinary: copy counts, ordinary_cells: [] }
  for cell, count in counts {
    invariant are_entries_of(
      plan,
      counts,
      range_list(0, cell).filter(done => counts[done] > danger_threshold),
      crowd.dense,
    )
    invariant every spot in crowd.ordinary_cells { spot < cell }

    if count == 0 { continue }

    // Such people are in no zone, so they could only be dropped or moved out of the wall.
    if plan.zones[cell] is none { fail :count_in_wall(cell % plan.width, cell / plan.width) }
    if count > danger_threshold {
      crowd.dense.push(Entry { rank: plan.ranks[cell], count })
      crowd.ordinary[cell] = 0
    } else {
      crowd.ordinary_cells.push(u32(cell))
    }
  }

  crowd
}
