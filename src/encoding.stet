// The sender's side: turns counts into messages that fit a budget.

import ./gathering { Draft, Gathering }
import ./message { Entry }
import ./packing { Packing, Summary }
import ./plan { Plan, max_cells }
import ./territories { are_sites }

// A round that nearly fits still merges at least 1 dot in this many. Otherwise a large budget could
// be approached a dot at a time.
const finest_round = 64

pub type MessageCount = Int where it >= 1

// The most that one message can hold, and how many messages a picture should take.
pub data Budget { message_bytes: Size, messages: MessageCount = 1 }

// `extra_messages` is how many of the messages are over the budget. They all have to be sent.
pub data Encoded { messages: List<List<u8>>, extra_messages: Int, max_shift: Int }

pub type EncodeError = wrong_cell_count(Int, Int) | count_in_wall(Int, Int) | message_too_short

EncodeError is Shown {
  fn text(self) -> Text {
    match self {
      :wrong_cell_count(cells, given) => "the plan has {cells} cells, but {given} counts were given"
      :count_in_wall(x, y) => "people were counted at ({x}, {y}), which is a wall"
      :message_too_short => "message_bytes is too small for a header and one dot"
    }
  }
}

// The counts, split at the danger threshold.
data Crowd { dense: List<Entry>, ordinary_counts: List<u32>, ordinary_cells: List<u32> }

// A summary, and how it's cut into messages.
data Packed { summary: Summary, packing: Packing }

pub fn encode(
  plan: Plan,
  counts: [u32],
  danger_threshold: u32,
  budget: Budget,
  serial: u8,
) -> Encoded fails EncodeError {
  claim if succeeds {
    every bytes in result.messages { bytes.size <= budget.message_bytes }
  }

  claim if succeeds {
    result.extra_messages == max(result.messages.size - budget.messages, 0)
  }

  Crowd { dense, ordinary_counts, ordinary_cells } = split(plan, counts, danger_threshold)
  var gathering = Gathering.new(plan, ordinary_counts, ordinary_cells)

  // Each message has a dot, so more messages than cells would be no use.
  usable = Budget { ..budget, messages: min(budget.messages, max_cells) }
  packed = merge_to_fit(plan, dense, edit gathering, usable)
    else exceed_budget(plan, dense, edit gathering, usable)

  Encoded {
    messages: packed.summary.write(plan, serial, packed.packing),
    extra_messages: max(packed.packing.cuts.size - budget.messages, 0),
    max_shift: packed.summary.max_shift,
  }
}

fn split(plan: Plan, counts: [u32], danger_threshold: u32) -> Crowd fails EncodeError {
  claim if succeeds { are_sites(result.ordinary_counts, result.ordinary_cells) }

  if counts.size != plan.zones.size { fail :wrong_cell_count(plan.zones.size, counts.size) }

  var crowd = Crowd { dense: [], ordinary_counts: copy counts, ordinary_cells: [] }
  for cell, count in counts {
    invariant crowd.ordinary_counts.size == counts.size
      and crowd.ordinary_counts[cell..] == counts[cell..]
    invariant are_sites(crowd.ordinary_counts, crowd.ordinary_cells)
    invariant every site in crowd.ordinary_cells { site < cell }

    if count == 0 { continue }

    // Such people are in no zone, so they could only be dropped or moved out of the wall.
    if plan.zones[cell] is none { fail :count_in_wall(cell % plan.width, cell / plan.width) }
    if count > danger_threshold {
      crowd.dense.push(Entry { rank: plan.ranks[cell], count })
      crowd.ordinary_counts[cell] = 0
    } else {
      crowd.ordinary_cells.push(u32(cell))
    }
  }

  crowd
}

// Returns none if the dots don't fit even when all that can be merged has been. The answer doesn't
// depend on the budgets that the gathering was used for before.
fn merge_to_fit(plan: Plan, dense: [Entry], edit gathering: Gathering, budget: Budget) -> Packed? {
  claim if result is some(packed) {
    packed.summary.fits_in(plan, packed.packing, budget.message_bytes)
  }

  gathering.restart(draft => {
    match summary_of(dense, draft).fit(plan, budget.message_bytes, budget.messages) {
      :fits(_) => draft.sites.size
      :overflows(room) => next_target(draft, room)
    }
  })

  loop {
    summary = summary_of(dense, gathering.draft)
    match summary.fit(plan, budget.message_bytes, budget.messages) {
      :fits(packing) => return Packed { summary, packing }
      :overflows(room) => {
        if not gathering.merge_toward(next_target(gathering.draft, room)) { return none }
      }
    }
  }
}

fn next_target(draft: Draft, room: Int) -> Size {
  min(room, draft.sites.size - draft.sites.size / finest_round)
}

// Finds the fewest messages that will do, once `merge_to_fit` has missed the budget. The cells that
// dots end up on affect their size, and depend on the budget that was aimed at. So this starts over
// from a budget of one, or a larger budget could take more messages than a smaller one.
fn exceed_budget(plan: Plan, dense: [Entry], edit gathering: Gathering, missed: Budget) -> Packed
    fails EncodeError {
  claim if succeeds {
    result.summary.fits_in(plan, result.packing, missed.message_bytes)
  }

  single = Budget { ..missed, messages: 1 }
  if missed.messages > 1 and merge_to_fit(plan, dense, edit gathering, single) is some(packed) {
    return packed
  }

  summary = summary_of(dense, gathering.draft)
  :fits(packing) = summary.fit(plan, missed.message_bytes, max_cells) else fail :message_too_short

  // Any space that's left is spent on detail.
  var best = merge_to_fit(plan, dense, edit gathering, Budget {
    ..missed,
    messages: packing.cuts.size,
  }) else Packed { summary, packing }

  // More dots can take fewer bits, since their counts and their shift are smaller.
  while best.packing.cuts.size > 1 {
    tighter = Budget { ..missed, messages: best.packing.cuts.size - 1 }
    best = merge_to_fit(plan, dense, edit gathering, tighter) else break
  }

  best
}

fn summary_of(dense: [Entry], draft: Draft) -> Summary {
  Summary { dense, ordinary: draft.entries, max_shift: draft.max_shift }
}
