// Merges a crowd's dots until they fit a budget. Nothing here looks at the limits.

part of encoding

// A round that nearly fits still merges at least 1 dot in this many. Otherwise a large budget could
// be approached a dot at a time.
const finest_round = 64

// A picture that's ready to write: its summary, how that's cut into messages, and the draft that it
// was made from.
data Packed { summary: Summary, packing: Packing, draft: ProofOnly<Draft> }

spec fn Packed.is_valid(
  self,
  plan: Plan,
  dense: [Entry],
  gathering: Gathering,
  message_bytes: Int,
) -> Bool {
  @summary.fits_in(plan, @packing, message_bytes)
    and @is_fair(gathering.plan, dense, gathering.counts)
}

spec fn Packed.is_picture_of(self, crowd: Crowd, message_bytes: Int) -> Bool {
  @summary.fits_in(crowd.plan, @packing, message_bytes)
    and @is_fair(crowd.plan, crowd.dense, crowd.ordinary)
    and are_possible(crowd.plan, @summary.bounds)
}

// Whether the summary is these dense cells, and a fair draft of these ordinary counts.
spec fn Packed.is_fair(self, plan: Plan, dense: [Entry], ordinary: [u32]) -> Bool {
  @draft.is_fair(plan, ordinary)
    and @summary.dense == dense
    and @summary.ordinary == @draft.entries
    and @summary.max_shift == @draft.max_shift
    and @summary.bounds == @draft.bounds
}

// Whether the picture takes no extra message.
fn Packed.meets(self, budget: Budget) -> Bool { @packing.cuts.size <= budget.messages }

// If a draft overflows, this has an estimate of how many ordinary dots would fit.
type Attempt = fits(Packed) | overflows(Int)

// Merges the crowd until it fits the budget, or as few extra messages as can be found. Returns
// none if the messages are too short.
fn pack(plan: Plan, dense: [Entry], edit gathering: Gathering, budget: Budget) -> Packed? {
  claim if budget.message_bytes >= ample_bytes { result is not none }
  claim if result is some(packed) {
    packed.is_valid(plan, dense, gathering, budget.message_bytes)
  }

  // Unmerged, each message has a dot, so more messages than cells would be no use.
  usable = Budget { ..budget, messages: min(budget.messages, max_cells) }
  fitted = merge_to_fit(plan, dense, edit gathering, usable)
    else try exceed_budget(plan, dense, edit gathering, usable)
  allowed = Budget { ..usable, messages: max(usable.messages, fitted.packing.cuts.size) }
  add_detail(plan, dense, edit gathering, allowed, fitted)
}

// Returns none if the dots don't fit even when all that can be merged has been. The answer doesn't
// depend on the budgets that the gathering was used for before.
fn merge_to_fit(plan: Plan, dense: [Entry], edit gathering: Gathering, budget: Budget) -> Packed? {
  claim if result is some(packed) {
    packed.is_valid(plan, dense, gathering, budget.message_bytes)
  }

  gathering.restart(draft => {
    match attempt(plan, dense, draft, budget) {
      :fits(_) => draft.spots.size
      :overflows(dots_that_fit) => next_target(draft, dots_that_fit)
    }
  })

  merge_on(plan, dense, edit gathering, budget)
}

// Does the same, but carries on from the gathering's current draft.
fn merge_on(plan: Plan, dense: [Entry], edit gathering: Gathering, budget: Budget) -> Packed? {
  claim if result is some(packed) {
    packed.is_valid(plan, dense, gathering, budget.message_bytes)
  }

  loop {
    match attempt(plan, dense, gathering.draft, budget) {
      :fits(packed) => return packed
      :overflows(dots_that_fit) => {
        if not gathering.merge_toward(next_target(gathering.draft, dots_that_fit)) { return none }
      }
    }
  }
}

fn next_target(draft: Draft, dots_that_fit: Int) -> Size {
  min(dots_that_fit, draft.spots.size - draft.spots.size / finest_round)
}

// A round aims at the dots that would fit if they stayed the same size, and merges far too many if
// they shrink. While over a quarter of a message is unused, this goes back and merges half as many.
fn add_detail(
  plan: Plan,
  dense: [Entry],
  edit gathering: Gathering,
  budget: Budget,
  take fitted: Packed,
) -> Packed {
  proved require fitted.is_valid(plan, dense, gathering, budget.message_bytes)
  claim result.is_valid(plan, dense, gathering, budget.message_bytes)

  // Detail never costs a further message.
  claim result.packing.cuts.size <= max(budget.messages, old fitted.packing.cuts.size)

  var best = fitted
  while best.packing.cuts.size < budget.messages
      or best.packing.spare_bits / 8 > budget.message_bytes / 4 {
    dots = best.summary.ordinary.size
    if not gathering.go_back_above(dots) { break }
    gap = gathering.draft.spots.size - dots
    if gap > 1 and not gathering.merge_toward(dots + gap / 2) {
      panic("a draft with more dots than another has some to merge")
    }

    if attempt(plan, dense, gathering.draft, budget) is :fits(packed) {
      best = packed
    } else if gathering.draft.entries.size == dots + 1 {
      break
    }
  }

  best
}

// Looks for the fewest messages that will do, once `merge_to_fit` has missed the budget. The cells
// that dots end up on affect their size, and depend on the budget that was aimed at. So this starts
// over from a budget of one, or a larger budget could take more messages than a smaller one.
fn exceed_budget(plan: Plan, dense: [Entry], edit gathering: Gathering, missed: Budget) -> Packed? {
  claim if result is some(packed) {
    packed.is_valid(plan, dense, gathering, missed.message_bytes)
  }

  single = Budget { ..missed, messages: 1 }
  if missed.messages > 1 and merge_to_fit(plan, dense, edit gathering, single) is some(packed) {
    return packed
  }

  entries = dense.size + gathering.draft.entries.size + gathering.draft.bounds.size
  one_each = Budget { ..missed, messages: max(entries, 1) }
  var best = if attempt(plan, dense, gathering.draft, one_each) is :fits(fully_merged) {
    // Any space that's left is spent on detail.
    enough = Budget { ..missed, messages: fully_merged.packing.cuts.size }
    merge_to_fit(plan, dense, edit gathering, enough) else fully_merged
  } else {
    try merge_less(plan, dense, edit gathering, missed.message_bytes)
  }

  // More dots can take fewer bits, since their counts and their shift are smaller.
  while best.one_less(missed) is some(tighter) {
    best = merge_to_fit(plan, dense, edit gathering, tighter) else break

    // Starting over for each message that's saved would repeat all the rounds so far.
    while best.one_less(missed) is some(next) {
      best = merge_on(plan, dense, edit gathering, next) else break
    }
  }

  best
}

// Returns the budget that's one message short of this picture, unless that leaves none.
fn Packed.one_less(self, budget: Budget) -> Budget? {
  Budget { ..budget, messages: try MessageCount.of(@packing.cuts.size - 1) }
}

// A dot grows with its count, and a header with the shift, so a message that can't hold a fully
// merged dot may still hold smaller ones. This doubles the budget until it's met, or has a message
// for each cell.
fn merge_less(
  plan: Plan,
  dense: [Entry],
  edit gathering: Gathering,
  message_bytes: Size,
) -> Packed? {
  claim if result is some(packed) { packed.is_valid(plan, dense, gathering, message_bytes) }

  for width in 1..=plan.floor_size.bit_width() {
    budget = Budget { message_bytes, messages: 1 << width }
    if merge_to_fit(plan, dense, edit gathering, budget) is some(packed) { return packed }
  }

  none
}

fn summary_of(dense: [Entry], draft: Draft) -> Summary {
  Summary { dense, ordinary: draft.entries, max_shift: draft.max_shift, bounds: draft.bounds }
}

// Tries to cut the dense cells and a draft of the rest into the budget's messages.
fn attempt(
  plan: Plan,
  dense: [Entry],
  draft: Draft,
  budget: Budget,
  is_flat: Bool = false,
) -> Attempt {
  summary = summary_of(dense, draft)
  match summary.fit(plan, budget.message_bytes, budget.messages, is_flat) {
    :fits(packing) => :fits(Packed { summary, packing, draft: proof_only(draft) })
    :overflows(dots_that_fit) => :overflows(dots_that_fit)
  }
}
