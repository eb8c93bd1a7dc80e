// Keeps the budget from deciding whether a crowd is sent.
//
// A message that can barely hold a dot suits only a few pictures, and the budget steers which ones
// the merging meets. So for such messages a picture is first sought over a fixed list of budgets.
// If there's none the crowd is refused, and otherwise any budget can fall back on it.

part of encoding

// Each budget that's tried costs a pass over the floor, so the search covers this many cells in
// all.
const search_cells = 1 << 23

// A gathering that's tried at one budget after another.
type Trial {
  gathering: Gathering,

  // Whether extra messages have failed to help. That doesn't depend on the budget, and is slow to
  // find out.
  is_cramped: Bool = false,
}

fn summarize_or_fall_back(
  plan: Plan,
  counts: [u32],
  danger_threshold: u32,
  budget: Budget,
  limits: CheckedLimits,
  totals: Totals,
) -> Packed fails EncodeError {
  fallback = fallback_for(plan, counts, danger_threshold, budget.message_bytes, limits, totals)
  if budget.messages == 1 and fallback is some(packed) { return packed }

  own = summarize_within_limits(
    plan, counts, danger_threshold, budget, limits, totals,
  ) catch :message_too_short {
    return fallback else panic("with no fallback, every budget has a picture of its own")
  }

  if own.packing.cuts.size <= budget.messages { own } else { fallback else own }
}

// Returns the picture for the first budget that gives one. It returns none if the messages can hold
// any dot, or the cells unmerged, since every budget then has a picture of its own.
fn fallback_for(
  plan: Plan,
  counts: [u32],
  danger_threshold: u32,
  message_bytes: Size,
  limits: CheckedLimits,
  totals: Totals,
) -> Packed? fails EncodeError {
  claim if are_counts_of(plan, counts) and message_bytes >= ample_bytes { succeeds }
  claim if are_counts_of(plan, counts) { succeeds or fails EncodeError.message_too_short }
  claim if succeeds and result is some(packed) {
    is_summary_of(plan, counts, danger_threshold, packed.summary, packed.draft)
      and are_possible(plan, packed.summary.bounds)
      and packed.summary.fits_in(plan, packed.packing, message_bytes)
      and is_allowed(plan, limits, packed.summary)
  }

  if message_bytes >= ample_bytes { return none }

  Crowd { dense, ordinary, ordinary_cells } = split(plan, counts, danger_threshold)
  people = counts.sum(count => Int(count))
  if message.largest_size(plan, people) <= 8 * message_bytes { return none }

  var free = Trial { gathering: gather(plan, ordinary, ordinary_cells, limits, totals, false) }
  unmerged = summary_of(dense, free.gathering.draft)

  // This is the last budget that `merge_less` tries.
  if unmerged.fit(plan, message_bytes, 1 << plan.floor_size.bit_width()) is :fits(_) { return none }

  var anchored = Trial { gathering: gather(plan, ordinary, ordinary_cells, limits, totals, true) }
  distinct = distinct_budgets(plan, message_bytes, unmerged.entry_count() + limits.named_ranks.size)
  tried = min(distinct, max(search_cells / plan.zones.size, 1))
  for messages in List.filled_by(tried, i => i + 1) + [max_cells] {
    budget = Budget { message_bytes, messages }
    loose = free.at(plan, dense, budget) else continue
    if is_allowed(plan, limits, loose.summary) { return loose }

    packed = anchored.at(plan, dense, budget) else continue
    if not is_allowed(plan, limits, packed.summary) { panic("anchors keep every limit") }
    return packed
  }

  if tried == distinct { fail :message_too_short }

  // A budget that wasn't tried could still have met a picture that's a few bits shorter. Flat
  // coding usually saves more than that.
  flat =
    fewest_flat(plan, dense, edit anchored.gathering, message_bytes) else fail :message_too_short
  if not is_allowed(plan, limits, flat.summary) { panic("anchors keep every limit") }
  flat
}

// Returns a budget above which all come out alike, since they have more messages than there can be
// entries, or a header that leaves no space for one.
fn distinct_budgets(plan: Plan, message_bytes: Size, most_entries: Int) -> Int {
  var messages = 1
  while messages < most_entries {
    if message.smallest_size(plan, last_index: messages) > 8 * message_bytes { break }
    messages = min(2 * messages, most_entries)
  }

  messages
}

// Halves the dots until none can be merged, and returns the draft that takes the fewest messages in
// flat coding, or none if none fits.
fn fewest_flat(
  plan: Plan,
  dense: [Entry],
  edit gathering: Gathering,
  message_bytes: Size,
) -> Packed? {
  claim if result is some(packed) { packed.is_valid(plan, dense, gathering, message_bytes) }

  gathering.restart(draft => draft.spots.size / 2)
  any_number = Budget { message_bytes, messages: max_cells }
  var best: Packed? = none
  loop {
    if attempt(plan, dense, gathering.draft, any_number, is_flat: true) is :fits(packed)
        and packed.packing.cuts.size < (best?.packing.cuts.size else Int.max_value()) {
      best = packed
    }

    if not gathering.merge_toward(gathering.draft.spots.size / 2) { return best }
  }
}

// Returns none if the messages are too short.
fn Trial.at(edit self, plan: Plan, dense: [Entry], budget: Budget) -> Packed? {
  claim if result is some(packed) {
    packed.is_valid(plan, dense, @gathering, budget.message_bytes)
  }

  if @is_cramped and merge_to_fit(plan, dense, edit @gathering, budget) is none { return none }
  packed = pack(plan, dense, edit @gathering, budget)
  if packed is none { @is_cramped = true }
  packed
}
