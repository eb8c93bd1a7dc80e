// Keeps the budget from deciding whether a crowd is sent.
//
// A message that can barely hold a dot suits only a few pictures, and the budget steers which ones
// the merging meets. So for such messages a picture is first sought over a fixed list of budgets.
// If there's none the crowd is refused, and otherwise any budget can fall back on it.

part of encoding

// Each budget that's tried costs a pass over the floor, so the search covers this many cells in
// all.
const search_cells = 1 << 23

// A gathering that's tried at one budget after another.
type Trial {
  gathering: Gathering,

  // Whether extra messages have failed to help. That doesn't depend on the budget, and is slow to
  // find out.
  is_cramped: Bool = false,
}

spec fn Trial.is_of(self, crowd: Crowd) -> Bool {
  identical(@gathering.plan, crowd.plan) and @gathering.counts == crowd.ordinary
}

// Whether the messages are so short that some budget may have no picture of its own. They aren't if
// they can hold any dot, or the cells unmerged.
fn Crowd.needs_fallback(self, message_bytes: Size) -> Bool {
  if message_bytes >= ample_bytes { return false }
  if message.largest_size(@plan, @people()) <= 8 * message_bytes { return false }

  // This is the last budget that `merge_less` tries.
  enough = Budget { message_bytes, messages: 1 << @plan.floor_size.bit_width() }
  attempt(@plan, @dense, @gather(is_anchored: false).draft, enough) is :overflows(_)
}

// Returns the picture of the first budget that has one. If the search finds none but had to leave
// some budgets out, it's a picture in flat coding. Returns none if the messages are too short.
fn Crowd.fallback(self, message_bytes: Size) -> Packed? {
  claim if result is some(packed) {
    packed.is_picture_of(self, message_bytes) and @allows(packed.summary)
  }

  var anchored = Trial { gathering: @gather(is_anchored: true) }
  distinct = @distinct_budgets(message_bytes)
  tried = min(distinct, max(search_cells / @plan.zones.size, 1))
  if @search(message_bytes, tried, edit anchored) is some(packed) { return packed }
  if tried == distinct { return none }

  // A budget that wasn't tried could still have met a picture that's a few bits shorter. Flat
  // coding usually saves more than that.
  @checked(try fewest_flat(@plan, @dense, edit anchored.gathering, message_bytes))
}

// Tries each budget up to `last`, and then the largest, until one has a picture.
fn Crowd.search(self, message_bytes: Size, last: Size, edit anchored: Trial) -> Packed? {
  proved require anchored.is_of(self)
  claim anchored.is_of(self)
  claim if result is some(packed) {
    packed.is_picture_of(self, message_bytes) and @allows(packed.summary)
  }

  var free = Trial { gathering: @gather(is_anchored: false) }
  for messages in List.filled_by(last, i => i + 1) + [max_cells] {
    budget = Budget { message_bytes, messages }
    found = @keeping_limits(free.at(self, budget), () => anchored.at(self, budget))
    if found is some(packed) { return packed }
  }

  none
}

// Returns a budget above which all come out alike, since they have more messages than there can be
// entries, or a header that leaves no space for one.
fn Crowd.distinct_budgets(self, message_bytes: Size) -> Int {
  most_entries = @dense.size + @first_spots.size + @limits.named_ranks.size
  var messages = 1
  while messages < most_entries {
    if message.smallest_size(@plan, last_index: messages) > 8 * message_bytes { break }
    messages = min(2 * messages, most_entries)
  }

  messages
}

// Halves the dots until none can be merged, and returns the draft that takes the fewest messages in
// flat coding, or none if none fits.
fn fewest_flat(
  plan: Plan,
  dense: [Entry],
  edit gathering: Gathering,
  message_bytes: Size,
) -> Packed? {
  claim if result is some(packed) { packed.is_valid(plan, dense, gathering, message_bytes) }

  gathering.restart(draft => draft.spots.size / 2)
  any_number = Budget { message_bytes, messages: max_cells }
  var best: Packed? = none
  loop {
    if attempt(plan, dense, gathering.draft, any_number, is_flat: true) is :fits(packed)
        and packed.packing.cuts.size < (best?.packing.cuts.size else Int.max_value()) {
      best = packed
    }

    if not gathering.merge_toward(gathering.draft.spots.size / 2) { return best }
  }
}

// Returns none if the messages are too short.
fn Trial.at(edit self, crowd: Crowd, budget: Budget) -> Packed? {
  proved require @is_of(crowd)
  claim @is_of(crowd)
  claim if result is some(packed) { packed.is_picture_of(crowd, budget.message_bytes) }

  if @is_cramped and merge_to_fit(crowd.plan, crowd.dense, edit @gathering, budget) is none {
    return none
  }

  packed = pack(crowd.plan, crowd.dense, edit @gathering, budget)
  if packed is none { @is_cramped = true }
  packed
}
