// Gathers the ordinary crowd into fewer and fewer dots, in rounds.
//
// A round merges some dots, centers them, and then gives each cell's whole count to the nearest dot
// that's left. That last part is exact, and it alone decides the counts and the shift that are
// sent.

import ./bits { Number }
import ./bounds { bound_in }
import ./centering
import ./merging { Merger }
import ./message { Entry, are_possible }
import ./plan { Plan, more_steps_do_too }
import ./rules { people_in }
import ./territories { Territories, are_spots }

// A link's length is overstated more with each merge, so a round leaves at least 1 dot in this
// many.
const max_shrink = 8

// Dots, in rising order of cell. Each stands on a cell that has some of the ordinary crowd.
pub data Draft {
  spots: List<u32>,
  entries: List<Entry>,
  max_shift: Number,
  bounds: List<Entry>,

  // For each cell that has people, the position of their dot.
  homes: ProofOnly<List<u32>>,
}

// Whether the draft's dots have just these people, and nobody is farther from theirs than its
// shift, or than their zone's bound.
pub spec fn Draft.is_fair(self, plan: Plan, counts: [u32]) -> Bool {
  opaque

  are_spots(counts, @spots)
    and @entries.size == @spots.size
    and (every dot, entry in @entries {
      plan.ranks.get(@spots[dot]) == entry.rank
        and entry.count > 0
        and entry.count == people_in(dot, counts, @homes, counts.size)
    })
    and can_walk_home(plan, counts, @spots, @homes, @max_shift)
    and are_possible(plan, @bounds)
    and keeps_bounds(plan, counts, @spots, @homes, @bounds)
}

pub spec fn keeps_bounds(
  plan: Plan,
  counts: [u32],
  spots: [u32],
  homes: [u32],
  entries: [Entry],
) -> Bool {
  every cell, count in counts {
    if count > 0
        and plan.zones.get(cell) is some(some(zone))
        and bound_in(plan, entries, zone) is some(steps) {
      cell < homes.size
        and homes[cell] < spots.size
        and plan.has_walk(cell, spots[homes[cell]], steps)
    }
  }
}

pub spec fn can_walk_home(
  plan: Plan,
  counts: [u32],
  spots: [u32],
  homes: [u32],
  steps: Int,
) -> Bool {
  every cell, count in counts {
    count == 0
      or (cell < homes.size
        and homes[cell] < spots.size
        and plan.has_walk(cell, spots[homes[cell]], steps))
  }
}

pub type Gathering {
  pub readonly plan: read Plan,

  // Each cell's count, or 0 if the cell is dense.
  pub readonly counts: [u32],

  // Cells that have a dot in every draft.
  anchors: List<u32>,

  // A rank in each zone that's to have a bound of its own, in rising order.
  named_ranks: [u32],

  pub readonly draft: Draft,

  // The drafts to go back to, and how many of the first rounds were all coarse. The drafts before
  // and after each of those are kept, and so is the one that the latest round started from.
  earlier: List<Draft>,
  coarse_rounds: Size,

  // These are always the draft's.
  territories: Territories,
}
  claim @draft.is_fair(@plan, @counts)
  claim every draft in @earlier { draft.is_fair(@plan, @counts) }

  // Coarse rounds are few, so however many others there are, the drafts take little memory.
  claim @earlier.size <= @coarse_rounds + 2

// Starts with a dot on each of these cells. Every cell with a count has to be able to reach one,
// and the anchors have to be among them.
pub fn Gathering.new(
  plan: Plan,
  counts: [u32],
  take spots: List<u32>,
  take anchors: List<u32> = [],
  named_ranks: [u32] = [],
) -> Gathering {
  proved require are_spots(counts, spots)
  claim identical(result.plan, plan) and result.counts == counts

  var territories = Territories.new(plan)
  draft = survey(plan, counts, named_ranks, spots, edit territories)
  Gathering {
    plan,
    counts,
    anchors,
    named_ranks,
    draft,
    earlier: [],
    coarse_rounds: 0,
    territories,
  }
}

// Runs a round that heads for `target` dots. Returns false if there was nothing left to merge.
pub fn Gathering.merge_toward(edit self, target: Size) -> Bool {
  size = @draft.spots.size
  var merger = Merger.new(@draft.entries.map(entry => entry.count))
  for anchor in @anchors { merger.pin(@territories.owners[anchor]) }
  @territories.for_each_link(@plan, link => merger.add(link))
  merger.merge(max(size - max(target, size / max_shrink), 1))

  var spots = List<u32>()
  for dot, spot in @draft.spots {
    if merger.has(dot) { spots.push(spot) }
  }

  if spots.size == size { return false }

  // Centering triples a round's searches, so it's skipped while most dots are still to be merged.
  if spots.size <= max(target, 1) or spots.size > size / max_shrink {
    spots = centering.centered(@plan, @counts, spots, @anchors, edit @territories)
  }

  next = survey(@plan, @counts, @named_ranks, spots, edit @territories)
  if @coarse_rounds == @earlier.size and is_coarse(@draft, target) { @coarse_rounds += 1 }
  @earlier.truncate(@coarse_rounds + 1)
  @earlier.push(replace(edit @draft, next))
  true
}

// A coarse round is held back by `max_shrink`, so it comes out the same whatever its target.
fn is_coarse(draft: Draft, target: Size) -> Bool { target < draft.spots.size / max_shrink }

// Starts over for a caller who will give each draft this target. The first rounds take the longest,
// so those that would come out the same again are kept.
pub fn Gathering.restart(edit self, target_for: fn(Draft) -> Size) {
  coarse = @earlier[..@coarse_rounds]
  kept = coarse.find_where(draft => not is_coarse(draft, target_for(draft))) else coarse.size
  @go_back_to(kept)
}

// Goes back to the latest kept draft that has more than this many dots, or returns false if none
// has.
pub fn Gathering.go_back_above(edit self, dots: Size) -> Bool {
  if @draft.spots.size > dots { return true }
  at = @earlier.find_last_where(draft => draft.spots.size > dots) else return false
  @go_back_to(at)
  true
}

// Undoes rounds until there are just this many earlier drafts.
fn Gathering.go_back_to(edit self, size: Size) {
  if size == @earlier.size { return }
  while @earlier.size > size { @draft = @earlier.pop() else never }
  @coarse_rounds = min(@coarse_rounds, size)
  @territories.flood(@plan, @draft.spots)
}

fn survey(
  plan: Plan,
  counts: [u32],
  named_ranks: [u32],
  take spots: List<u32>,
  edit territories: Territories,
) -> Draft {
  proved require are_spots(counts, spots)
  claim result.is_fair(plan, counts)

  territories.flood(plan, spots)
  spec homes = territories.owners
  var entries = spots.map(spot => Entry { rank: plan.ranks[spot], count: 0 }), max_shift = u32(0)
  for cell, count in counts {
    invariant entries.size == spots.size and every dot, entry in entries {
      plan.ranks.get(spots[dot]) == entry.rank
        and entry.count == people_in(dot, counts, homes, cell)
        and (spots[dot] >= cell or entry.count > 0)
    }

    invariant every done in 0..cell {
      counts[done] == 0
        or (done < homes.size and homes[done] < spots.size and territories.steps[done] <= max_shift)
    }

    if count == 0 { continue }
    entries[territories.owners[cell]].count += count
    max_shift = max(max_shift, territories.steps[cell])
  }

  prove every cell, count in counts {
    if count > 0 { plan.has_walk(cell, spots[homes[cell]], max_shift) }
  } by {
    more_steps_do_too(plan, cell, spots[homes[cell]], territories.steps[cell], max_shift)
  }

  zone_bounds = bounds.measure(plan, counts, territories.steps, named_ranks, max_shift)

  Draft { spots, entries, max_shift, bounds: zone_bounds, homes: proof_only(homes) }
}
