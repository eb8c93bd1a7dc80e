// Gathers the ordinary crowd into fewer and fewer dots, in rounds.
//
// A round merges some dots, centers them, and then gives each cell's whole count to the nearest dot
// that's left. That last part is exact, and it alone decides the counts and the shift that are
// sent.

import ./centering
import ./merging { Merger }
import ./message { Entry }
import ./numbers { Number }
import ./plan { Plan }
import ./territories { Territories }

// A link's length is overstated more with each merge, so a round leaves at least 1 dot in this
// many.
const max_shrink = 8

// Dots, in rising order of cell. Each stands on a cell that has some of the ordinary crowd.
pub data Draft { sites: List<u32>, entries: List<Entry>, max_shift: Number }

pub type Gathering {
  plan: read Plan,

  // Each cell's count, or 0 if the cell is dense.
  counts: [u32],

  pub readonly draft: Draft,

  // The drafts before this one, and how many of the first rounds were all coarse.
  earlier: List<Draft>,
  coarse_rounds: Size,

  // These are always the draft's.
  territories: Territories,
}

// Starts with a dot on each of these cells. Every cell with a count has to be able to reach one.
pub fn Gathering.new(plan: Plan, counts: [u32], take sites: List<u32>) -> Gathering {
  var territories = Territories.new(plan)
  draft = survey(plan, counts, sites, edit territories)
  Gathering { plan, counts, draft, earlier: [], coarse_rounds: 0, territories }
}

// Runs a round that heads for `target` dots. Returns false if there was nothing left to merge.
pub fn Gathering.merge_toward(edit self, target: Size) -> Bool {
  size = @draft.sites.size
  var merger = Merger.new(@draft.entries.map(entry => entry.count))
  @territories.for_each_link(@plan, link => merger.add(link))
  merger.merge(max(size - max(target, size / max_shrink), 1))

  var sites = List<u32>()
  for dot, site in @draft.sites {
    if merger.has(dot) { sites.push(site) }
  }

  if sites.size == size { return false }

  // Centering triples a round's searches, so it's skipped while most dots are still to be merged.
  if sites.size <= max(target, 1) or sites.size > size / max_shrink {
    sites = centering.centered(@plan, @counts, sites, edit @territories)
  }

  next = survey(@plan, @counts, sites, edit @territories)
  if @coarse_rounds == @earlier.size and is_coarse(@draft, target) { @coarse_rounds += 1 }
  @earlier.push(replace(edit @draft, next))
  true
}

// A coarse round is held back by `max_shrink`, so it comes out the same whatever its target.
fn is_coarse(draft: Draft, target: Size) -> Bool { target < draft.sites.size / max_shrink }

// Starts over for a caller who will give each draft this target. The first rounds take the longest,
// so those that would come out the same again are kept.
pub fn Gathering.restart(edit self, target_for: fn(Draft) -> Size) {
  @coarse_rounds = @earlier[..@coarse_rounds].find_where(
    draft => not is_coarse(draft, target_for(draft))
  ) else @coarse_rounds

  if @coarse_rounds == @earlier.size { return }
  while @earlier.size > @coarse_rounds { @draft = @earlier.pop() else never }
  @territories.flood(@plan, @draft.sites)
}

fn survey(
  plan: Plan,
  counts: [u32],
  take sites: List<u32>,
  edit territories: Territories,
) -> Draft {
  territories.flood(plan, sites)
  var entries = sites.map(site => Entry { rank: plan.ranks[site], count: 0 }), max_shift = u32(0)
  for cell, count in counts {
    if count == 0 { continue }
    entries[territories.owners[cell]].count += count
    max_shift = max(max_shift, territories.steps[cell])
  }

  Draft { sites, entries, max_shift }
}
