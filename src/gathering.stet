// Gathers the ordinary crowd into fewer and fewer dots, in rounds.
//
// A round merges some dots, centers them, and then gives each cell's whole count to the nearest dot
// that's left. That last part is exact, and it alone decides the counts and the shift that are
// sent.

import ./centering
import ./merging { Merger }
import ./message { Entry }
import ./numbers { Number }
import ./plan { Plan }
import ./territories { Territories }

// A link's length is overstated more with each merge, so a round leaves at least 1 dot in this
// many.
const max_shrink = 8

// Dots, in rising order of cell. Each stands on a cell that has some of the ordinary crowd.
pub data Draft { sites: List<u32>, entries: List<Entry>, max_shift: Number }

pub type Gathering {
  plan: read Plan,

  // Each cell's count, or 0 if the cell is dense.
  counts: [u32],

  pub readonly draft: Draft,
  earlier: List<Draft>,

  // These are always the draft's.
  territories: Territories,
}

// Starts with a dot on each of these cells. Every cell with a count has to be able to reach one.
pub fn Gathering.new(plan: Plan, counts: [u32], take sites: List<u32>) -> Gathering {
  var territories = Territories.new(plan)
  draft = survey(plan, counts, sites, edit territories)
  Gathering { plan, counts, draft, earlier: [], territories }
}

// Runs a round that heads for `target` dots. Returns false if there was nothing left to merge.
pub fn Gathering.merge_toward(edit self, target: Size) -> Bool {
  size = @draft.sites.size
  var merger = Merger.new(@draft.entries.map(entry => entry.count))
  @territories.for_each_link(@plan, link => merger.add(link))
  merger.merge(max(size - max(target, size / max_shrink), 1))

  var sites = List<u32>()
  for dot, site in @draft.sites {
    if merger.has(dot) { sites.push(site) }
  }

  if sites.size == size { return false }

  // Centering triples a round's searches, so it's skipped while most dots are still to be merged.
  if sites.size <= max(target, 1) or sites.size > size / max_shrink {
    sites = centering.centered(@plan, @counts, sites, edit @territories)
  }

  next = survey(@plan, @counts, sites, edit @territories)
  @earlier.push(replace(edit @draft, next))
  true
}

// Undoes rounds until the draft passes the test, or none are left to undo.
pub fn Gathering.rewind_until(edit self, is_far_enough: fn(Draft) -> Bool) {
  while not is_far_enough(@draft) { @draft = @earlier.pop() else break }
  @territories.flood(@plan, @draft.sites)
}

fn survey(
  plan: Plan,
  counts: [u32],
  take sites: List<u32>,
  edit territories: Territories,
) -> Draft {
  territories.flood(plan, sites)
  var entries = sites.map(site => Entry { rank: plan.ranks[site], count: 0 }), max_shift = u32(0)
  for cell, count in counts {
    if count == 0 { continue }
    entries[territories.owners[cell]].count += count
    max_shift = max(max_shift, territories.steps[cell])
  }

  Draft { sites, entries, max_shift }
}
