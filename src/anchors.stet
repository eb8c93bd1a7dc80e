// Chooses anchors: occupied cells such that everybody who has a limit is within it of one.
//
// An anchor's dot is never merged away or moved. Everybody goes to their nearest dot, so the limits
// then hold whatever becomes of the other dots.

import ./plan { Plan, Zone }
import ./territories { for_each_neighbor }

// About this many cells are tried for each anchor, which keeps the time in step with the floor's
// size, whatever the limits.
const trials = 32

const too_far = u32.max_value()

data Reached { cell: u32, steps: u32 }

type Cover {
  plan: read Plan,
  counts: [u32],

  // For each cell, the steps to the nearest anchor, or `too_far` if that's over its limit.
  nearest: List<u32>,

  // What the latest search found, nearest first.
  reached: List<Reached> = [],

  // These are all false between searches.
  is_reached: List<Bool>,
}

// Returns the anchors, in no particular order. A zone that has no limit gets none.
pub fn choose(plan: Plan, counts: [u32], limit_in: fn(Zone) -> Int?) -> List<u32> {
  var cover = Cover {
    plan,
    counts,
    nearest: List.filled(counts.size, too_far),
    is_reached: List.filled(counts.size, false),
  }

  var anchors = List<u32>()
  for first, zone in plan.zones {
    if not cover.is_stranded(first) { continue }
    limit = limit_in(zone else panic("nobody is in a wall")) else continue

    // Working in from the room's far end leaves few gaps, and none along a lane.
    cover.search(first, counts.size)
    for cell in reverse cover.reached.map(each => each.cell) {
      if not cover.is_stranded(cell) { continue }
      anchor = cover.best_anchor_for(cell, limit)
      cover.search(anchor, limit)
      for each in cover.reached { cover.nearest[each.cell] = each.steps }
      anchors.push(anchor)
    }
  }

  anchors
}

// Whether the cell has people, and no anchor within their limit.
fn Cover.is_stranded(self, cell: Int) -> Bool { @counts[cell] > 0 and @nearest[cell] == too_far }

// Tries occupied cells within the limit of this one. The best serves the most stranded cells, and a
// tie goes to the one that their people walk least to.
fn Cover.best_anchor_for(edit self, cell: Int, limit: Int) -> u32 {
  @search(cell, limit)
  candidates = @reached.map(each => each.cell).filter(each => @counts[each] > 0)
  var best = u32(cell), best_score = (0, 0.0)
  for skipped in 0..candidates.size by candidates.size.ceil_div(trials) {
    candidate = candidates[candidates.size - 1 - skipped]
    @search(candidate, limit)
    var served = 0, walking = 0.0
    for each in @reached {
      if not @is_stranded(each.cell) { continue }
      served += 1
      walking += F64(@counts[each.cell]) * F64(each.steps)
    }

    if served > best_score.0 or (served == best_score.0 and walking < best_score.1) {
      (best, best_score) = (candidate, (served, walking))
    }
  }

  best
}

// Finds the cells within the limit that are nearer to `start` than to any anchor.
fn Cover.search(edit self, start: Int, limit: Int) {
  @reached.clear()
  @reach(start, 0)
  var head = 0
  while head < @reached.size and @reached[head].steps < limit {
    Reached { cell, steps } = @reached[head]
    head += 1
    for_each_neighbor(@plan.exits[cell], cell, @plan.width, next => {
      if not @is_reached[next] and steps + 1 < @nearest[next] { @reach(next, steps + 1) }
    })
  }

  for each in @reached { @is_reached[each.cell] = false }
}

inline fn Cover.reach(edit self, cell: Int, steps: u32) {
  @is_reached[cell] = true
  @reached.push(Reached { cell: u32(cell), steps })
}
