// Chooses anchors: occupied cells such that everybody who has a limit is within it of one.
//
// An anchor's dot is never merged away or moved. Everybody goes to their nearest dot, so the limits
// then hold whatever becomes of the other dots.

import ./plan { Plan, Zone }
import ./territories { for_each_neighbor }

// Trying every cell for each anchor would take too long under a wide limit. So each sample has
// this many at most, and the next is from a radius that's `closer` times smaller.
const trials = 32
const closer = 3

// In a ring, each cell that's tried as the only anchor rules out few others, and trying them all
// could take hours. So the search gives up after this many.
const lone_trials = 64

const too_far = u32.max_value()

data Reached { cell: u32, steps: u32 }

// How many stranded cells an anchor would serve, and how many steps their people would take in all.
data Score { served: Int = 0, walking: F64 = 0.0 }

type Cover {
  plan: read Plan,
  counts: [u32],
  anchors: List<u32> = [],

  // For each cell, the steps to the nearest anchor, or `too_far` if that's over its limit.
  nearest: List<u32>,

  // What the latest search found, nearest first.
  reached: List<Reached> = [],

  // These are all false between searches.
  is_reached: List<Bool>,
}

// Returns the anchors, in no particular order. A piece that has no limit gets none.
pub fn choose(plan: Plan, counts: [u32], limit_in: fn(Zone) -> Int?) -> List<u32> {
  var cover = Cover.new(plan, counts)
  cover.serve_stranded(limit_in)
  cover.anchors
}

// Makes anchors of dots that each stand for a whole piece. A dot that would break its limit moves
// to where it doesn't, and if no such cell is found, its piece gets the anchors that `choose`
// gives.
pub fn from_lone_dots(
  plan: Plan,
  counts: [u32],
  spots: [u32],
  limit_in: fn(Zone) -> Int?,
) -> List<u32> {
  var cover = Cover.new(plan, counts)
  for spot in spots {
    limit = limit_in(plan.zones[spot] else panic("nobody is in a wall")) else Int.max_value()
    if cover.lone_anchor_near(spot, limit) is some(anchor) { cover.add(anchor, limit) }
  }

  cover.serve_stranded(limit_in)
  cover.anchors
}

fn Cover.new(plan: Plan, counts: [u32]) -> Cover {
  Cover {
    plan,
    counts,
    nearest: List.filled(counts.size, too_far),
    is_reached: List.filled(counts.size, false),
  }
}

// Adds anchors until nobody who has a limit is stranded.
fn Cover.serve_stranded(edit self, limit_in: fn(Zone) -> Int?) {
  for first in 0..@counts.size {
    if not @is_stranded(first) { continue }
    limit = limit_in(@plan.zones[first] else panic("nobody is in a wall")) else continue

    // Working in from the piece's far end leaves few gaps, and none along a lane.
    @search(first, @counts.size)
    for cell in reverse @reached.map(each => each.cell) {
      if not @is_stranded(cell) { continue }
      anchor = @best_anchor_for(cell, limit)
      @add(anchor, limit)
    }
  }
}

fn Cover.add(edit self, anchor: u32, limit: Int) {
  @search(anchor, limit)
  for each in @reached { @nearest[each.cell] = each.steps }
  @anchors.push(anchor)
}

// Returns the occupied cell nearest this one that has the whole piece's people within the limit, or
// none if no such cell is found. The piece mustn't have an anchor yet.
fn Cover.lone_anchor_near(edit self, cell: u32, limit: Int) -> u32? {
  @search(cell, @counts.size)
  var candidates = @reached.map(each => each.cell).filter(each => @counts[each] > 0)
  for _ in 0..lone_trials {
    candidate = try candidates.first()
    @search(candidate, @counts.size)
    Reached { cell: farthest, steps } =
      @reached.last_where(each => @counts[each.cell] > 0) else panic("a candidate has people")
    if steps <= limit { return candidate }

    // Whoever is too far from this candidate usually rules out many others.
    @search(farthest, limit)
    for each in @reached { @is_reached[each.cell] = true }
    candidates.retain(each => @is_reached[each])
    for each in @reached { @is_reached[each.cell] = false }
  }

  none
}

// Whether the cell has people, and no anchor within their limit.
fn Cover.is_stranded(self, cell: Int) -> Bool { @counts[cell] > 0 and @nearest[cell] == too_far }

// Tries a sample of the occupied cells within the limit of this one, and then looks ever more
// closely around the best so far.
fn Cover.best_anchor_for(edit self, cell: Int, limit: Int) -> u32 {
  var best = u32(cell), best_score = Score {}, radius = limit
  loop {
    @search(best, radius)
    radius = @reached[@reached.size - 1].steps / closer
    candidates = @reached.map(each => each.cell).filter(each => @counts[each] > 0)
    for skipped in 0..candidates.size by candidates.size.ceil_div(trials) {
      candidate = candidates[candidates.size - 1 - skipped]
      score = @score(candidate, cell, limit) else continue
      if score.beats(best_score) { (best, best_score) = (candidate, score) }
    }

    if candidates.size <= trials { return best }
  }
}

// Returns what an anchor on the candidate would do, or none if it would leave this cell stranded.
fn Cover.score(edit self, candidate: u32, cell: Int, limit: Int) -> Score? {
  @search(candidate, limit)
  var score = Score {}, serves_cell = false
  for each in @reached {
    if not @is_stranded(each.cell) { continue }
    if each.cell == cell { serves_cell = true }
    score.served += 1
    score.walking += F64(@counts[each.cell]) * F64(each.steps)
  }

  if serves_cell { score } else { none }
}

fn Score.beats(self, other: Score) -> Bool {
  @served > other.served or (@served == other.served and @walking < other.walking)
}

// Finds the cells within the limit that are nearer to `start` than to any anchor.
fn Cover.search(edit self, start: Int, limit: Int) {
  @reached.clear()
  @reach(start, 0)
  var head = 0
  while head < @reached.size and @reached[head].steps < limit {
    Reached { cell, steps } = @reached[head]
    head += 1
    for_each_neighbor(@plan.exits[cell], cell, @plan.width, next => {
      if not @is_reached[next] and steps + 1 < @nearest[next] { @reach(next, steps + 1) }
    })
  }

  for each in @reached { @is_reached[each.cell] = false }
}

inline fn Cover.reach(edit self, cell: Int, steps: u32) {
  @is_reached[cell] = true
  @reached.push(Reached { cell: u32(cell), steps })
}
