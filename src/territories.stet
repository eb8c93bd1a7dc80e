// Gives each cell to the spot that's nearest on foot. A spot is the cell where a dot stands.

import ./plan { Plan, east_exit, north_exit, south_exit, steps_lead_back, west_exit }

pub const nobody = u32.max_value()

// It's made once and flooded many times, to reuse its memory.
pub type Territories {
  // For each cell, the position of its spot in the list of spots, or `nobody` if none can reach it.
  pub readonly owners: List<u32>,

  // For each cell that has an owner, how far away that is.
  pub readonly steps: List<u32>,

  queue: List<u32>,
}

// Two spots whose territories touch, and the length of a walk between them.
pub data Link { a: u32, b: u32, steps: F32 }

pub fn Territories.new(plan: Plan) -> Territories {
  cells = List.filled(plan.exits.size, u32(0))
  Territories { owners: cells, steps: cells, queue: cells }
}

// Whether each cell that has an owner can walk to that spot, in the steps that it's said to take.
pub spec fn are_walks(plan: Plan, spots: [u32], owners: [u32], steps: [u32]) -> Bool {
  owners.size == steps.size and every cell, owner in owners {
    owner == nobody or (owner < spots.size and plan.has_walk(cell, spots[owner], steps[cell]))
  }
}

// Whether the spots are in rising order, and each stands on a cell that has people.
pub spec fn are_spots(counts: [u32], spots: [u32]) -> Bool {
  every j, spot in spots {
    spot < counts.size and counts[spot] > 0 and every i in 0..j { spots[i] < spot }
  }
}

// Whether each spot is its own owner.
pub spec fn own_themselves(spots: [u32], owners: [u32]) -> Bool {
  every spot in spots {
    spot < owners.size and owners[spot] != nobody and spots.get(owners[spot]) == spot
  }
}

// Searches breadth first from all the spots at once. A tie goes to the spot that's listed first.
pub fn Territories.flood(edit self, plan: Plan, spots: [u32]) {
  claim are_walks(plan, spots, @owners, @steps) and own_themselves(spots, @owners)

  spread(plan, spots, edit @owners, edit @steps, edit @queue, (_, _) => true)
}

// Keeps the borders, and measures `steps` anew from a given cell of each territory, by walks that
// stay inside it. Links mean nothing then, until the next flood.
pub fn Territories.measure_from(edit self, plan: Plan, starts: [u32]) {
  var reached_by = List.filled(@owners.size, nobody)
  spread(plan, starts, edit reached_by, edit @steps, edit @queue, (cell, next) => {
    @owners[next] == @owners[cell]
  })
}

// Gives each cell to the nearest start, by the steps that `may_step` allows.
inline fn spread(
  plan: Plan,
  starts: [u32],
  edit owners: [u32],
  edit steps: [u32],
  edit queue: [u32],
  may_step: pure fn(Int, Int) -> Bool,
) {
  require starts.size < nobody, owners.size == steps.size
  claim are_walks(plan, starts, owners, steps) and own_themselves(starts, owners)

  owners.fill(nobody)
  for owner, start in starts {
    invariant are_walks(plan, starts, owners, steps)
    invariant every i in 0..owner {
      starts[i] < owners.size
        and owners[starts[i]] != nobody
        and starts.get(owners[starts[i]]) == starts[i]
    }

    (owners[start], steps[start]) = (u32(owner), 0)
  }

  queue[..starts.size].copy_from(starts)

  var head = 0, tail = starts.size
  while head < tail {
    invariant are_walks(plan, starts, owners, steps) and own_themselves(starts, owners)
    invariant tail <= queue.size
      and every i in 0..tail { queue[i] < owners.size and owners[queue[i]] != nobody }

    cell = Int(queue[head])
    head += 1
    (owner, next_steps) = (owners[cell], steps[cell] + 1)
    for_each_neighbor(plan.exits[cell], cell, plan.width, next => {
      proof steps_lead_back(plan, cell, next)
      prove plan.has_walk(next, starts[owner], next_steps)
      if owners[next] == nobody and may_step(cell, next) {
        (owners[next], steps[next]) = (owner, next_steps)
        queue[tail] = u32(next)
        tail += 1
      }
    })
  }
}

pub inline fn for_each_neighbor(exits: u8, cell: Int, width: Int, visit: fn(Int)) {
  if exits & north_exit != 0 { visit(cell - width) }
  if exits & west_exit != 0 { visit(cell - 1) }
  if exits & east_exit != 0 { visit(cell + 1) }
  if exits & south_exit != 0 { visit(cell + width) }
}

// Visits a link for each step that crosses a border. Among them is every spot's shortest walk to
// another spot, and there are none only if no spot can reach another.
pub inline fn Territories.for_each_link(self, plan: Plan, visit: fn(Link)) {
  for cell, exits in plan.exits {
    if exits & east_exit != 0 { @visit_border(cell, cell + 1, visit) }
    if exits & south_exit != 0 { @visit_border(cell, cell + plan.width, visit) }
  }
}

inline fn Territories.visit_border(self, cell: Int, next: Int, visit: fn(Link)) {
  (a, b) = (@owners[cell], @owners[next])
  if a != b {
    visit(Link { a, b, steps: F32(@steps[cell] + 1 + @steps[next]) })
  }
}
