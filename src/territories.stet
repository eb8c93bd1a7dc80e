// Gives each cell to the site that's nearest on foot. A site is the cell where a dot stands.

import ./plan { Plan, east_exit, north_exit, south_exit, west_exit }

pub const nobody = u32.max_value()

// It's made once and flooded many times, to reuse its memory.
pub type Territories {
  // For each cell, the position of its site in the list of sites, or `nobody` if none can reach it.
  pub readonly owners: List<u32>,

  // For each cell that has an owner, how far away that is.
  pub readonly steps: List<u32>,

  queue: List<u32>,
}

// Two sites whose territories touch, and the length of a walk between them.
pub data Link { a: u32, b: u32, steps: F32 }

pub fn Territories.new(plan: Plan) -> Territories {
  cells = List.filled(plan.exits.size, u32(0))
  Territories { owners: cells, steps: cells, queue: cells }
}

// Searches breadth first from all the sites at once. A tie goes to the site that's listed first.
pub fn Territories.flood(edit self, plan: Plan, sites: [u32]) {
  @owners.fill(nobody)
  for owner, site in sites { @owners[site] = u32(owner) }
  spread(plan, sites, edit @steps, edit @queue, (cell, next) => {
    if @owners[next] != nobody { return false }
    @owners[next] = @owners[cell]
    true
  })
}

// Keeps the borders, and measures `steps` anew from a given cell of each territory, by walks that
// stay inside it. Links mean nothing then, until the next flood.
pub fn Territories.measure_from(edit self, plan: Plan, starts: [u32]) {
  var is_reached = List.filled(@owners.size, false)
  for start in starts { is_reached[start] = true }
  spread(plan, starts, edit @steps, edit @queue, (cell, next) => {
    if is_reached[next] or @owners[next] != @owners[cell] { return false }
    is_reached[next] = true
    true
  })
}

// `enter` says whether to take a step from one cell to the next, and may say so once for each cell.
inline fn spread(
  plan: Plan,
  starts: [u32],
  edit steps: [u32],
  edit queue: [u32],
  enter: fn(Int, Int) -> Bool,
) {
  for start in starts { steps[start] = 0 }
  queue[..starts.size].copy_from(starts)

  var head = 0, tail = starts.size
  while head < tail {
    cell = Int(queue[head])
    head += 1
    next_steps = steps[cell] + 1
    for_each_neighbor(plan.exits[cell], cell, plan.width, next => {
      if enter(cell, next) {
        steps[next] = next_steps
        queue[tail] = u32(next)
        tail += 1
      }
    })
  }
}

inline fn for_each_neighbor(exits: u8, cell: Int, width: Int, visit: fn(Int)) {
  if exits & north_exit != 0 { visit(cell - width) }
  if exits & west_exit != 0 { visit(cell - 1) }
  if exits & east_exit != 0 { visit(cell + 1) }
  if exits & south_exit != 0 { visit(cell + width) }
}

// Visits a link for each step that crosses a border. Among them is every site's shortest walk to
// another site, and there are none only if no site can reach another.
pub inline fn Territories.for_each_link(self, plan: Plan, visit: fn(Link)) {
  for cell, exits in plan.exits {
    if exits & east_exit != 0 { @visit_border(cell, cell + 1, visit) }
    if exits & south_exit != 0 { @visit_border(cell, cell + plan.width, visit) }
  }
}

inline fn Territories.visit_border(self, cell: Int, next: Int, visit: fn(Link)) {
  (a, b) = (@owners[cell], @owners[next])
  if a != b {
    visit(Link { a, b, steps: F32(@steps[cell] + 1 + @steps[next]) })
  }
}
