// What a step and a walk are, for claims.

part of plan

// Whether each exit leads to a cell of the same zone, which has an exit that leads back.
spec fn are_sound(exits: [u8], width: Int, zones: [Zone?]) -> Bool {
  opaque

  exits.size == zones.size
    and are_paired(exits, zones, 1, east_exit, west_exit)
    and are_paired(exits, zones, width, south_exit, north_exit)
}

spec fn are_paired(exits: [u8], zones: [Zone?], stride: Int, out: u8, back: u8) -> Bool {
  every cell in 0..exits.size {
    has_exit(exits, cell, back) == has_exit(exits, cell - stride, out)
      and (not has_exit(exits, cell, out) or is_same_zone(zones, cell, cell + stride))
  }
}

spec fn has_exit(exits: [u8], cell: Int, exit: u8) -> Bool {
  0 <= cell < exits.size and exits[cell] & exit != 0
}

spec fn is_same_zone(zones: [Zone?], a: Int, b: Int) -> Bool {
  0 <= a < zones.size and 0 <= b < zones.size and zones[a] is not none and zones[a] == zones[b]
}

// Whether one of the first cell's exits leads to the second.
pub spec fn Plan.has_step(self, from: Int, to: Int) -> Bool {
  (to == from + 1 and has_exit(@exits, from, east_exit))
    or (to == from + @width and has_exit(@exits, from, south_exit))
    or (to == from - 1 and has_exit(@exits, from, west_exit))
    or (to == from - @width and has_exit(@exits, from, north_exit))
}

// Whether `b` is just east or south of `a`, on the floor of the same zone, with no fence between.
spec fn is_open(width: Int, zones: [Zone?], fences: [Fence], a: Int, b: Int) -> Bool {
  require width >= 1

  is_same_zone(zones, a, b)
    and ((b == a + 1 and b % width != 0 and not is_fenced(width, fences, a, :east))
      or (b == a + width and not is_fenced(width, fences, a, :south)))
}

spec fn is_fenced(width: Int, fences: [Fence], cell: Int, side: Side) -> Bool {
  any fence in fences { fence.y * width + fence.x == cell and fence.side == side }
}

// Whether each cell has just the exits that these zones and fences allow.
spec fn are_exits_of(exits: [u8], width: Int, zones: [Zone?], fences: [Fence]) -> Bool {
  require width >= 1

  are_sound(exits, width, zones) and every cell in 0..zones.size {
    has_exit(exits, cell, east_exit)
        == (is_same_zone(zones, cell, cell + 1)
          and (cell + 1) % width != 0
          and not is_fenced(width, fences, cell, :east))
      and has_exit(exits, cell, south_exit)
        == (is_same_zone(zones, cell, cell + width) and not is_fenced(width, fences, cell, :south))
  }
}

// Whether this kind of exit is as it was, except that one cell may have lost it.
spec fn only_loses(before: [u8], after: [u8], exit: u8, cell: Int, is_lost: Bool) -> Bool {
  every at in 0..before.size {
    has_exit(after, at, exit) == (has_exit(before, at, exit) and not (is_lost and at == cell))
  }
}

// Whether a walk of at most this many steps leads from one cell to the other.
pub spec fn Plan.has_walk(self, from: Int, to: Int, steps: Int) -> Bool {
  decreases max(steps, 0)

  // No walk changes zone.
  claim if result { @zones.get(from) == @zones.get(to) }

  if steps <= 0 { return steps == 0 and from == to }
  from == to
    or any next in 0..@zones.size { @has_step(from, next) and @has_walk(next, to, steps - 1) }
}

pub proof fn more_steps_do_too(plan: Plan, from: Int, to: Int, steps: Int, more: Int) {
  require plan.has_walk(from, to, steps), steps <= more
  claim plan.has_walk(from, to, more)
  decreases max(steps, 0)

  if from == to { return }
  cells = range_list(0, plan.zones.size)
  if cells.first_where(cell => plan.has_step(from, cell) and plan.has_walk(cell, to, steps - 1))
      is some(next) {
    more_steps_do_too(plan, next, to, steps - 1, more - 1)
  }
}

pub proof fn steps_lead_back(plan: Plan, from: Int, to: Int) {
  require plan.has_step(from, to)
  claim plan.has_step(to, from) and 0 <= from < plan.zones.size and 0 <= to < plan.zones.size
}
