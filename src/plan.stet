// The floor plan, which the sender and the receiver both hold.
//
// Inside the package, a cell is known by its index, `y * width + x`. A message gives a
// cell's rank instead, which counts only floor cells, so that walls cost it no bits.
//
// A piece is a part of a zone that walls, fences or other zones cut off from the rest of it.

part walks

import crc

// With no more than this, an index fits in a u32, and the total of a u32 per cell fits in an Int.
pub const max_cells = 1 << 30

pub type Zone = u32
pub type Side = east | south

// A barrier with no thickness, along one side of a cell. y grows to the south.
pub data Fence { x: Int, y: Int, side: Side }

pub type PlanError =
  | bad_size(Int, Int)
  | wrong_cell_count(Int, Int)
  | fence_outside(Fence)
  | ragged_row(Int)
  | bad_character(Int, Int)

PlanError is Shown {
  fn text(self) -> Text {
    match self {
      :bad_size(width, height) => "a plan needs 1 to {max_cells} cells, not {width} by {height}"
      :wrong_cell_count(expected, given) => "the plan has {expected} cells, but {given} were given"
      :fence_outside(fence) => "the fence at ({fence.x}, {fence.y}) is outside the plan"
      :ragged_row(y) => "row {y} of the plan isn't as long as row 0"
      :bad_character(x, y) => "the character at ({x}, {y}) isn't visible ASCII"
    }
  }
}

// The bits of a cell's `exits`.
internal const east_exit: u8 = 1
internal const south_exit: u8 = 2
internal const west_exit: u8 = 4
internal const north_exit: u8 = 8

type Extent = Int where 1 <= it <= max_cells

pub type Plan {
  pub readonly width: Extent,
  pub readonly height: Extent,

  // A wall has no zone.
  internal readonly zones: List<Zone?>,

  // The steps that can be taken from each cell. None leads into a wall, over a fence or into
  // another zone, so code that only follows these can't move anyone there.
  internal readonly exits: List<u8>,

  // How many floor cells come before each cell, and how many there are in all.
  internal readonly ranks: List<u32>,
  internal readonly floor_size: u32,

  // A checksum of the above, by which a receiver notices that the sender has another plan.
  internal readonly fingerprint: u32,
}
  claim @zones.size == @width * @height and 1 <= @zones.size <= max_cells
  claim @exits.size == @zones.size and @ranks.size == @zones.size
  claim counts_floor(@zones, @ranks, @floor_size)
  claim are_sound(@exits, @width, @zones)

// Whether the ranks start at 0, and rise by one after each floor cell, up to `floor_size`.
spec fn counts_floor(zones: [Zone?], ranks: [u32], floor_size: Int) -> Bool {
  opaque

  ranks.size == zones.size and (ranks.get(0) else floor_size) == 0 and every cell in 0..ranks.size {
    (ranks.get(cell + 1) else floor_size) == ranks[cell] + Int(zones[cell] is not none)
  }
}

// A floor cell's rank is below that of any later cell, and below the number of floor cells.
pub proof fn ranks_rise(plan: Plan, cell: Int, later: Int) {
  require 0 <= cell < later <= plan.zones.size, plan.zones[cell] is not none
  claim plan.ranks[cell] < (plan.ranks.get(later) else plan.floor_size)
}

// Makes a plan from each cell's zone, row by row, where none is a wall.
pub fn Plan.new(width: Int, height: Int, zones: [Zone?], fences: [Fence] = []) -> Plan
    fails PlanError {
  // Only a plan of the wrong size, or with a fence outside it, is refused.
  claim succeeds
    == (width >= 1
      and height >= 1
      and zones.size == width * height <= max_cells
      and every fence in fences { 0 <= fence.x < width and 0 <= fence.y < height })

  claim if succeeds {
    result.width == width and result.height == height and result.zones == zones
  }

  // A step can be taken just where no wall, fence or border of a zone is in the way.
  claim if succeeds {
    every a in 0..zones.size {
      every b in 0..zones.size {
        result.has_step(a, b)
          == (is_open(width, zones, fences, a, b) or is_open(width, zones, fences, b, a))
      }
    }
  }

  if width < 1 or height < 1 or width > max_cells / height { fail :bad_size(width, height) }
  if zones.size != width * height { fail :wrong_cell_count(width * height, zones.size) }

  var exits = exits_within_zones(width, zones)
  for at, fence in fences {
    invariant are_exits_of(exits, width, zones, fences[..at])

    if not (0 <= fence.x < width and 0 <= fence.y < height) { fail :fence_outside(fence) }
    close(edit exits, width, fence.y * width + fence.x, fence.side)
  }

  (ranks, floor_size) = ranks_of(zones)
  fingerprint = fingerprint_of(width, zones, exits)
  Plan { width, height, zones, exits, ranks, floor_size, fingerprint }
}

// Reads a plan that's drawn with a line for each row. A # is a wall, and any other visible ASCII
// character is floor, whose zone is the character's code, such as 'a'.
pub fn Plan.parse(drawing: Str, fences: [Fence] = []) -> Plan fails PlanError {
  rows = drawing.lines()
  width = rows.first()?.size else 0
  var zones = List<Zone?>()
  for y, row in rows {
    for x, mark in row.bytes {
      if mark is not '!'..='~' { fail :bad_character(x, y) }
      zones.push(if mark == '#' { none } else { Zone(mark) })
    }

    if row.size != width { fail :ragged_row(y) }
  }

  Plan.new(width, rows.size, zones, fences)
}

// Returns none for a wall, or a position that's outside the plan.
pub fn Plan.zone_at(self, x: Int, y: Int) -> Zone? {
  // Claims use this to say that a dot is on the floor, so no position may wrap into another row.
  claim if result is not none { 0 <= x < @width and 0 <= y < @height }

  if 0 <= x < @width and 0 <= y < @height { @zones[y * @width + x] } else { none }
}

// Returns the floor cell that has this rank. Walls just before it have the same one, so it's the
// last.
internal fn Plan.cell_of_rank(self, rank: Int) -> Int {
  proved require 0 <= rank < @floor_size
  claim 0 <= result < @zones.size and @zones[result] is not none and @ranks[result] == rank

  @ranks.partition_point(each => each <= rank) - 1
}

fn exits_within_zones(width: Extent, zones: [Zone?]) -> List<u8> {
  claim are_exits_of(result, width, zones, [])

  List.filled_by(zones.size, cell => exits_of(width, zones, cell))
}

inline fn exits_of(width: Extent, zones: [Zone?], cell: Int) -> u8 {
  require 0 <= cell < zones.size

  zone = zones[cell] else return 0
  var exits = u8(0)
  if (cell + 1) % width != 0 and cell + 1 < zones.size and zones[cell + 1] == zone {
    exits |= east_exit
  }

  if cell % width != 0 and zones[cell - 1] == zone { exits |= west_exit }
  if zones.size - cell > width and zones[cell + width] == zone { exits |= south_exit }
  if cell >= width and zones[cell - width] == zone { exits |= north_exit }
  exits
}

// Takes away the exits on both sides of a fence.
fn close(edit exits: List<u8>, width: Extent, cell: Int, side: Side) {
  spec closes_east = side == :east and has_exit(old exits, cell, east_exit)
  spec closes_south = side == :south and has_exit(old exits, cell, south_exit)

  claim exits.size == old exits.size
  claim only_loses(old exits, exits, east_exit, cell, closes_east)
  claim only_loses(old exits, exits, west_exit, cell + 1, closes_east)
  claim only_loses(old exits, exits, south_exit, cell, closes_south)
  claim only_loses(old exits, exits, north_exit, cell + width, closes_south)

  (stride, out, back) = match side {
    :east => (1, east_exit, west_exit)
    :south => (width, south_exit, north_exit)
  }

  if exits[cell] & out != 0 {
    exits[cell] &= ~out
    exits[cell + stride] &= ~back
  }
}

fn ranks_of(zones: [Zone?]) -> (List<u32>, u32) {
  claim result.0.size == zones.size and counts_floor(zones, result.0, result.1)

  var ranks = List.filled(zones.size, u32(0)), floor_size = u32(0)
  for cell, zone in zones {
    ranks[cell] = floor_size
    if zone is not none { floor_size += 1 }
  }

  (ranks, floor_size)
}

fn fingerprint_of(width: Extent, zones: [Zone?], exits: [u8]) -> u32 {
  var bytes = List<u8>()
  bytes.put_le32(u32(width))
  for cell, zone in zones {
    if zone is some(id) {
      bytes.push(exits[cell])
      bytes.put_le32(id)
    } else {
      bytes.push(0xff)
    }
  }

  crc.crc32(0, bytes)
}
