// A yard of 120 by 60 cells with no barriers, and a gate of 20 by 20 in its corner.

import dotcoder { Plan, Zone }

pub const width = 120
pub const threshold = 6

pub fn cells<T: Owned>(at: fn(Int, Int) -> T) -> List<T> {
  List.filled_by(width * 60, cell => at(cell % width, cell / width))
}

pub fn counts() -> List<u32> { cells((x, y) => u32(1 + (x * x + 3 * y + x * y) % 7 % 4)) }

// The yard is zone a, apart from its gate.
pub fn zones(gate: Zone) -> List<Zone?> {
  cells((x, y) => some(if x < 20 and y < 20 { gate } else { Zone('a') }))
}

pub fn plan(gate: Zone) -> Plan { Plan.new(width, 60, zones(gate)) }
