// The hall of the README's first example.

import dotcoder { Fence, Plan }

pub fn plan() -> Plan {
  Plan.parse("aaaa#bbb\naaaa#bbb\naaaaabbb", [Fence { x: 1, y: 0, side: :east }])
}

// The README's crowd, which has one dense cell.
pub const readme_counts: List<u32> = [
  1, 2, 0, 1, 0, 0, 3, 1, 2, 4, 1, 9, 0, 1, 2, 0, 0, 1, 0, 2, 1, 0, 1, 1,
]

// A crowd with no dense cell, whose checksum could be read as a zone bound if zeros followed it.
pub const calm_counts: List<u32> = [
  4, 2, 0, 1, 0, 3, 3, 4, 2, 1, 0, 4, 0, 3, 2, 1, 1, 1, 1, 2, 3, 4, 2, 1,
]
