// Random crowds for the tests of extra messages and refusals. A needless one comes down to a few
// bits, so these floors are small and their messages are short.

import dotcoder { Budget, Encoded, Limits, Zone, ZoneLimit }
import random
import ../src/model { Floor, Tile }

pub const threshold = 6

pub data Case { floor: Floor, counts: List<u32>, message_bytes: Size }

pub fn random_case(edit rng: random.Rng) -> Case {
  (width, height) = (3 + rng.below(12), 1 + rng.below(2))
  tiles = List.filled_by(width * height, _ => Tile {
    ground: if rng.chance(0.1) { :wall } else { :hall },
    has_east_fence: rng.chance(0.05),
    has_south_fence: false,
  })

  counts = tiles.map(tile => if tile.ground == :wall { u32(0) } else { u32(rng.below(10)) })
  Case { floor: Floor { width, tiles }, counts, message_bytes: 13 + rng.below(3) }
}

// Returns a row of two zones, whose messages can barely hold a dot.
pub fn cramped_case(edit rng: random.Rng) -> Case {
  width = 4 + rng.below(13)
  yard_from = 1 + rng.below(width)
  tiles = List.filled_by(width, x => Tile {
    ground: if x < yard_from { :hall } else { :yard },
    has_east_fence: false,
    has_south_fence: false,
  })

  counts = tiles.map(_ => u32(rng.below(threshold + 1)))
  Case { floor: Floor { width, tiles }, counts, message_bytes: 9 + rng.below(3) }
}

pub fn Case.random_limits(self, edit rng: random.Rng) -> Limits {
  zones = @floor.plan().zone_at(0, 0).map(zone => ZoneLimit { zone, steps: rng.below(4) })
  Limits {
    site: if rng.chance(0.7) { some(rng.below(4)) } else { none },
    zones: if zones is some(limit) and rng.chance(0.2) { [limit] } else { [] },
  }
}

pub fn Case.encoded(
  self,
  messages: Int,
  limits: Limits = Limits {},
  marks: [Zone] = [],
) -> Encoded {
  budget = Budget { message_bytes: @message_bytes, messages }
  dotcoder.encode_with_marks(@floor.plan(), @counts, threshold, budget, 0, marks, limits)
}
