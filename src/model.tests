// Small floors for tests, and walks across them that are worked out from the drawing alone.

import random
import ./plan { Fence, Plan }

pub type Ground = hall | yard | wall
pub data Tile { ground: Ground, has_east_fence: Bool, has_south_fence: Bool }
pub data Floor { width: Int, tiles: List<Tile> }

// Makes a floor of up to 9 by 9, which is anything from open to a maze.
pub fn random_floor(edit rng: random.Rng) -> Floor {
  (width, height) = (1 + rng.below(9), 1 + rng.below(9))
  (walls, fences) = (F64(rng.below(3)) / 8.0, F64(rng.below(3)) / 8.0)
  yard_from = 1 + rng.below(12)
  tiles = List.filled_by(width * height, cell => {
    ground: Ground = if cell % width + rng.below(2) >= yard_from { :yard } else { :hall }
    Tile {
      ground: if rng.chance(walls) { :wall } else { ground },
      has_east_fence: rng.chance(fences),
      has_south_fence: rng.chance(fences),
    }
  })

  Floor { width, tiles }
}

pub fn Floor.plan(self) -> Plan {
  var fences = List<Fence>()
  for cell, tile in @tiles {
    (x, y) = (cell % @width, cell / @width)
    if tile.has_east_fence { fences.push(Fence { x, y, side: :east }) }
    if tile.has_south_fence { fences.push(Fence { x, y, side: :south }) }
  }

  zones = @tiles.map(tile => if tile.ground == :wall { none } else { some(u32(Int(tile.ground))) })
  Plan.new(@width, @tiles.size / @width, zones, fences)
}

pub const unreachable = 1_000_000

// Returns the fewest steps from one cell to each cell.
pub fn Floor.walks_from(self, start: Int) -> List<Int> {
  var walks = List.filled(@tiles.size, unreachable), is_settled = false
  walks[start] = 0
  while not is_settled {
    is_settled = true
    for cell, tile in @tiles {
      var neighbors = List<Int>()
      if (cell + 1) % @width != 0 and not tile.has_east_fence { neighbors.push(cell + 1) }
      if cell + @width < @tiles.size and not tile.has_south_fence { neighbors.push(cell + @width) }
      for next in neighbors {
        if tile.ground == :wall or @tiles[next].ground != tile.ground { continue }
        if (walks[cell] - walks[next]).abs() > 1 {
          nearer = min(walks[cell], walks[next])
          walks[if walks[cell] == nearer { next } else { cell }] = nearer + 1
          is_settled = false
        }
      }
    }
  }

  walks
}
