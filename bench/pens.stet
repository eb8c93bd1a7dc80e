// Rows of pens, for the benchmark and the tests. Merging can hardly shorten a crowd in them.

import dotcoder { Fence }

// Fences off the first rows of a floor, and ends a pen east of each cell where `ends_at(x, y)`.
pub fn fences(width: Int, rows: Int, ends_at: fn(Int, Int) -> Bool) -> List<Fence> {
  var all = List<Fence>()
  for y in 0..rows {
    for x in 0..width {
      all.push(Fence { x, y, side: :south })
      if ends_at(x, y) { all.push(Fence { x, y, side: :east }) }
    }
  }

  all
}
