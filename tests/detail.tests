// Checks that a crowd is merged no more than its budget needs, on floors where a dot's size is hard
// to foresee: rows of small pens, above a plaza whose counts are on another scale.

import dotcoder { Budget, Encoded, Fence, Plan, Zone }
import random
import ../bench/pens

data Camp { plan: Plan, counts: List<u32> }

fn random_camp(edit rng: random.Rng) -> Camp {
  (width, height) = (20 + rng.below(40), 20 + rng.below(40))
  (pen_rows, pen_length) = (1 + rng.below(height), 1 + rng.below(4))
  (most_in_pen, most_in_plaza) = (1 + rng.below(3), 1 << rng.below(9))
  var fences = pens.fences(width, pen_rows, (_, _) => rng.below(pen_length) == 0)
  var counts = List.filled_by(width * height, cell => {
    u32(1 + rng.below(if cell < pen_rows * width { most_in_pen } else { most_in_plaza }))
  })

  // Counts are sent as their excess over the smallest, so merging that one away can save several
  // messages at a stroke. Here it's one person who's fenced in alone.
  fences.push(Fence { x: 0, y: 0, side: :east })
  counts[0] = 1
  Camp { plan: Plan.new(width, height, List.filled(counts.size, some(Zone(0))), fences), counts }
}

fn Camp.encoded(self, message_bytes: Size, messages: Int) -> Encoded {
  dotcoder.encode(@plan, @counts, 999, Budget { message_bytes, messages }, 0)
}

test "nobody is shifted while a whole message of the budget is unused" (seed: Int) {
  var rng = random.new(seed)
  for _ in 0..4 {
    (camp, message_bytes) = (random_camp(edit rng), 100 + rng.below(100))
    budget = 1 + rng.below(camp.encoded(message_bytes, 9999).messages.size)
    encoded = camp.encoded(message_bytes, budget)
    expect encoded.max_shift == 0 or encoded.messages.size >= budget
  }
}
