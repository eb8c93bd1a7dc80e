import random
import ../bench/pens
import ./limits { Limits }

// Returns rows of pens, which are this long on average.
fn random_pens(side: Size, pen_length: Int, edit rng: random.Rng) -> Plan {
  fences = pens.fences(side, side, (_, _) => rng.below(pen_length) == 0)
  Plan.new(side, side, List.filled(side * side, some(Zone(0))), fences)
}

// A round searches the whole floor, so the number of rounds sets the time that encoding takes.
fn encode_within(max_rounds: Int, plan: Plan, counts: [u32], budget: Budget) -> Encoded {
  tested claim Gathering.merge_toward.calls.size <= max_rounds

  encode(plan, counts, 99, budget, 0)
}

test "saving messages one by one doesn't repeat the rounds for each" {
  // Each round here saves a message or two, until about a third of the dots have been merged.
  var rng = random.new(1)
  plan = random_pens(120, 2, edit rng)
  encoded = encode_within(100, plan, List.filled(120 * 120, u32(1)), Budget { message_bytes: 20 })
  expect encoded.messages.size <= 735
}

test "encoding takes no more rounds than a few passes from unmerged to fully merged" (seed: Int) {
  var rng = random.new(seed)
  (side, pen_length, most) = (80 + rng.below(60), 2 + rng.below(2), 1 + rng.below(2))
  plan = random_pens(side, pen_length, edit rng)
  counts = List.filled_by(side * side, _ => u32(1 + rng.below(most)))
  budget = Budget { message_bytes: 18 + rng.below(8), messages: 1 + rng.below(1 << rng.below(11)) }

  // A pass leaves about one dot for each pen, and a round merges at least 1 in `finest_round`.
  pass = (F64(finest_round) * F64(pen_length).ln()).to_int() else panic("it's small")
  _ = encode_within(4 * pass, plan, counts, budget)
}

test "a crowd is sent just if some budget's own merging fits, and that budget keeps its picture" (
  seed: Int,
) {
  var rng = random.new(seed)
  for _ in 0..10 {
    width = 4 + rng.below(13)
    border = 1 + rng.below(width)
    plan = Plan.new(width, 1, List.filled_by(width, x => some(Zone(Int(x < border)))))
    counts = List.filled_by(width, _ => u32(rng.below(7)))
    (bytes, limits) = (9 + rng.below(3), CheckedLimits(plan, Limits { site: 1 + rng.below(3) }))
    crowd = Crowd.new(plan, counts, 6, limits, Set())

    var has_picture = false
    for messages in 1..=2 * width {
      budget = Budget { message_bytes: bytes, messages }
      own = crowd.own_picture(budget) else continue
      has_picture = true
      if own.packing.cuts.size > messages { continue }
      expect encode(plan, counts, 6, budget, 0, limits).messages
        == own.summary.write(plan, 0, own.packing)
    }

    if not has_picture {
      expect encode(
        plan,
        counts,
        6,
        Budget { message_bytes: bytes },
        0,
        limits,
      ) fails :message_too_short
    }
  }
}
