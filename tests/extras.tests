// Checks the second half of rule 5: an extra message is only sent if merging isn't enough. Nor is a
// crowd refused if it could be sent unmerged.

import dotcoder { Budget, EncodeError, Limits, Plan, Zone, ZoneLimit }
import random
import ../src/message { Entry }
import ../src/model { unreachable }
import ../src/packing { Summary }
import ./cases { Case, random_case, threshold }

fn Case.rank_of(self, cell: Int) -> u32 {
  u32(@floor.tiles[..cell].count(tile => tile.ground != :wall))
}

// Returns the picture in which each occupied cell has its own dot.
fn Case.unmerged(self) -> Summary {
  entries =
    List.filled_by(@counts.size, cell => Entry { rank: @rank_of(cell), count: @counts[cell] })
  Summary {
    dense: entries.filter(entry => entry.count > threshold),
    ordinary: entries.filter(entry => 0 < entry.count <= threshold),
    max_shift: 0,
  }
}

// Returns every picture that has just one dot for each occupied piece.
fn Case.fully_merged(self) -> List<Summary> {
  cells = List.filled_by(@counts.size, cell => cell)
  dense = @unmerged().dense
  var pictures: List<Summary> = [Summary { dense, ordinary: [], max_shift: 0 }]
  var left = cells.filter(cell => 0 < @counts[cell] <= threshold)
  while left.first() is some(first) {
    from_first = @floor.walks_from(first)
    piece = left.filter(cell => from_first[cell] < unreachable)
    left.retain(cell => not piece.has(cell))
    pictures = piece.flat_map(spot => {
      walks = @floor.walks_from(spot)
      shift = piece.map(cell => walks[cell]).max() else 0
      dot = Entry { rank: @rank_of(spot), count: piece.sum(cell => Int(@counts[cell])) }
      pictures.map(picture => Summary {
        dense,
        ordinary: (picture.ordinary + [dot]).sorted_by(entry => entry.rank),
        max_shift: max(picture.max_shift, shift),
      })
    })
  }

  pictures
}

test "a message is only extra if one dot for each piece can need it" (seed: Int) {
  var rng = random.new(seed)
  case = random_case(edit rng)
  encoded = case.encoded(1 + rng.below(3))
  if encoded.extra_messages == 0 { return }

  plan = case.floor.plan()
  expect case.fully_merged().any(picture => {
    picture.fit(plan, case.message_bytes, encoded.messages.size - 1) is :overflows(_)
  })
}

// That no other gives fewer isn't certain (see NOTES.md), but it held for 380,000 of these cases.
test "every budget that's exceeded gives the same messages, and no other gives fewer" (seed: Int) {
  var rng = random.new(seed)
  for _ in 0..8 {
    case = random_case(edit rng)
    fewest = case.encoded(1).messages
    for budget in 2..=fewest.size + 2 {
      encoded = case.encoded(budget)
      if budget < fewest.size {
        expect encoded.messages == fewest
      } else {
        expect fewest.size <= encoded.messages.size <= budget
      }
    }
  }
}

test "a crowd is only refused if the messages can't hold its cells as they were counted" (
  seed: Int,
) {
  var rng = random.new(seed)
  for _ in 0..40 {
    case = Case { ..random_case(edit rng), message_bytes: 9 + rng.below(4) }
    if case.unmerged().fit(case.floor.plan(), case.message_bytes, 1000) is :fits(_) {
      expect case.encoded(1 + rng.below(4)) succeeds
    }
  }
}

test "limits cause no refusal if the messages can hold the cells as they were counted" (seed: Int) {
  var rng = random.new(seed)
  for _ in 0..20 {
    // Each cell's zone is named, so there are as many bounds as there can be.
    width = 4 + rng.below(12)
    zones = List.filled_by(width, x => some(Zone(x / (1 + rng.below(3)))))
    plan = Plan.new(width, 1, zones)
    counts = List.filled_by(width, _ => u32(rng.below(10)))
    named =
      Set.of(zones.filter_map(zone => zone)).map(zone => ZoneLimit { zone, steps: rng.below(3) })
    budget = Budget { message_bytes: 9 + rng.below(5), messages: 1 + rng.below(4) }

    unmerged = dotcoder.encode(
      plan,
      counts,
      threshold,
      Budget { ..budget, messages: 1000 },
      0,
    ) catch _ {
      continue
    }

    if unmerged.max_shift > 0 { continue }
    expect dotcoder.encode_with_limits(plan, counts, threshold, budget, 0, Limits {
      zones: named,
    }) succeeds
  }
}

test "a case with no limits or marks gets just what `encode` gives" (seed: Int) {
  var rng = random.new(seed)
  for _ in 0..20 {
    case = Case { ..random_case(edit rng), message_bytes: 9 + rng.below(7) }
    budget = Budget { message_bytes: case.message_bytes, messages: 1 + rng.below(8) }
    plain = dotcoder.encode(case.floor.plan(), case.counts, threshold, budget, 0) catch _ {
      expect case.encoded(budget.messages) fails EncodeError.message_too_short
      continue
    }

    expect case.encoded(budget.messages) == plain
  }
}
