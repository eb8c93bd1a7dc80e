// Checks the second half of rule 5: an extra message is only sent if merging isn't enough, and
// rules 7 and 8. A needless message or refusal comes down to a few bits, so these floors are small
// and their messages are short.

import dotcoder { Budget, EncodeError, Encoded, Limits, Plan, Zone, ZoneLimit }
import random
import ../src/message { Entry }
import ../src/model { Floor, Tile, unreachable }
import ../src/packing { Summary }

const threshold = 6

data Case { floor: Floor, counts: List<u32>, message_bytes: Size }

fn random_case(edit rng: random.Rng) -> Case {
  (width, height) = (3 + rng.below(12), 1 + rng.below(2))
  tiles = List.filled_by(width * height, _ => Tile {
    ground: if rng.chance(0.1) { :wall } else { :hall },
    has_east_fence: rng.chance(0.05),
    has_south_fence: false,
  })

  counts = tiles.map(tile => if tile.ground == :wall { u32(0) } else { u32(rng.below(10)) })
  Case { floor: Floor { width, tiles }, counts, message_bytes: 13 + rng.below(3) }
}

fn Case.encoded(self, messages: Int) -> Encoded {
  budget = Budget { message_bytes: @message_bytes, messages }
  dotcoder.encode(@floor.plan(), @counts, threshold, budget, 0)
}

fn Case.rank_of(self, cell: Int) -> u32 {
  u32(@floor.tiles[..cell].count(tile => tile.ground != :wall))
}

// Returns the picture in which each occupied cell has its own dot.
fn Case.unmerged(self) -> Summary {
  entries =
    List.filled_by(@counts.size, cell => Entry { rank: @rank_of(cell), count: @counts[cell] })
  Summary {
    dense: entries.filter(entry => entry.count > threshold),
    ordinary: entries.filter(entry => 0 < entry.count <= threshold),
    max_shift: 0,
  }
}

// Returns every picture that has just one dot for each occupied piece.
fn Case.fully_merged(self) -> List<Summary> {
  cells = List.filled_by(@counts.size, cell => cell)
  dense = @unmerged().dense
  var pictures: List<Summary> = [Summary { dense, ordinary: [], max_shift: 0 }]
  var left = cells.filter(cell => 0 < @counts[cell] <= threshold)
  while left.first() is some(first) {
    from_first = @floor.walks_from(first)
    piece = left.filter(cell => from_first[cell] < unreachable)
    left.retain(cell => not piece.has(cell))
    pictures = piece.flat_map(spot => {
      walks = @floor.walks_from(spot)
      shift = piece.map(cell => walks[cell]).max() else 0
      dot = Entry { rank: @rank_of(spot), count: piece.sum(cell => Int(@counts[cell])) }
      pictures.map(picture => Summary {
        dense,
        ordinary: (picture.ordinary + [dot]).sorted_by(entry => entry.rank),
        max_shift: max(picture.max_shift, shift),
      })
    })
  }

  pictures
}

test "a message is only extra if one dot for each piece can need it" (seed: Int) {
  var rng = random.new(seed)
  case = random_case(edit rng)
  encoded = case.encoded(1 + rng.below(3))
  if encoded.extra_messages == 0 { return }

  plan = case.floor.plan()
  expect case.fully_merged().any(picture => {
    picture.fit(plan, case.message_bytes, encoded.messages.size - 1) is :overflows(_)
  })
}

// That no other gives fewer isn't certain (see NOTES.md), but it held for 380,000 of these cases.
test "every budget that's exceeded gives the same messages, and no other gives fewer" (seed: Int) {
  var rng = random.new(seed)
  for _ in 0..8 {
    case = random_case(edit rng)
    fewest = case.encoded(1).messages
    for budget in 2..=fewest.size + 2 {
      encoded = case.encoded(budget)
      if budget < fewest.size {
        expect encoded.messages == fewest
      } else {
        expect fewest.size <= encoded.messages.size <= budget
      }
    }
  }
}

test "a crowd is only refused if the messages can't hold its cells as they were counted" (
  seed: Int,
) {
  var rng = random.new(seed)
  for _ in 0..40 {
    case = Case { ..random_case(edit rng), message_bytes: 9 + rng.below(4) }
    if case.unmerged().fit(case.floor.plan(), case.message_bytes, 1000) is :fits(_) {
      expect case.encoded(1 + rng.below(4)) succeeds
    }
  }
}

test "limits cause no refusal if the messages can hold the cells as they were counted" (seed: Int) {
  var rng = random.new(seed)
  for _ in 0..20 {
    // Each cell's zone is named, so there are as many bounds as there can be.
    width = 4 + rng.below(12)
    zones = List.filled_by(width, x => some(Zone(x / (1 + rng.below(3)))))
    plan = Plan.new(width, 1, zones)
    counts = List.filled_by(width, _ => u32(rng.below(10)))
    named =
      Set.of(zones.filter_map(zone => zone)).map(zone => ZoneLimit { zone, steps: rng.below(3) })
    budget = Budget { message_bytes: 9 + rng.below(5), messages: 1 + rng.below(4) }

    unmerged = dotcoder.encode(
      plan,
      counts,
      threshold,
      Budget { ..budget, messages: 1000 },
      0,
    ) catch _ {
      continue
    }

    if unmerged.max_shift > 0 { continue }
    expect dotcoder.encode_with_limits(plan, counts, threshold, budget, 0, Limits {
      zones: named,
    }) succeeds
  }
}

fn Case.random_limits(self, edit rng: random.Rng) -> Limits {
  zones = @floor.plan().zone_at(0, 0).map(zone => ZoneLimit { zone, steps: rng.below(4) })
  Limits {
    site: if rng.chance(0.7) { some(rng.below(4)) } else { none },
    zones: if zones is some(limit) and rng.chance(0.2) { [limit] } else { [] },
  }
}

// Returns none if the crowd is refused as too short.
fn Case.sent(self, messages: Int, limits: Limits, marks: [Zone] = []) -> Encoded? {
  budget = Budget { message_bytes: @message_bytes, messages }
  dotcoder.encode_with_marks(
    @floor.plan(),
    @counts,
    threshold,
    budget,
    0,
    marks,
    limits,
  ) catch EncodeError(:message_too_short) {
    none
  }
}

test "marks never add a refusal or an extra message" (seed: Int) {
  var rng = random.new(seed)
  for _ in 0..20 {
    case = Case { ..random_case(edit rng), message_bytes: 9 + rng.below(7) }
    (messages, limits) = (1 + rng.below(3), case.random_limits(edit rng))
    zone = case.floor.plan().zone_at(0, 0) else continue
    unmarked = case.sent(messages, limits) else continue
    expect case.sent(messages, limits, [zone]) is some(marked)
      and marked.extra_messages <= unmarked.extra_messages
  }
}

// Returns a row of two zones, whose messages can barely hold a dot.
fn cramped_case(edit rng: random.Rng) -> Case {
  width = 4 + rng.below(13)
  yard_from = 1 + rng.below(width)
  tiles = List.filled_by(width, x => Tile {
    ground: if x < yard_from { :hall } else { :yard },
    has_east_fence: false,
    has_south_fence: false,
  })

  counts = tiles.map(_ => u32(rng.below(threshold + 1)))
  Case { floor: Floor { width, tiles }, counts, message_bytes: 9 + rng.below(3) }
}

test "whether a crowd is refused doesn't depend on the budget" (seed: Int) {
  var rng = random.new(seed)
  for _ in 0..10 {
    case = cramped_case(edit rng)
    limits = case.random_limits(edit rng)
    marks: List<Zone> = if rng.chance(0.3) { [Zone(0)] } else { [] }
    single = case.sent(1, limits, marks)
    for messages in [2, 3, 4, 5, 6, 7 + rng.below(20), Int.max_value()] {
      encoded = case.sent(messages, limits, marks)
      expect (encoded is none) == (single is none)
      if encoded is some(sent) and sent.extra_messages > 0 {
        expect single?.messages == sent.messages
      }
    }
  }
}
