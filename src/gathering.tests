import random

fn gathered(plan: Plan, counts: [u32], target: Size, anchors: [u32] = []) -> Draft {
  cells = List.filled_by(counts.size, cell => u32(cell))
  var gathering = Gathering.new(plan, counts, cells.filter(cell => counts[cell] > 0), anchors)
  while gathering.draft.spots.size > target and gathering.merge_toward(target) {}
  gathering.draft
}

fn dots_of(draft: Draft) -> List<(Int, Int)> {
  List.filled_by(draft.spots.size, i => (Int(draft.spots[i]), draft.entries[i].count))
}

test "the lighter dot joins the heavier one" {
  draft = gathered(Plan.parse("aaaaaaa"), [1, 0, 4, 0, 0, 0, 3], 2)
  expect dots_of(draft) == [(2, 5), (6, 3)] and draft.max_shift == 2
}

test "a dot that's near as the crow flies loses to one that's near on foot" {
  plan = Plan.parse("aaaaa\n####a\naaaaa")
  draft = gathered(plan, [1, 0, 0, 0, 5, 0, 0, 0, 0, 0, 5, 0, 0, 0, 0], 2)
  expect dots_of(draft) == [(4, 6), (10, 5)] and draft.max_shift == 4
}

test "merging stops at one dot for each piece that has anybody" {
  draft = gathered(Plan.parse("aa#aabb#a"), [1, 2, 0, 3, 1, 1, 4, 0, 0], 0)
  expect dots_of(draft) == [(1, 3), (3, 4), (6, 5)]
}

test "merging stops at the anchors, and one dot for each piece that has none" {
  draft = gathered(Plan.parse("aaaaa#aaa"), [1, 9, 2, 9, 1, 0, 1, 2, 1], 0, anchors: [4, 0])
  expect dots_of(draft) == [(0, 12), (4, 10), (7, 4)]
}

test "anchors are among the dots, however many are asked for" {
  plan = Plan.parse("{"a".repeat(40)}\n".repeat(40))
  (target, anchors) = (each(3, 7, 100, 900), [u32(0), 1, 777])
  draft = gathered(plan, List.filled(1600, u32(2)), target, anchors)
  expect draft.spots.size == target and anchors.all(anchor => draft.spots.has(anchor))
}

test "a named zone gets its longest walk as its bound, unless that's the overall one" {
  // The last cell of zone b is far from its dot, but has nobody. Zone c is empty, and e isn't
  // named.
  plan = Plan.parse("aaaa#bbbbccdee")
  counts: List<u32> = [9, 0, 0, 1, 0, 9, 1, 0, 0, 0, 0, 1, 9, 1]
  var gathering = Gathering.new(plan, counts, [0, 3, 5, 6, 11, 12, 13], named_ranks: [0, 4, 8, 10])
  expect gathering.draft.bounds.is_empty()

  while gathering.merge_toward(0) {}
  expect gathering.draft.max_shift == 3
  expect bounds.by_zone(plan, gathering.draft.bounds)
    == Map.of_pairs([(u32('b'), 1), (u32('c'), 0), (u32('d'), 0)])
}

test "a large crowd comes down to just the number of dots that's asked for" {
  plan = Plan.parse("{"a".repeat(40)}\n".repeat(40))
  target = each(1, 7, 100)
  draft = gathered(plan, List.filled(1600, u32(2)), target)
  expect draft.spots.size == target and draft.entries.sum(entry => entry.count) == 3200
}

fn merge_down(edit gathering: Gathering, target: Size) {
  gathering.restart(_ => target)
  while gathering.draft.spots.size > target and gathering.merge_toward(target) {}
}

test "a restart leaves no trace of earlier targets" (seed: Int) {
  var rng = random.new(seed)
  plan = Plan.parse("{"a".repeat(15)}#{"a".repeat(14)}\n".repeat(20))
  counts = plan.zones.map(zone => if zone is none { u32(0) } else { u32(rng.below(6)) })
  cells = List.filled_by(counts.size, cell => u32(cell))
  var gathering = Gathering.new(plan, counts, cells.filter(cell => counts[cell] > 0))
  for _ in 0..4 {
    target = rng.below(1 << rng.below(11))
    merge_down(edit gathering, target)
    expect dots_of(gathering.draft) == dots_of(gathered(plan, counts, target))
  }
}

test "many small rounds don't leave a draft each in memory" {
  plan = Plan.parse("a".repeat(200))
  counts = List.filled(200, u32(1))
  var gathering = Gathering.new(plan, counts, List.filled_by(200, cell => u32(cell)))
  for target in reverse 150..200 { expect gathering.merge_toward(target) }
  expect gathering.earlier.map(draft => draft.spots.size) == [200, 151]
}
