import random
import ./model { unreachable }

fn halls() -> Plan { Plan.parse("#cc#a\nbbbaa") }

test "marks may repeat, and be in any order" {
  expect checked(halls(), ['c', 'a', 'c']) == Set.of([Zone('a'), Zone('c')])
  expect checked(halls(), []).is_empty()
}

test "of the marked zones that aren't in the plan, the lowest is reported" {
  expect checked(halls(), ['a', 'z', 'y']) fails MarkError.marked_zone_not_in_plan('y')
  expect checked(halls(), ['y', 'z', 'a']) fails MarkError.marked_zone_not_in_plan('y')
  expect checked(halls(), ['#']) fails MarkError.marked_zone_not_in_plan('#')
}

fn placed(drawing: Str, counts: [u32], marks: [Zone], limit: Int? = none) -> List<u32> {
  MarkedDots.new(Plan.parse(drawing), counts, Set.of(marks), _ => limit).spots.sorted()
}

test "a marked zone gets one dot, in the middle of its people, and an empty one gets none" {
  expect placed("aaaaabbbcc", [1, 1, 1, 1, 1, 2, 0, 3, 0, 0], ['a', 'c']) == [2]
}

test "each occupied piece of a marked zone gets its own dot" {
  expect placed("aa#aa#aabaa", [1, 2, 0, 0, 0, 0, 3, 1, 1, 1, 4], ['a']) == [1, 6, 10]
}

test "the dots are centered, however many rounds it took to merge them" {
  // With pieces of 8 or 64 cells, the last round leaves just as many dots as `max_shrink` allows.
  length = each(2..70)
  spots =
    placed("{"a".repeat(length)}{"b".repeat(length)}", List.filled(2 * length, u32(1)), ['a', 'b'])
  expect spots.size == 2
  for spot in spots { expect (2 * (spot % length) - (length - 1)).abs() <= 1 }
}

test "a limit only moves a dot that would break it, and only adds the dots that it needs" {
  counts: List<u32> = [1, 1, 1, 9, 1]
  expect placed("aaaaa", counts, ['a'], limit: each(3, 4, Int.max_value())) == [3]
  expect placed("aaaaa", counts, ['a'], limit: 2) == [2]
  expect placed("aaaaa", counts, ['a'], limit: 1).size == 2
  expect placed("aaaaa", counts, ['a'], limit: 0) == [0, 1, 2, 3, 4]
}

test "a limit that splits one piece leaves the others whole, and unmarked zones alone" {
  expect placed("aaa#aaaaaabb", [1, 1, 1, 0, 1, 1, 1, 1, 1, 1, 1, 1], ['a'], limit: 1) == [1, 5, 8]
}

test "a piece keeps one dot if any cell will do, and it's moved no farther than need be" (
  seed: Int,
) {
  var rng = random.new(seed)
  floor = model.random_floor(edit rng)
  counts = floor.tiles.map(tile => if tile.ground == :wall { u32(0) } else { u32(rng.below(3)) })
  (plan, marked, limit) = (floor.plan(), Set.of([Zone(0), Zone(1)]), rng.below(10))
  occupied = List.filled_by(counts.size, cell => cell).filter(cell => counts[cell] > 0)
  walks = List.filled_by(counts.size, cell => floor.walks_from(cell))

  spots = MarkedDots.new(plan, counts, marked, _ => limit).spots
  expect occupied.all(cell => spots.any(spot => walks[spot][cell] <= limit))
  for dot in MarkedDots.new(plan, counts, marked, _ => none).spots {
    piece = occupied.filter(cell => walks[dot][cell] < unreachable)
    will_do = piece.filter(spot => piece.all(cell => walks[spot][cell] <= limit))
    shortest_move = will_do.map(spot => walks[dot][spot]).min() else continue
    expect spots.filter(spot => piece.has(spot)).map(spot => walks[dot][spot]) == [shortest_move]
  }
}
