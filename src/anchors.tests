import random
import ./model

test "a lane gets the fewest anchors that will do" {
  (length, limit) = (each(1, 5, 6, 99, 400), each(0, 2, 40))
  anchors = choose(Plan.parse("a".repeat(length)), List.filled(length, u32(1)), _ => limit)
  expect anchors.size == length.ceil_div(2 * limit + 1)
}

test "a square piece gets one anchor, even if only its middle will do" {
  side = each(3, 9, 15, 21, 30)
  plan = Plan.parse("{"a".repeat(side)}\n".repeat(side))
  expect choose(plan, List.filled(side * side, u32(1)), _ => side / 2 * 2).size == 1
}

test "an anchor stands where somebody is, and a walk to it goes around walls" {
  expect choose(Plan.parse("aaa"), [1, 0, 1], _ => 1).sorted() == [0, 2]

  (plan, counts) = (Plan.parse("a#a\naaa"), [u32(1), 0, 1, 0, 0, 0])
  expect (choose(plan, counts, _ => 3).size, choose(plan, counts, _ => 4).size) == (2, 1)
}

test "a limit that's easily kept puts the anchor where people walk least" {
  expect choose(Plan.parse("aaaaaaa"), [1, 1, 1, 1, 1, 9, 1], _ => Int.max_value()) == [5]
}

test "everybody with a limit has an anchor within it, and nobody else has one" (seed: Int) {
  var rng = random.new(seed)
  floor = model.random_floor(edit rng)
  counts = floor.tiles.map(tile => if tile.ground == :wall { u32(0) } else { u32(rng.below(3)) })
  limits = List.filled_by(2, _ => if rng.chance(0.3) { none } else { some(rng.below(8)) })

  anchors = choose(floor.plan(), counts, zone => limits[zone])
  expect Set.of(anchors).size == anchors.size
  expect anchors.all(cell => counts[cell] > 0 and limits[Int(floor.tiles[cell].ground)] is not none)

  walks = anchors.map(anchor => floor.walks_from(anchor))
  for cell, count in counts {
    if count > 0 and limits[Int(floor.tiles[cell].ground)] is some(limit) {
      expect walks.any(walk => walk[cell] <= limit)
    }
  }
}
