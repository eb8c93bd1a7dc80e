import random
import ./model { Floor, unreachable }

fn centered_on(plan: Plan, counts: [u32], spots: [u32], anchors: [u32] = []) -> List<u32> {
  var territories = Territories.new(plan)
  centered(plan, counts, spots, anchors, edit territories)
}

test "a dot moves to the middle of its people, but never onto a cell with none" {
  plan = Plan.parse("aaaaa")
  expect centered_on(plan, [1, 1, 1, 1, 1], [0]) == [2]
  expect centered_on(plan, [1, 1, 0, 1, 2], [0]) == [3]
}

test "an anchor stays, while other dots move" {
  expect centered_on(Plan.parse("aaa#aaa"), [1, 1, 1, 0, 1, 1, 1], [0, 4], anchors: [4]) == [1, 4]
}

test "a dot stays if the middle is the wrong side of a wall" {
  // The center of mass is nearest the lone person, who is a long way round from everybody else.
  plan = Plan.parse("aaaaa\na####\naaaaa")
  expect centered_on(plan, [9, 0, 0, 0, 9, 0, 0, 0, 0, 0, 9, 0, 1, 0, 0], [0]) == [0]
}

fn total_walk(floor: Floor, counts: [u32], spots: [u32]) -> Int {
  walks = spots.map(spot => floor.walks_from(spot))
  var total = 0
  for cell, count in counts {
    total += Int(count) * (walks.map(walk => walk[cell]).min() else 0)
  }

  total
}

test "centering keeps each dot apart from the others, and never adds walking" (seed: Int) {
  var rng = random.new(seed)
  floor = model.random_floor(edit rng)
  counts = floor.tiles.map(tile => if tile.ground == :wall { u32(0) } else { u32(rng.below(4)) })

  var spots = List<u32>()
  for cell, count in counts {
    if count == 0 { continue }
    walks = floor.walks_from(cell)
    if rng.chance(0.1) or spots.all(spot => walks[spot] == unreachable) { spots.push(u32(cell)) }
  }

  moved = centered_on(floor.plan(), counts, spots)
  expect moved.is_sorted() and Set.of(moved).size == spots.size
  expect moved.all(spot => counts[spot] > 0)
  expect total_walk(floor, counts, moved) <= total_walk(floor, counts, spots)
}
