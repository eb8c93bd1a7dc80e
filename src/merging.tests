import random

fn merged(weights: [Int], links: [Link], count: Size) -> Merger {
  var merger = Merger.new(weights)
  for link in links { merger.add(link) }
  merger.merge(count)
  merger
}

// Returns the dot that each one ends up in.
fn homes(weights: [Int], links: [Link], count: Size) -> List<u32> {
  var merger = merged(weights, links, count)
  List.filled_by(weights.size, i => merger.follow(u32(i)).0)
}

// Links each dot to the next.
fn in_line(gaps: [Int]) -> List<Link> {
  List.filled_by(gaps.size, i => Link { a: u32(i), b: u32(i + 1), steps: F32(gaps[i]) })
}

test "one person walks five steps before ten people walk one" {
  expect homes([1, 10, 20], in_line([5, 1]), 1) == [1, 1, 2]
  expect homes([1, 10, 20], in_line([11, 1]), 1) == [0, 2, 2]
}

test "a dot that has moved is farther from those it left" {
  // Once dot 1 has joined dot 0, dot 2 is 7 steps from it, and only 6 from dot 3.
  expect homes([9, 1, 1, 9], in_line([3, 4, 6]), 2) == [0, 0, 3, 3]
}

test "dots with no link between them stay apart" {
  merger = merged([1, 2, 3], [Link { a: 0, b: 2, steps: 1.0 }], 99)
  expect [0, 1, 2].map(dot => merger.has(dot)) == [false, true, true]
}

test "a pinned dot takes in heavier ones, and never joins another" {
  var merger = Merger.new([1, 50, 1, 1])
  for dot in [0, 2, 3] { merger.pin(dot) }
  for link in in_line([1, 2, 1]) { merger.add(link) }
  merger.merge(99)
  expect List.filled_by(4, i => merger.follow(u32(i)).0) == [0, 0, 2, 3]
}

test "the largest weights and walks are merged" {
  expect homes([1 << 61, 1 << 60], in_line([1 << 31]), 1) == [0, 0]
}

test "each merge adds the least walking, to within a band" (seed: Int) {
  // The links form a tree, so only one can join any two groups.
  var rng = random.new(seed)
  weights = List.filled_by(2 + rng.below(14), _ => 1 + rng.below(40))
  links = List.filled_by(weights.size - 1, i => {
    Link { a: u32(i + 1), b: u32(rng.below(i + 1)), steps: F32(1 + rng.below(9)) }
  })

  var walked = List.filled(weights.size, 0.0)
  for count in 0..links.size {
    (before, after) = (homes(weights, links, count), homes(weights, links, count + 1))
    var loads = List.filled(weights.size, 0)
    for i, weight in weights { loads[before[i]] += weight }

    var cheapest = F64.infinity(), chosen_cost = 0.0, chosen_length = 0.0
    for link in links.filter(each => before[each.a] != before[each.b]) {
      length = walked[link.a] + F64(link.steps) + walked[link.b]
      cost = F64(min(loads[before[link.a]], loads[before[link.b]])) * length
      cheapest = min(cheapest, cost)
      if after[link.a] == after[link.b] { (chosen_cost, chosen_length) = (cost, length) }
    }

    expect Set.of(after).size == weights.size - count - 1
    expect cheapest <= chosen_cost <= cheapest * 33.0 / 32.0
    for i in 0..weights.size {
      if after[i] == before[i] { continue }
      expect loads[before[i]] <= loads[after[i]]
      walked[i] += chosen_length
    }
  }
}
