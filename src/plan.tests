test "a drawing gives each cell its zone" {
  plan = Plan.parse("a#b\naab\n")
  expect (plan.width, plan.height) == (3, 2)
  expect plan.zone_at(0, 0) == 'a' and plan.zone_at(2, 1) == 'b'
  expect plan.zone_at(1, 0) is none
  expect plan.zone_at(3, 0) is none and plan.zone_at(0, -1) is none
}

test "no exit leads into a wall, into another zone or off the plan" {
  expect Plan.parse("a#b\naab").exits
    == [south_exit, 0, south_exit, north_exit | east_exit, west_exit, north_exit]

  // The end of one row isn't beside the start of the next.
  expect Plan.parse("#a\na#").exits == [0, 0, 0, 0]
}

test "a fence stops a step in both directions" {
  fences = [Fence { x: 0, y: 0, side: :east }, Fence { x: 1, y: 0, side: :south }]
  expect Plan.parse("aa\naa", fences).exits == [south_exit, 0, north_exit | east_exit, west_exit]
}

test "a fence along the plan's edge changes nothing" (side: Side) {
  expect Plan.parse("aa\naa", [Fence { x: 1, y: 1, side }]) == Plan.parse("aa\naa")
}

test "the fingerprint changes with a wall, a zone, a fence or the shape" {
  plans = [
    Plan.parse("aaaa"),
    Plan.parse("aaa#"),
    Plan.parse("bbbb"),
    Plan.parse("aaaa", [Fence { x: 0, y: 0, side: :east }]),
    Plan.parse("abcd"),
    Plan.parse("ab\ncd"),
  ]

  expect Set.of(plans.map(plan => plan.fingerprint)).size == plans.size
}

test "a plan that makes no sense is refused" {
  expect Plan.parse("") fails :bad_size(0, 0)
  expect Plan.parse("aa\na") fails :ragged_row(1)
  expect Plan.parse("aa\na ") fails :bad_character(1, 1)
  expect Plan.parse("aé") fails :bad_character(1, 0)
  expect Plan.parse("aa", [Fence { x: 2, y: 0, side: :east }]) fails :fence_outside(_)
  expect Plan.new(2, 2, [none]) fails :wrong_cell_count(4, 1)
  expect Plan.new(-1, -1, [none]) fails :bad_size(-1, -1)
  expect Plan.new(1 << 40, 1 << 40, []) fails :bad_size(_, _)
}

test "ranks number the floor cells, and skip the walls" {
  plan = Plan.parse("#a##\nba##")
  expect plan.floor_size == 3
  expect [0, 1, 2].map(rank => plan.cell_of_rank(rank)) == [1, 4, 5]
}
