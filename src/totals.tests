fn placed(drawing: Str, counts: [u32], marks: [Zone]) -> List<u32> {
  Totals.new(Plan.parse(drawing), counts, Set.of(marks)).sites.sorted()
}

test "a marked zone gets one dot, in the middle of its people, and an empty one gets none" {
  expect placed("aaaaabbbcc", [1, 1, 1, 1, 1, 2, 0, 3, 0, 0], ['a', 'c']) == [2]
}

test "each occupied room of a marked zone gets its own dot" {
  expect placed("aa#aa#aabaa", [1, 2, 0, 0, 0, 0, 3, 1, 1, 1, 4], ['a']) == [1, 6, 10]
}

test "the dots are centered, however many rounds it took to merge them" {
  // With rooms of 8 or 64 cells, the last round leaves just as many dots as `max_shrink` allows.
  length = each(2..70)
  sites =
    placed("{"a".repeat(length)}{"b".repeat(length)}", List.filled(2 * length, u32(1)), ['a', 'b'])
  expect sites.size == 2
  for site in sites { expect (2 * (site % length) - (length - 1)).abs() <= 1 }
}
