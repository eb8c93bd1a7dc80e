fn halls() -> Plan { Plan.parse("#cc#a\nbbbaa") }

fn checked(site: Int?, zones: [(Zone, Int)]) -> CheckedLimits {
  limits = Limits { site, zones: zones.map(((zone, steps)) => ZoneLimit { zone, steps }) }
  CheckedLimits(halls(), limits)
}

test "where two limits apply, the smaller holds" {
  both = checked(4, [('a', 9), ('b', 0)])
  expect (both.limit_in('a'), both.limit_in('b'), both.limit_in('c')) == (4, 0, 4)

  one = checked(none, [('a', 9)])
  expect one.limit_in('a') == 9 and one.limit_in('b') is none
}

test "named zones are listed by their first cells, in whatever order they were named" {
  expect checked(none, [('b', 1), ('a', 1), ('c', 1)]).named_ranks == [0, 2, 3]
}

test "each kind of bad limit has its own error" {
  expect checked(-1, []) fails LimitError.negative_site_limit
  expect checked(0, [('a', 0), ('b', -1)]) fails LimitError.negative_zone_limit('b')
  expect checked(none, [('a', 3), ('b', 3), ('a', 3)]) fails LimitError.zone_named_twice('a')
  expect checked(none, [('a', 3), ('#', 3)]) fails LimitError.zone_not_in_plan('#')
}

test "a zone with no bound of its own is judged by the overall one" {
  limits = checked(5, [('a', 2)])
  bound = Map.of_pairs([(Zone('a'), 2)])
  expect limits.allow(5, bound) and limits.allow(2, Map())
  expect not limits.allow(6, bound) and not limits.allow(3, Map())
  expect not limits.allow(5, Map.of_pairs([(Zone('a'), 3)]))
}
