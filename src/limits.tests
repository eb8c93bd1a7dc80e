fn halls() -> Plan { Plan.parse("#cc#a\nbbbaa") }

fn limits_of(site: Int?, zones: [(Zone, Int)]) -> Limits {
  Limits { site, zones: zones.map(((zone, steps)) => ZoneLimit { zone, steps }) }
}

test "where two limits apply, the smaller holds" {
  both = limits_of(4, [('a', 9), ('b', 0)]).checked(halls())
  expect (both.limit_in('a'), both.limit_in('b'), both.limit_in('c')) == (4, 0, 4)

  one = limits_of(none, [('a', 9)]).checked(halls())
  expect one.limit_in('a') == 9 and one.limit_in('b') is none
}

test "named zones are listed by their first cells, in whatever order they were named" {
  expect limits_of(none, [('b', 1), ('a', 1), ('c', 1)]).checked(halls()).named_ranks == [0, 2, 3]
}

test "each kind of bad limit has its own error" {
  plan = halls()
  expect limits_of(-1, []).checked(plan) fails :negative_site_limit
  expect limits_of(0, [('a', 0), ('b', -1)]).checked(plan) fails :negative_zone_limit('b')
  expect limits_of(none, [('a', 3), ('b', 3), ('a', 3)]).checked(plan) fails :zone_named_twice('a')
  expect limits_of(none, [('a', 3), ('#', 3)]).checked(plan) fails :zone_not_in_plan('#')
}

test "a zone with no bound of its own is judged by the overall one" {
  limits = limits_of(5, [('a', 2)])
  bound = Map.of_pairs([(Zone('a'), 2)])
  expect limits.allow(5, bound) and limits.allow(2, Map())
  expect not limits.allow(6, bound) and not limits.allow(3, Map())
  expect not limits.allow(5, Map.of_pairs([(Zone('a'), 3)]))
}
