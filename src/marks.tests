fn halls() -> Plan { Plan.parse("#cc#a\nbbbaa") }

test "marks may repeat, and be in any order" {
  expect checked(halls(), ['c', 'a', 'c']) == Set.of([Zone('a'), Zone('c')])
  expect checked(halls(), []).is_empty()
}

test "of the marked zones that aren't in the plan, the lowest is reported" {
  expect checked(halls(), ['a', 'z', 'y']) fails MarkError.marked_zone_not_in_plan('y')
  expect checked(halls(), ['y', 'z', 'a']) fails MarkError.marked_zone_not_in_plan('y')
  expect checked(halls(), ['#']) fails MarkError.marked_zone_not_in_plan('#')
}
